import ./body { body_at }
import ./camera

test "a floor is painted only while it's there to stand on" {
  (x, y, material) = each((-3400, 650, Material.shelf), (-10_000, hotel.cellar_floor, :boards))
  (height, is_whole) = each((1000, true), (3000, false))
  var ground = Floors(), canvas = Picture(400, 80, camera.whole_hotel, stone)
  _ = ground.bear(body_at(x, y, height))
  for _ in 0..30 { ground.tick() }
  paint_floors(edit canvas, ground)
  expect (canvas.get(canvas.column(x), canvas.row(y)) == color_of(material)) == is_whole
}

test "the vent's grate shows on the map, however few rows that has" {
  var canvas = Picture(80, each(12..=16), camera.whole_hotel, stone)
  paint_draft(edit canvas, :vent, 0)
  expect canvas.get(canvas.column(8900), canvas.row(0)) == 0xc8d8e0
}
