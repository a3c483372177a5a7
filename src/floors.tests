import ./body { body_at }

fn what_breaks(body: Body) -> Material? {
  var floors = Floors.new()
  floors.bear(body)
}

test "a shelf holds 20 kg, the boards 250 kg and a trapdoor anyone" {
  expect what_breaks(body_at(-3000, 650, 1174)) is none
  expect what_breaks(body_at(-3000, 650, 1175)) == :shelf
  expect what_breaks(body_at(-10_000, hotel.cellar_floor, 2725)) is none
  expect what_breaks(body_at(-10_000, hotel.cellar_floor, 2726)) == :boards
  expect what_breaks(body_at(-1300, 0, 5000)) is none
}

test "walking past a shelf, or jumping through it, doesn't break it" {
  expect what_breaks(body_at(-3000, each(0, 649, 651), 3600)) is none
}

test "a shelf in the corridor breaks when he grows too heavy while he's on it" {
  var body = body_at(11_000, 2100, 1150)
  expect what_breaks(body) is none
  expect body.move_across(-1000) and what_breaks(body) == :shelf
}

test "he drops past a broken shelf until it's mended, and the boards stay broken" {
  on_shelf = body_at(-3000, 1300, 1800)
  on_boards = body_at(-10_000, hotel.cellar_floor, 3600)
  var floors = Floors.new()
  _ = floors.bear(on_shelf)
  _ = floors.bear(on_boards)
  for _ in 0..ticks_to_mend {
    expect floors.drop_below(on_shelf) == 650
    floors.tick()
  }

  expect floors.drop_below(on_shelf) == 0 and floors.drop_below(on_boards) is none
}
