// Paints the hotel, from the back wall forward.
import ./drafts { Draft }
import ./floors { Floors, Material }
import ./geometry { Rect }
import ./hotel
import ./ladders
import ./picture { Picture, Rgb, blend }
import ./rooms { Room }
import ./run { Run }

pub const stone = 0x120e16
pub const gold = 0xffc83c
pub const green = 0x58c878
pub const trapdoor_blue = 0x80b8e8
const plaster = 0x9c8468
const wallpaper = 0x1c5054
const paneling = 0x40281c
const carpet = 0x8a1c2c
const brass = 0xc89848

// The corridor is this many copies of one bay, each smaller than the last.
const bays = 5.0

pub fn paint(edit canvas: Picture, attempt: Run) {
  paint_back_walls(edit canvas)
  for wall in hotel.masonry { canvas.fill(wall, stone) }
  canvas.trim_edges(stone, plaster)
  paint_carpet(edit canvas)
  paint_furniture(edit canvas)
  paint_ladders(edit canvas)
  for room in Room.all { paint_door(edit canvas, room, attempt.has_delivered(room)) }
  paint_floors(edit canvas, attempt.ground)
  for draft in Draft.all { paint_draft(edit canvas, draft, attempt.now) }
}

fn paint_back_walls(edit canvas: Picture) {
  canvas.paint(Rect(hotel.west_wall, hotel.east_wall, hotel.vault_floor, hotel.roof), bricks)
  canvas.paint(Rect(hotel.west_wall, 0, 0, hotel.lobby_ceiling), lobby_wall)
  canvas.paint(Rect(0, hotel.far_end, 0, hotel.duct_floor), corridor_wall)
  canvas.paint(Rect(hotel.far_end, hotel.east_wall, 0, 1500), (x, y) => lobby_wall(4 * x, 4 * y))

  // A level pipe and evenly spaced bulbs show that the cellar has no perspective.
  canvas.fill(Rect(hotel.gap_right, hotel.east_wall, -1000, -880), 0x586474)
  for bulb in -4000..hotel.far_end by 3500 {
    canvas.paint(Rect(bulb - 700, bulb + 700, -2400, -1000), (x, y) => {
      lit(bricks(x, y), F64(x - bulb).hypot(F64(y + 1700)))
    })

    canvas.fill(Rect(bulb - 30, bulb + 30, -1600, -1000), 0x586474)
  }
}

fn lit(wall: Rgb, from_bulb: F64) -> Rgb {
  glow = if from_bulb < 130.0 {
    100
  } else if from_bulb < 350.0 {
    20
  } else if from_bulb < 650.0 {
    8
  } else {
    0
  }

  blend(wall, 0xd8e8c0, glow)
}

fn bricks(x: Int, y: Int) -> Rgb {
  course = y.floor_div(400)
  brick = (x + course * 400).floor_div(800)
  if (brick * 7 + course * 3).floor_mod(5) < 2 { 0x2c3444 } else { 0x242a38 }
}

fn lobby_wall(x: Int, y: Int) -> Rgb {
  if y < 900 { paneling } else if x.floor_mod(1600) < 800 { wallpaper } else { 0x18464a }
}

fn corridor_wall(x: Int, y: Int) -> Rgb {
  // `along` goes from 0 to 1 through each bay, and `up` from the carpet to the ceiling.
  depth = (F64(hotel.vanishing_point) / F64(hotel.distance_at(x))).ln() / F64(4).ln() * bays
  along = depth - depth.floor()
  up = F64(y) / F64(hotel.ceiling_at(x))
  from_door = (along - 0.56).abs()
  from_lamp = (from_door * from_door + (up - 0.62) * (up - 0.62)).sqrt()

  if up >= 1.0 { return stone }
  if up > 0.9 or along < 0.1 { return 0x5c6458 }
  if from_door < 0.11 and up < 0.4 { return 0x2a1a18 }
  if from_door < 0.15 and up < 0.44 { return 0x6c4828 }
  if from_lamp < 0.045 { return 0xfff0b8 }
  if from_lamp < 0.11 { return 0x54806c }
  if from_lamp < 0.2 { return 0x30645c }
  if up < 0.15 { paneling } else { wallpaper }
}

fn paint_carpet(edit canvas: Picture) {
  for slab in hotel.masonry {
    if slab.top == 0 { canvas.fill(Rect(slab.left, slab.right, -150, 0), carpet) }
  }
}

fn paint_furniture(edit canvas: Picture) {
  deck = hotel.trolley
  for x in [deck.left + 100, deck.right - 400] {
    canvas.fill(Rect(x, x + 300, 0, deck.bottom), 0x504c54)
  }

  canvas.fill(deck, brass)
  for crate in hotel.crates { canvas.fill(crate, brass) }
  canvas.paint(hotel.barrels, (_, y) => if y.floor_mod(700) < 200 { 0x484848 } else { 0x94602c })
}

fn paint_ladders(edit canvas: Picture) {
  for ladder in ladders.layout {
    (middle, half_width) = (canvas.column(ladder.x), canvas.length(170))
    for row in canvas.row(ladder.top)..canvas.row(ladder.bottom) {
      is_rung = (row - canvas.row(ladder.top)) % max(canvas.length(250), 2) == 1
      for offset in -half_width..=half_width {
        if is_rung or offset.abs() == half_width { canvas.set(middle + offset, row, 0x7890a8) }
      }
    }
  }
}

fn paint_door(edit canvas: Picture, room: Room, is_delivered: Bool) {
  (door, edge) = (room.door(), room.door_height / 10)
  color: Rgb = if is_delivered { green } else { gold }
  canvas.fill(door, color)
  panel = Rect(door.left + edge, door.right - edge, door.bottom, door.top - edge)
  canvas.fill(panel, blend(color, stone, 60))
  (knob_x, knob_y) = (panel.right - edge, door.bottom + 4 * edge)
  canvas.fill(Rect(knob_x, knob_x + edge / 2, knob_y, knob_y + edge / 2), color)
}

table color_of(material: Material) -> Rgb {
  :shelf    => 0xe0c090
  :boards   => 0xb07038
  :trapdoor => trapdoor_blue
}

fn paint_floors(edit canvas: Picture, ground: Floors) {
  for index, floor in floors.layout {
    color = color_of(floor.material)
    match ground.conditions[index] {
      :whole => canvas.fill(Rect(floor.left, floor.right, floor.y - 100, floor.y), color)
      :broken(ticks_ago) => if ticks_ago < 14 { paint_splinters(edit canvas, floor, ticks_ago) }
    }
  }
}

fn paint_splinters(edit canvas: Picture, floor: floors.Floor, ticks: Int) {
  for x in floor.left..floor.right by 400 {
    y = floor.y + x.floor_mod(130) * ticks - 11 * ticks * ticks
    canvas.fill(Rect(x, x + 250, y - 100, y), color_of(floor.material))
  }
}

// Streaks of dust, scattered by a prime, drift the way that the draft is blowing.
fn paint_draft(edit canvas: Picture, draft: Draft, now: Size) {
  (area, wind) = (draft.area, draft.wind(now))
  (width, height) = (area.right - area.left, area.top - area.bottom)
  streaks = 8 + width / 800
  for streak in 0..streaks {
    x = area.left + (streak * width / streaks + now * wind.across / 2).floor_mod(width)
    y = area.bottom + (streak * 1619 + now * wind.up / 3).floor_mod(height - 100)
    canvas.fill(Rect(x, x + wind.across.abs(), y, y + 50 + wind.up / 2), 0x88c0d0)
  }

  if draft is :vent {
    grate = Rect(area.left, area.right, -150, 0)

    // On the map its bars are finer than a pixel, and it could vanish if every pixel missed them.
    is_solid = canvas.length(140) == 0
    canvas.paint(grate, (x, _) => if is_solid or x.floor_mod(280) < 140 { 0xc8d8e0 } else { stone })
  }
}
