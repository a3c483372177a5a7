// The parts of the hotel that never move or break.
//
//                           .------------ air duct ------------.
//     .---------------------' .___                           | |
//     |                           ```---...___               | |
//     | balcony       lobby      corridor     ```---...______| |____
//     '-------.     .-----. .-----------------. .------------. .----'
//             | gap '-----' '-----------------' '------------' |
//             |.....              cellar passage               |
//             |vault.------------------------------------------'
import ./geometry { Rect }

// The corridor runs from x = 0 to `far_end`, and its lines meet at the vanishing point.
pub const far_end = 18_000
pub const vanishing_point = 24_000

pub const west_wall = -16_500
pub const east_wall = 22_000
pub const gap_left = -13_000
pub const gap_right = -7000

pub const vault_floor = -6000
pub const cellar_floor = -3200
pub const cellar_ceiling = -400
pub const lobby_ceiling = 6000
pub const duct_floor = 6400
pub const roof = 7600

// Everything in the corridor has a size in proportion to its distance from the vanishing point.
pub type Distance = Int where vanishing_point - far_end <= it <= vanishing_point

// The perspective stops at both ends of the corridor, so the lobby is all at one scale, and so is
// the far landing.
pub fn distance_at(x: Int) -> Distance { vanishing_point - x.clamp(0, far_end) }

pub fn ceiling_at(x: Int) -> Int { distance_at(x) / 4 }

// Everything above and below this storey is a service passage.
pub fn is_corridor_level(y: Int) -> Bool { 0 <= y < duct_floor }

// The part of this that's above `ceiling_at` is solid.
const corridor = Rect(0, far_end, 0, duct_floor)

// Its deck is level, so someone who crawls under its far end may outgrow the room on the way.
pub const trolley = Rect(4000, 6000, 360, 540)

// They're the step by which to leave the vault.
pub const barrels = Rect(-8400, gap_right, vault_floor, -4600)

// They're low enough for the smallest porter to jump.
pub const crates: List<Rect> = [
  Rect(1400, 2000, cellar_floor, cellar_floor + 300),
  Rect(15_000, 15_600, cellar_floor, cellar_floor + 300),
]

pub const masonry: List<Rect> = [
  // The shell.
  Rect(west_wall - 1000, west_wall, vault_floor, roof),
  Rect(east_wall, east_wall + 1000, vault_floor, roof),
  Rect(west_wall, east_wall, roof, roof + 1000),
  Rect(west_wall, east_wall, vault_floor - 1000, vault_floor),
  // The ground under the balcony, and under the cellar.
  Rect(west_wall, gap_left, vault_floor, 0),
  Rect(gap_right, east_wall, vault_floor, cellar_floor),
  // The cellar's end.
  Rect(19_700, east_wall, cellar_floor, cellar_ceiling),
  // The main floor, with three hatches that get narrower toward the far end.
  Rect(gap_right, -2400, cellar_ceiling, 0),
  Rect(-200, 11_540, cellar_ceiling, 0),
  Rect(12_460, 18_770, cellar_ceiling, 0),
  Rect(19_230, east_wall, cellar_ceiling, 0),
  // The lobby's ceiling, on each side of the chute from the duct.
  Rect(west_wall, -1600, lobby_ceiling, roof),
  Rect(-600, 0, lobby_ceiling, duct_floor),
  // The far landing's ceiling, on each side of the shaft to the duct.
  Rect(far_end, 18_770, 1500, duct_floor),
  Rect(19_230, east_wall, 1500, roof),
  // The partition with the mouse hole.
  Rect(20_100, 20_600, 300, 1500),
]

const walls: List<Rect> = masonry + crates + [trolley, barrels]

pub spec fn is_solid(x: Int, y: Int) -> Bool {
  (any wall in walls { wall.left <= x < wall.right and wall.bottom <= y < wall.top })
    or (0 <= x < far_end and y < duct_floor and 4 * y >= vanishing_point - x)
}

pub fn has_room_for(outline: Rect) -> Bool {
  hits_ceiling = outline.overlaps(corridor) and outline.top > ceiling_at(outline.right)
  not hits_ceiling and walls.all(wall => not wall.overlaps(outline))
}

pub proof fn room_has_nothing_solid(outline: Rect, x: Int, y: Int) {
  require has_room_for(outline), outline.has(x, y)

  claim not is_solid(x, y)
}

// The sloping ceiling is rounded to a millimeter, so this counts an outline's edges as part of it.
pub proof fn only_something_solid_refuses(outline: Rect) {
  require outline.left < outline.right, outline.bottom < outline.top
  require every x in outline.left..=outline.right {
    every y in outline.bottom..=outline.top { not is_solid(x, y) }
  }

  claim has_room_for(outline)

  // An overlap would include one of these corners.
  prove every wall in walls {
    if wall.overlaps(outline) {
      not is_solid(max(wall.left, outline.left), max(wall.bottom, outline.bottom))
    }
  }

  prove if outline.overlaps(corridor) {
    not is_solid(min(outline.right, far_end - 1), min(outline.top, duct_floor - 1))
  }
}

test "the far end is a quarter as high as the lobby" {
  expect ceiling_at(0) == lobby_ceiling and ceiling_at(far_end) == 1500
}

test "the ceiling is judged at its lowest point over an outline" {
  expect has_room_for(Rect(15_000, 16_000, 0, 2000))
  expect not has_room_for(Rect(15_000, 16_000, 0, 2001))
}
