import ./ladders

const above_crates = hotel.cellar_floor + 300

type Stretch = Int where -5000 <= it <= 5000

// For any test that needs him in one place, at one size.
pub fn body_at(x: Int, y: Int, height: Height) -> Body {
  Body.at(x, y, height) else panic("he doesn't fit there")
}

test "the whole corridor makes him a quarter as tall, and a 64th as heavy" {
  var body = body_at(-1000, 600, usual_height)
  expect body.milligrams() == 72_000_000
  expect body.move_across(13_000) and body.height == 900
  expect body.move_across(7000) and body.height == 450 and body.milligrams() == 1_125_000
}

test "any wandering in the corridor is undone by walking back" (stretches: List<Stretch>) {
  start = body_at(9001, 0, 777)
  var body = copy start
  for stretch in stretches { _ = body.move_across(stretch) }
  expect body.move_across(start.x - body.x) and body == start
}

test "both service passages keep his size" {
  var body = body_at(18_000, each(above_crates, hotel.duct_floor), 451)
  expect body.move_across(-18_000) and body.height == 451
}

test "the corridor reaches from its carpet to the floor of the duct, and no further" {
  (y, is_inside) = each((-1, false), (0, true), (2800, true), (6399, true), (6400, false))
  expect body_at(-1100, y, 450).is_in_corridor() == is_inside
}

test "going out by the cellar and back by the corridor doubles him" {
  var body = body_at(-1300, 0, usual_height)
  expect body.move_up(above_crates) and body.move_across(13_300)
  expect body.move_up(600 - above_crates) and body.move_across(-13_300)
  expect body.height == 3600
}

type Way = corridor | cellar | duct

// Takes him across to `x`, and returns whether he fits all the way. He starts and ends in the
// corridor, high enough to clear the trolley.
fn travel(edit body: Body, way: Way, x: Int) -> Bool {
  level = match way {
    :corridor => 600
    :cellar => above_crates
    :duct => hotel.duct_floor
  }

  body.move_up(level - body.y) and body.move_across(x - body.x) and body.move_up(600 - level)
}

test "after any tour of the ladders, only the corridor has changed his size" (
  legs: List<(Way, u8)>,
) {
  var body = body_at(-1300, 600, usual_height)

  // His exact height is the fraction `top / bottom`.
  var top = usual_height, bottom = 1
  for (way, choice) in legs {
    x = ladders.layout[choice % ladders.layout.size].x
    var moved = copy body
    if not travel(edit moved, way, x) { continue }
    if way is :corridor {
      (top, bottom) = (top * hotel.distance_at(x), bottom * hotel.distance_at(body.x))
      common = top.gcd(bottom)
      (top, bottom) = (top / common, bottom / common)
    }

    body = moved
    expect body.height == top / bottom
  }
}

test "the mouse hole admits him upright, squeezing or not at all" {
  expect body_at(20_300, 0, 300).posture == :upright
  expect body_at(20_300, 0, each(301, 501)).posture == :squeezing

  var body = body_at(19_500, 0, 502)
  expect not body.move_across(2000) and body.outline().right == 20_100
}

// So he's at most 4,616 mm tall when he gets back to the lobby.
test "a hatch admits him by his width" {
  (x, tallest) = each((12_000, 2304), (19_000, 1154))
  var slim = body_at(x, 0, tallest), stout = body_at(x, 0, tallest + 1)
  expect slim.move_up(-1000)
  expect not stout.move_up(-1000) and stout.y == 0
}

test "growing under the trolley stops him, and he can back out" {
  var body = body_at(6500, 0, 560)
  expect not body.move_across(-3000)
  expect hotel.trolley.left < body.x < hotel.trolley.right
  expect body.outline().top == hotel.trolley.bottom
  expect body.move_across(6500 - body.x) and body.height == 560
}

// He outgrows the room in the last few millimeters, which one stride could otherwise skip.
test "whether he gets out from under the trolley doesn't depend on where his strides fall" {
  (height, gets_out) = each((520, true), (524, false))
  for offset in 0..max_step {
    var body = body_at(6500, 0, height)
    expect body.move_across(-offset) and body.move_across(-3000) == gets_out
  }
}

test "he stops where he'd shrink to nothing, and still gets his size back" {
  var body = body_at(0, 0, 28)
  expect not body.move_across(18_000) and body.height == min_height
  expect body.move_across(-body.x) and body.height == 28
}

test "no wall is thin enough to step across" {
  for wall in hotel.masonry + hotel.crates + [hotel.trolley, hotel.barrels] {
    expect wall.right - wall.left > max_step and wall.top - wall.bottom > max_step
  }
}
