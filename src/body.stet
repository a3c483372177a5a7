// Where the porter is, and how large. Nothing else can move or resize him, so the rules about size
// and walls are all kept here.
import ./geometry { Rect }
import ./hotel { Distance }

pub const usual_height = 1800

// Three whole trips down the corridor leave him just above this.
pub const min_height = 25

// The hatches keep him well below this.
const max_height = 10_000

pub type Height = Int where min_height <= it <= max_height

// It reaches well past the hotel's outer walls.
pub type Coordinate = Int where -100_000 <= it <= 100_000

// No wall is this thin, so one step can't cross one.
pub const max_step = 64
pub type Step = Int where -max_step <= it <= max_step

pub type Posture = upright | squeezing

// His height at one distance from the vanishing point. Each height in the corridor is worked out
// afresh from this, so rounding can't build up as he walks. Each ladder is at a whole, a half or a
// quarter of the lobby's scale, so micrometers carry his exact height from one to another.
pub data Gauge { micrometers: Micrometers, distance: Distance }

type Micrometers = Int where 1000 * min_height <= it < 1000 * (max_height + 1)

fn Gauge.micrometers_at(self, x: Int) -> Int { @micrometers * hotel.distance_at(x) / @distance }

pub fn Gauge.height_at(self, x: Int) -> Int { @micrometers_at(x) / 1000 }

// (x, y) is the point between his feet. `height` is how tall he is when he's upright.
pub type Body {
  pub readonly x: Coordinate,
  pub readonly y: Coordinate,
  pub readonly height: Height,
  pub readonly posture: Posture,
  pub readonly gauge: Gauge,
}
  // He's never inside a wall.
  claim hotel.has_room_for(outline_of(@x, @y, @height, @posture))
  claim @height == @gauge.height_at(@x)

fn outline_of(x: Coordinate, y: Coordinate, height: Height, posture: Posture) -> Rect {
  // He's two fifths as wide as he's tall, and can squeeze down to three fifths of his height.
  claim result.left == x - height / 5 and result.right == x + height / 5 and result.bottom == y
  claim result.top - y == if posture is :upright { height } else { 3 * height / 5 }

  headroom = match posture {
    :upright => height
    :squeezing => height * 3 / 5
  }

  Rect(x - height / 5, x + height / 5, y, y + headroom)
}

pub spec fn can_fit(x: Int, y: Int, height: Int) -> Bool {
  -100_000 <= x <= 100_000
    and -100_000 <= y <= 100_000
    and min_height <= height <= max_height
    and hotel.has_room_for(outline_of(x, y, height, :squeezing))
}

// Stands him up if there's room, and otherwise has him squeeze. Returns none if neither fits.
fn fitted(x: Int, y: Int, gauge: Gauge) -> Body? {
  claim (result is not none) == can_fit(x, y, gauge.height_at(x))
  claim if result is some(body) { body.x == x and body.y == y and body.gauge == gauge }

  (feet_x, feet_y) = (try Coordinate.of(x), try Coordinate.of(y))
  height = try Height.of(gauge.height_at(x))
  if not hotel.has_room_for(outline_of(feet_x, feet_y, height, :squeezing)) { return none }

  can_stand = hotel.has_room_for(outline_of(feet_x, feet_y, height, :upright))
  posture: Posture = if can_stand { :upright } else { :squeezing }
  Body { x: feet_x, y: feet_y, height, posture, gauge }
}

pub fn Body.at(x: Int, y: Int, height: Height) -> Body? {
  claim (result is not none) == can_fit(x, y, height)
  claim if result is some(body) { body.x == x and body.y == y and body.height == height }

  fitted(x, y, Gauge { micrometers: 1000 * height, distance: hotel.distance_at(x) })
}

pub fn Body.outline(self) -> Rect { outline_of(@x, @y, @height, @posture) }

pub fn Body.is_in_corridor(self) -> Bool {
  // Every claim about his size relies on this. He's in the corridor however high he jumps, and
  // leaves it only by going below its carpet or up into the duct.
  claim result == not (@y < 0 or @y >= hotel.duct_floor)

  hotel.is_corridor_level(@y)
}

fn Body.micrometers(self) -> Micrometers { @gauge.micrometers_at(@x) }

pub fn Body.milligrams(self) -> Int {
  // Weight goes with the cube of height, and is 72 kg at 1.8 m.
  claim result == 72_000_000 * @height * @height * @height / (1800 * 1800 * 1800)

  @height * @height * @height / 81
}

// What moving sideways may do to his size: the corridor keeps him in proportion to itself, and a
// service passage keeps him as he is, to the micrometer.
pub spec fn follows_perspective(before: Body, after: Body) -> Bool {
  if before.is_in_corridor() {
    after.gauge == before.gauge
  } else {
    after.height == before.height and after.micrometers() == before.micrometers()
  }
}

// How tall he'd be if he went straight across to `x`.
fn Body.height_at(self, x: Int) -> Int {
  if @is_in_corridor() { @gauge.height_at(x) } else { @height }
}

// Whether he'd fit at `x`, on his own level and at the size that he'd have there.
pub spec fn would_fit_at(body: Body, x: Int) -> Bool { can_fit(x, body.y, body.height_at(x)) }

// Whether there's room for a box that holds him all through a stride. It isn't enough that he fits
// at both ends, since he may grow too large for an opening just before he's out of it.
fn Body.is_way_clear(self, dx: Step) -> Bool {
  claim if result and would_fit_at(self, @x + dx) {
    every x in min(@x, @x + dx)..=max(@x, @x + dx) { would_fit_at(self, x) }
  }

  (near, far) = (min(@x, @x + dx), max(@x, @x + dx))
  tallest = Height.of(@height_at(near)) else return false
  hotel.has_room_for(Rect(near - tallest / 5, far + tallest / 5, @y, @y + tallest * 3 / 5))
}

// Steps sideways if he'd fit there at the size that he'd have there, and returns whether he did.
fn Body.step(edit self, dx: Step) -> Bool {
  claim result == would_fit_at(old self, old @x + dx)
  claim if result { @x == old @x + dx and @y == old @y } else { self == old self }
  claim follows_perspective(old self, self)

  gauge = if @is_in_corridor() {
    @gauge
  } else {
    Gauge { micrometers: @micrometers(), distance: hotel.distance_at(@x + dx) }
  }

  self = fitted(@x + dx, @y, gauge) else return false
  true
}

// Moves up or down if he'd fit there, and returns whether he did.
pub fn Body.rise(edit self, dy: Step) -> Bool {
  claim result == can_fit(old @x, old @y + dy, old @height)
  claim if result { @x == old @x and @y == old @y + dy } else { self == old self }
  claim @gauge == old @gauge and @height == old @height
  claim every y in min(old @y, @y)..=max(old @y, @y) { can_fit(@x, y, @height) }

  self = fitted(@x, @y + dy, @gauge) else return false
  true
}

// Moves sideways until he has gone `dx` or is up against something. Returns whether he went it all.
pub fn Body.move_across(edit self, dx: Int) -> Bool {
  claim @y == old @y and follows_perspective(old self, self)
  claim result == (@x == old @x + dx)
  claim min(0, dx) <= @x - old @x <= max(0, dx)

  // He passes only where he fits, and stops only where he doesn't.
  claim every x in min(old @x, @x)..=max(old @x, @x) { would_fit_at(old self, x) }
  claim result or not would_fit_at(old self, @x + dx.sign())

  var left = dx
  while left != 0 {
    invariant @y == old @y and follows_perspective(old self, self)
    invariant @x + left == old @x + dx and min(0, dx) <= left <= max(0, dx)
    invariant every x in min(old @x, @x)..=max(old @x, @x) { would_fit_at(old self, x) }

    stride = left.clamp(-max_step, max_step)
    if @is_way_clear(stride) and @step(stride) {
      left -= stride
    } else if @step(left.sign()) {
      left -= left.sign()
    } else {
      return false
    }
  }

  true
}

// The same, upward. A negative `dy` moves him down.
pub fn Body.move_up(edit self, dy: Int) -> Bool {
  claim @x == old @x and @gauge == old @gauge and @height == old @height
  claim result == (@y == old @y + dy)
  claim min(0, dy) <= @y - old @y <= max(0, dy)
  claim every y in min(old @y, @y)..=max(old @y, @y) { can_fit(@x, y, @height) }
  claim result or not can_fit(@x, @y + dy.sign(), @height)

  var left = dy
  while left != 0 {
    invariant @x == old @x and @gauge == old @gauge and @height == old @height
    invariant @y + left == old @y + dy and min(0, dy) <= left <= max(0, dy)
    invariant every y in min(old @y, @y)..=max(old @y, @y) { can_fit(@x, y, @height) }

    stride = left.clamp(-max_step, max_step)
    if @rise(stride) {
      left -= stride
    } else if @rise(left.sign()) {
      left -= left.sign()
    } else {
      return false
    }
  }

  true
}

pub proof fn no_part_of_him_is_in_a_wall(body: Body, x: Int, y: Int) {
  require body.outline().has(x, y)

  claim not hotel.is_solid(x, y)
}

// His gauge stays the same for as long as he's in the corridor, so these compare any two moments of
// one visit to it.
pub proof fn returning_restores_his_size(before: Body, after: Body) {
  require after.gauge == before.gauge, after.x == before.x

  claim after.height == before.height and after.milligrams() == before.milligrams()
}

pub proof fn deeper_is_never_larger(near: Body, far: Body) {
  require near.gauge == far.gauge, near.x <= far.x

  claim far.height <= near.height
}

pub proof fn the_lobby_and_the_far_landing_keep_his_size(before: Body, after: Body) {
  require after.gauge == before.gauge
  require max(before.x, after.x) <= 0 or min(before.x, after.x) >= hotel.far_end

  claim after.height == before.height
}

// His heights are in the ratio of his distances from the vanishing point, to within a millimeter.
pub proof fn he_shrinks_as_the_corridor_does(near: Body, far: Body) {
  require near.gauge == far.gauge, 0 <= near.x <= far.x <= hotel.far_end

  spec near_distance = hotel.vanishing_point - near.x
  spec far_distance = hotel.vanishing_point - far.x
  claim (far.height - 1) * near_distance < near.height * far_distance
  claim near.height * far_distance < (far.height + 1) * near_distance

  rounding_keeps_ratio(near.gauge.micrometers, near.gauge.distance, near_distance, far_distance)
  rounding_keeps_ratio(near.gauge.micrometers, near.gauge.distance, far_distance, near_distance)
}

proof fn rounding_keeps_ratio(micrometers: Int, distance: Int, here: Int, there: Int) {
  require micrometers > 0, distance > 0, here > 0, there > 0

  spec height_here = micrometers * here / distance / 1000
  spec height_there = micrometers * there / distance / 1000
  claim height_here * there < (height_there + 1) * here

  prove 1000 * height_here * distance <= micrometers * here
}

// Growth can stop him, but it can't trap him. However far he gets, he can walk all the way back,
// and is then as tall as he was.
pub fn can_walk_back(start: Body, dx: Int) -> Bool {
  claim result

  var body = copy start
  _ = body.move_across(dx)
  body.move_across(start.x - body.x) and body.height == start.height
}
