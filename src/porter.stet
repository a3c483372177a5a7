// How the porter moves. Speeds are in millimeters a tick, and there are 30 ticks in a second.
part porter_rules

import ./body { Body, Height, can_fit, follows_perspective, would_fit_at }
import ./drafts { Wind }
import ./floors { Floors, Material, is_overloaded }
import ./hotel
import ./ladders { Climb, Way }

const gravity = 22
const climbing_speed = 200

// A fall longer than this knocks him out, unless he's tiny.
const safe_drop = 3000
const tiny_height = 600
const knockout_ticks = 90

// This keeps the largest porter's own jump within a safe drop.
const max_jumping_speed = 340

// A jump still counts if it's asked for this long before he lands, or after he runs off an edge.
const jump_grace_ticks = 4

// He goes to a ladder by himself if it's within this long a run, so nobody has to stop right at it.
const ladder_reach_ticks = 10

// A terminal doesn't say when a key is released, so he keeps running until he's told otherwise.
pub type Command = left | right | up | down | jump

pub table Direction | sign: Int {
  left              | -1
  right             | 1
}

pub type Activity = free | approaching(Climb) | climbing(Climb) | knocked_out(ticks_left: Int)

// What the player may need to be told about.
pub type Mishap = blocked | too_large_to_climb | broke(Material) | fell_hard

pub type Porter {
  pub readonly body: Body,
  pub readonly activity: Activity = :free,
  pub readonly facing: Direction = :right,
  pub readonly is_running: Bool = false,
  pub readonly is_standing: Bool = false,
  upward_speed: Int = 0,
  // The highest that he has been since something last held him up.
  fall_start: Int,
  footing_ticks: Int = 0,
  jump_request_ticks: Int = 0,
}
  claim @upward_speed <= max_jumping_speed
  claim if @activity is :approaching(climb) { ladders.layout.has(climb.ladder) }
  claim if @activity is :climbing(climb) {
    ladders.layout.has(climb.ladder) and climb.ladder.passes_through(@body)
  }

pub fn Porter.new(body: Body) -> Porter {
  is_standing = is_supported(body, Floors.new())
  footing_ticks = if is_standing { jump_grace_ticks } else { 0 }
  Porter { body, is_standing, fall_start: body.y, footing_ticks }
}

fn running_speed(height: Height) -> Int { 80 + height / 15 }

fn jumping_speed(height: Height) -> Int { min(127 + height / 20, max_jumping_speed) }

fn terminal_speed(height: Height) -> Int { 117 + height / 6 }

fn is_supported(body: Body, ground: Floors) -> Bool {
  var lowered = copy body
  ground.drop_below(body) == 0 or not lowered.rise(-1)
}

fn is_hard_fall(height: Height, drop: Int) -> Bool { height > tiny_height and drop > safe_drop }

// How long ago he was knocked out, if he's still down.
pub fn Porter.ticks_down(self) -> Int? {
  if @activity is :knocked_out(ticks_left) { knockout_ticks - ticks_left } else { none }
}

// How much further he goes up, in still air, after a tick in which he rose at `speed`.
fn coasting_height(speed: Int) -> Int {
  claim result >= 0 and if speed <= gravity { result == 0 }

  ticks = max(speed, 0) / gravity
  ticks * speed - gravity * ticks * (ticks + 1) / 2
}

proof fn coasting_slows_by_gravity(speed: Int) {
  claim if gravity < speed <= max_jumping_speed {
    coasting_height(speed) == speed - gravity + coasting_height(speed - gravity)
  }
}

// Whether he's in the vault, and can't get back up to the cellar even from the barrels. If he has
// only just run off the cellar's edge, he may still jump from where he is.
pub fn Porter.is_stuck(self) -> Bool {
  peak = @body.y + coasting_height(@upward_speed)
  takeoff = if @footing_ticks > 0 { max(peak, hotel.barrels.top) } else { hotel.barrels.top }
  speed = jumping_speed(@body.height)
  max(peak, takeoff + speed + coasting_height(speed)) < hotel.cellar_floor
}

pub fn Porter.obey(edit self, command: Command) {
  claim @body == old @body and @upward_speed == old @upward_speed
  claim keys_dont_soften_a_fall(old self, self)

  match command {
    :left => @set_off(:left)
    :right => @set_off(:right)
    :down => if not @take_ladder(:down) { @is_running = false }
    :up => if not @take_ladder(:up) { @jump_request_ticks = jump_grace_ticks }
    :jump => @jump_request_ticks = jump_grace_ticks
  }
}

pub fn Porter.climb_in_reach(self, way: Way) -> Climb? {
  ladders.find_climb(@body, way, running_speed(@body.height) * ladder_reach_ticks)
}

fn Porter.take_ladder(edit self, way: Way) -> Bool {
  climb = @climb_in_reach(way) else return false
  @activity = match @activity {
    :free | :approaching(_) => :approaching(climb)
    :climbing(current) => :climbing(Climb { ..current, way })
    :knocked_out(_) => return false
  }

  @is_running = false
  true
}

// On a ladder, this chooses which way he'll run at the end of it.
fn Porter.set_off(edit self, direction: Direction) {
  if @activity is :approaching(_) { @activity = :free }
  @facing = direction
  @is_running = true
}

pub fn Porter.tick(edit self, edit ground: Floors, now: Size) -> Mishap? {
  claim follows_perspective(old @body, @body)
  claim floors_break_by_weight(old self, self, old ground, ground)
  claim whole_floors_hold(old self, self, old ground)
  claim wants_nothing_new(old self, self)
  claim moves_in(drafts.felt_by(old @body, now), old self, self, old ground)
  claim drafts_spare_the_large(old self, self, old ground)
  claim falls_spare_the_tiny(old self, self)
  claim long_falls_knock_out(old self, self, old ground, ground)
  claim if @is_standing { is_held_up(@body, ground) }
  claim if (old self).is_stuck() { @is_stuck() }

  proof coasting_slows_by_gravity(@upward_speed)

  var stride = 0
  match @activity {
    :free => if @is_running { stride = @facing.sign * @pace() }
    :approaching(climb) => stride = (climb.ladder.x - @body.x).clamp(-@pace(), @pace())
    :climbing(climb) => return @climb_on(climb)
    :knocked_out(ticks_left) => @activity = if ticks_left > 1 {
      :knocked_out(ticks_left - 1)
    } else {
      :free
    }
  }

  wind = drafts.felt_by(@body, now)
  is_blocked = not @body.move_across(stride + wind.across)
  if @activity is :approaching(climb) {
    if climb.ladder.passes_through(@body) { return @climb_on(climb) }
    if is_blocked { @activity = :free }
  }

  @jump_or_fall(ground, wind.up)
  @land(edit ground) else if is_blocked { :blocked } else { none }
}

fn Porter.pace(self) -> Int {
  speed = running_speed(@body.height)
  if @is_standing and @body.posture is :squeezing { speed * 3 / 5 } else { speed }
}

// He passes through trapdoors as he climbs, and lets go at the end or where he doesn't fit.
fn Porter.climb_on(edit self, climb: Climb) -> Mishap? {
  proved require ladders.layout.has(climb.ladder) and climb.ladder.passes_through(@body)

  fits = @body.move_up((climb.goal() - @body.y).clamp(-climbing_speed, climbing_speed))
  (@is_standing, @footing_ticks, @jump_request_ticks) = (false, 0, 0)
  (@fall_start, @upward_speed) = (@body.y, 0)
  @activity = if fits and @body.y != climb.goal() { :climbing(climb) } else { :free }
  if fits { none } else { :too_large_to_climb }
}

// His speed settles to his terminal speed through the air, so air that rises faster lifts him.
fn Porter.jump_or_fall(edit self, ground: Floors, updraft: Int) {
  proved require @activity is not :climbing(_), updraft <= max_jumping_speed

  if @jump_request_ticks > 0 and @footing_ticks > 0 and @activity is :free {
    @upward_speed = jumping_speed(@body.height)
    (@jump_request_ticks, @footing_ticks) = (0, 0)
  } else {
    settled_speed = updraft - terminal_speed(@body.height)
    @upward_speed += (settled_speed - @upward_speed).clamp(-gravity, gravity)
    @jump_request_ticks = max(@jump_request_ticks - 1, 0)
    @footing_ticks = max(@footing_ticks - 1, 0)
  }

  dy = if ground.drop_below(@body) is some(drop) {
    max(@upward_speed, -drop)
  } else {
    @upward_speed
  }

  if not @body.move_up(dy) { @upward_speed = 0 }
  @fall_start = max(@fall_start, @body.y)
}

// Puts his weight on whatever is under his feet. A floor that gives way breaks his fall.
fn Porter.land(edit self, edit ground: Floors) -> Mishap? {
  @is_standing = false
  if @upward_speed > 0 or not is_supported(@body, ground) { return none }

  drop = @fall_start - @body.y
  (@fall_start, @upward_speed) = (@body.y, 0)
  if ground.bear(@body) is some(material) {
    @footing_ticks = 0
    return :broke(material)
  }

  (@is_standing, @footing_ticks) = (true, jump_grace_ticks)
  if not is_hard_fall(@body.height, drop) { return none }

  (@activity, @is_running) = (:knocked_out(knockout_ticks), false)
  :fell_hard
}
