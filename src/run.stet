// One attempt at delivering the keys. It has no clock or chance of its own, so its shift and its
// moves are enough to play it again.
import ./body { Body, follows_perspective }
import ./drafts
import ./floors { Floors }
import ./hotel
import ./porter { Command, Mishap, Porter }
import ./rooms { Room }
import ./shifts { Refusal, Shift }

pub const ticks_per_second = 30
pub const time_limit = 60 * ticks_per_second

pub type Tick = Int where 0 <= it <= time_limit

pub data Move { tick: Tick, command: Command }
pub data Delivery { room: Room, tick: Tick }
pub type Event = delivered(Room) | refused(Room, Refusal) | mishap(Mishap)

pub type Run {
  pub readonly shift: Shift = :day,
  pub readonly porter: Porter,
  pub readonly ground: Floors,
  pub readonly now: Tick = 0,
  pub readonly deliveries: List<Delivery> = [],
  pub readonly moves: List<Move> = [],
}
  // Runs are ranked by this list, so it counts no key twice, and its last delivery is the latest.
  claim every i, delivery in @deliveries {
    delivery.tick <= @now and every earlier in @deliveries[..i] {
      earlier.room != delivery.room and earlier.tick < delivery.tick
    }
  }

  claim every method { follows_perspective(old @porter.body, @porter.body) }
  claim every method { @shift == old @shift }

pub fn Run.new(shift: Shift = :day) -> Run {
  start = Body.at(-2000, 0, shift.starting_height) else panic("the lobby has room for the porter")
  Run { shift, porter: Porter(start), ground: Floors() }
}

pub fn Run.delivery_time(self, room: Room) -> Tick? {
  @deliveries.first_where(delivery => delivery.room == room)?.tick
}

pub fn Run.has_delivered(self, room: Room) -> Bool { @delivery_time(room) is not none }

pub fn Run.is_complete(self) -> Bool { Room.all.all(room => @has_delivered(room)) }

pub fn Run.is_over(self) -> Bool { @now == time_limit or @is_complete() }

pub fn Run.obey(edit self, command: Command) {
  claim @porter.body == old @porter.body and @ground == old @ground
  claim porter.keys_dont_soften_a_fall(old @porter, @porter)

  // Each move is recorded, unless the run is over.
  claim if (old self).is_over() {
    self == old self
  } else {
    @moves == old @moves + [Move { tick: @now, command }]
  }

  claim @now == old @now and @deliveries == old @deliveries

  if @is_over() { return }
  @moves.push(Move { tick: @now, command })
  @porter.obey(command)
}

spec fn is_at_door(walker: Porter, room: Room) -> Bool {
  (outline, door) = (walker.body.outline(), room.door())
  walker.is_standing
    and outline.bottom == door.bottom
    and outline.left < door.right
    and door.left < outline.right
}

// Each shift's rule, for a porter of this full height who has made the deliveries of `so_far`.
pub spec fn is_allowed(so_far: Run, room: Room, height: Int) -> Bool {
  match so_far.shift {
    :day | :night => true
    :countdown => every other: Room {
      other.number() <= room.number() or so_far.has_delivered(other)
    }
    :fussy_guests => (room.number() != 1 or height <= 150)
      and (room.number() != 2 or height >= 800)
      and (room.number() != 5 or height <= 600)
  }
}

// Why this room wouldn't take its key from him as he is now.
pub fn Run.refusal(self, room: Room) -> Refusal? {
  claim (result is none) == is_allowed(self, room, @porter.body.height)

  @shift.refusal(room, @porter.body.height, each => @has_delivered(each))
}

// Returns the floors as the porter will find them in the next tick.
fn mended(ground: Floors) -> Floors {
  claim every i in 0..floors.count {
    if ground.conditions[i] is :whole { result.conditions[i] is :whole }
  }

  var later = copy ground
  later.tick()
  later
}

pub fn Run.tick(edit self) -> Event? {
  claim if (old self).is_over() { identical(self, old self) } else { @now == old @now + 1 }
  claim if not (old self).is_over() {
    ground = mended(old @ground)
    porter.floors_break_by_weight(old @porter, @porter, ground, @ground)
      and porter.whole_floors_hold(old @porter, @porter, ground)
      and porter.wants_nothing_new(old @porter, @porter)
      and porter.moves_in(drafts.felt_by(old @porter.body, old @now), old @porter, @porter, ground)
      and porter.drafts_spare_the_large(old @porter, @porter, ground)
      and porter.falls_spare_the_tiny(old @porter, @porter)
      and porter.long_falls_knock_out(old @porter, @porter, ground, @ground)
      and if @porter.is_standing { porter.is_held_up(@porter.body, @ground) }
  }

  claim if (old @porter).is_stuck() { @porter.is_stuck() }

  // A key is delivered exactly when he stands at a door that's waiting for it, and the shift's rule
  // allows it.
  claim if not (old self).is_over() {
    every room: Room {
      is_taken = is_at_door(@porter, room) and is_allowed(old self, room, @porter.body.height)
      @has_delivered(room) == ((old self).has_delivered(room) or is_taken)
    }
  }

  // A waiting door that he stands at, and that doesn't take its key, says why.
  claim if not (old self).is_over() {
    every room: Room {
      (result is some(:refused(at, reason)) and at == room and @refusal(room) == reason)
        == (is_at_door(@porter, room) and not @has_delivered(room))
    }
  }

  if @is_over() { return none }
  @ground.tick()
  mishap = @porter.tick(edit @ground, @now)
  @now += 1
  room = @room_at_hand() else return :mishap(try mishap)
  if @refusal(room) is some(reason) { return :refused(room, reason) }
  @deliveries.push(Delivery { room, tick: @now })
  :delivered(room)
}

// He has to stand at a door, so a shelf that breaks under him delivers nothing.
fn Run.room_at_hand(self) -> Room? {
  if not @porter.is_standing { return none }
  for room in Room.all {
    has_arrived = @porter.body.y == room.y and @porter.body.outline().overlaps(room.door())
    if has_arrived and not @has_delivered(room) { return room }
  }

  none
}

// The first rule, for any keys at all: if he stays in the corridor and ends where he began, he's
// exactly as tall as he was. A step with no command is a tick.
pub fn round_trip_restores_his_size(start: Run, steps: [Command?]) -> Bool {
  claim result

  var run = copy start
  for step in steps {
    invariant run.porter.body.gauge == start.porter.body.gauge

    if not run.porter.body.is_in_corridor() { return true }
    if step is some(command) { run.obey(command) } else { _ = run.tick() }
  }

  run.porter.body.x != start.porter.body.x or run.porter.body.height == start.porter.body.height
}

// For any keys at all: once he counts as stuck, his feet never get as high as the cellar's floor.
pub fn the_stuck_never_get_out(start: Run, steps: [Command?]) -> Bool {
  require start.porter.is_stuck()

  claim result

  var run = copy start
  for step in steps {
    invariant run.porter.is_stuck()

    if step is some(command) { run.obey(command) } else { _ = run.tick() }
  }

  run.porter.body.y < hotel.cellar_floor
}
