import crc
import random
import ./body { body_at }
import ./hotel
import ./routes

// A run that begins with him there, and not in the lobby.
fn run_from(start: Body, shift: Shift = :day) -> Run {
  Run { shift, porter: Porter(start), ground: Floors() }
}

test "the hints lead to every room within the minute, even with a second lost at each ladder" {
  attempt = routes.every_key(hesitation: each(0, 30))
  expect attempt.deliveries.map(delivery => delivery.room) == Room.all
  expect attempt.is_over() and attempt.now < time_limit
}

test "a room takes its key once, and the run ends after exactly a minute" {
  attempt = routes.one_key_run()
  expect attempt.deliveries.size == 1 and attempt.now == 1800 and not attempt.is_complete()
}

test "nothing changes once a run is over" {
  finished = routes.every_key()
  var attempt = copy finished
  attempt.obey(:jump)
  expect attempt.tick() is none and attempt == finished
}

test "a porter who breaks the shelf at a door delivers nothing" {
  (height, is_delivered) = each((1100, true), (1200, false))
  above_shelf = body_at(-3500, 3500, height)
  var attempt = run_from(above_shelf)
  routes.wait(edit attempt, 60)
  expect attempt.has_delivered(:top_shelf) == is_delivered
}

test "a tall porter can't deliver to a shelf from the carpet below it" {
  below = body_at(-3500, 0, 3600)
  var attempt = run_from(below)
  routes.wait(edit attempt, 5)
  expect below.outline().overlaps(Room.top_shelf.door()) and attempt.deliveries == []
}

test "a shelf that he breaks is back four seconds later" {
  on_shelf = body_at(-3400, 650, 1800)
  var attempt = run_from(on_shelf)
  expect attempt.tick() == :mishap(:broke(:shelf))
  routes.wait(edit attempt, 4 * ticks_per_second - 1)
  expect attempt.ground != Floors()
  routes.wait(edit attempt, 1)
  expect attempt.ground == Floors()
}

test "a step along the cellar doesn't change the size that he gets back to the lobby with" {
  var attempt = Run()
  routes.go(edit attempt, :right, at => at.x > 2500)
  routes.go(edit attempt, :jump, at => at.x > 18_500)
  routes.go(edit attempt, :up, at => at.y == hotel.duct_floor)
  routes.go(edit attempt, :left, at => at.x < -4300 and at.y == 0)
  expect attempt.porter.body.height == 450

  routes.go(edit attempt, :right, at => at.x > 18_500)
  routes.go(edit attempt, :down, at => at.y == hotel.cellar_floor)
  routes.go(edit attempt, :left, at => at.x < 18_900)
  routes.go(edit attempt, :up, at => at.y == 0)
  routes.go(edit attempt, :left, at => at.x < 0)
  expect attempt.porter.body.height == 450
}

// Presses keys at random for ten seconds, and adds where he is at each tick to the checksum.
fn flail(start: Body, edit dice: random.Rng, edit checksum: u32) {
  var attempt = run_from(start)
  for _ in 0..300 {
    if Command.all.get(dice.below(30)) is some(command) { attempt.obey(command) }
    _ = attempt.tick()
    at = attempt.porter.body
    checksum = crc.crc32(checksum, "{at.x} {at.y} {at.height} {attempt.deliveries.size}\n")
  }
}

// Players' ghosts go to places and sizes that the saved ones in ghost_file.tests don't. If this
// fails, some of those ghosts no longer do what they did.
test "he moves as he always has, at every size and all over the hotel" {
  var dice = random.new(1), checksum = u32(0)
  for height in [25, 110, 450, 601, 899, 1175, 1800, 2726, 4616] {
    for x in [-15_000, -11_000, -6000, -3400, 3000, 9000, 12_000, 19_000] {
      for y in [hotel.vault_floor, hotel.cellar_floor, 0, 3300, hotel.duct_floor] {
        if Body.at(x, y, height) is some(start) { flail(start, edit dice, edit checksum) }
      }
    }
  }

  expect checksum == 3_953_677_683
}

test "each shift starts in the same place, at its own height" {
  starts = Shift.all.map(shift => Run(shift).porter.body)
  expect starts.map(at => at.height) == [1800, 550, 1800, 3600]
  expect starts.all(at => (at.x, at.y) == (-2000, 0))
}

test "each shift's gold route delivers each key at its tick" {
  (shift, keys) = each<(Shift, List<(Int, Tick)>)>(
    (:day, [(4, 197), (5, 240), (1, 620), (2, 790), (3, 947)]),
    (:night, [(3, 176), (1, 289), (2, 856), (4, 1299), (5, 1341)]),
    (:countdown, [(5, 205), (4, 319), (3, 947), (2, 1182), (1, 1470)]),
    (:fussy_guests, [(4, 42), (2, 535), (3, 1048), (1, 1166), (5, 1490)]),
  )
  attempt = routes.gold_run(shift)
  expect attempt.deliveries.map(delivery => (delivery.room.number(), delivery.tick)) == keys
  expect attempt.is_complete() and attempt.now == keys[4].1
  if shift is :night { expect attempt.porter.body.height == 4400 }
}

test "on Countdown, room 1 doesn't take the first key" {
  expect routes.one_key_run().delivery_time(:mouse_hole) == 161
  expect routes.played(:countdown, routes.for_one_key).deliveries == []
}

// He stands at the room's door, and the rooms in `done` have their keys.
fn at_door(shift: Shift, room: Room, height: body.Height, done: [Room] = []) -> Run {
  at = body_at(room.x, room.y, height)
  deliveries = List.filled_by(done.size, i => Delivery { room: done[i], tick: i })
  Run { shift, porter: Porter(at), ground: Floors(), now: done.size, deliveries }
}

test "only Countdown minds the order, and there each room waits for those above it" {
  (shift, room, count) = (each(Shift.day, :night, :countdown), each(Room.all), each(0..5))
  done = Room.all.reversed()[..count]
  if done.has(room) { return }

  var attempt = at_door(shift, room, 500, done)
  next = Room.all[4 - count]
  is_taken = shift is not :countdown or room == next
  expect attempt.tick()
    == if is_taken { :delivered(room) } else { :refused(room, :out_of_turn(next)) }
  expect attempt.has_delivered(room) == is_taken
}

test "a fussy guest judges his height to the millimeter, and no other guest does" {
  (room, height, is_welcome) = each<(Room, body.Height, Bool)>(
    (:mouse_hole, 150, true),
    (:mouse_hole, 151, false),
    (:top_shelf, 799, false),
    (:top_shelf, 800, true),
    (:perch, 25, true),
    (:perch, 1100, true),
    (:balcony, 25, true),
    (:balcony, 4000, true),
    (:vault, 600, true),
    (:vault, 601, false),
  )
  shift = each(Shift.day, :night, :fussy_guests)
  var attempt = at_door(shift, room, height)
  _ = attempt.tick()
  expect attempt.has_delivered(room) == (is_welcome or shift is not :fussy_guests)
}

test "a guest judges his full height, even if he's squeezing" {
  under_trolley = body_at(5000, 0, 601)
  attempt = run_from(under_trolley, :fussy_guests)
  expect under_trolley.outline().top == 360 and attempt.refusal(:vault) == :too_tall(600)
}
