import crc
import random
import ./hotel
import ./routes

test "the hints lead to every room within the minute, even with a second lost at each ladder" {
  attempt = routes.every_key(hesitation: each(0, 30))
  expect attempt.deliveries.map(delivery => delivery.room) == Room.all
  expect attempt.is_over() and attempt.now < time_limit
}

test "a room takes its key once, and the run ends after exactly a minute" {
  attempt = routes.one_key()
  expect attempt.deliveries.size == 1 and attempt.now == 1800 and not attempt.is_complete()
}

test "nothing changes once a run is over" {
  finished = routes.every_key()
  var attempt = copy finished
  attempt.obey(:jump)
  expect attempt.tick() is none and attempt == finished
}

test "a porter who breaks the shelf at a door delivers nothing" {
  (height, is_delivered) = each((1100, true), (1200, false))
  above_shelf = Body.at(-3500, 3500, height) else panic("he doesn't fit there")
  var attempt = Run { porter: Porter(above_shelf), ground: Floors() }
  routes.wait(edit attempt, 60)
  expect attempt.has_delivered(:top_shelf) == is_delivered
}

test "a tall porter can't deliver to a shelf from the carpet below it" {
  below = Body.at(-3500, 0, 3600) else panic("he doesn't fit there")
  var attempt = Run { porter: Porter(below), ground: Floors() }
  routes.wait(edit attempt, 5)
  expect below.outline().overlaps(Room.top_shelf.door()) and attempt.deliveries == []
}

test "a shelf that he breaks is back four seconds later" {
  on_shelf = Body.at(-3400, 650, 1800) else panic("he doesn't fit there")
  var attempt = Run { porter: Porter(on_shelf), ground: Floors() }
  expect attempt.tick() == :mishap(:broke(:shelf))
  routes.wait(edit attempt, 4 * ticks_per_second - 1)
  expect attempt.ground != Floors()
  routes.wait(edit attempt, 1)
  expect attempt.ground == Floors()
}

test "a step along the cellar doesn't change the size that he gets back to the lobby with" {
  var attempt = Run()
  routes.go(edit attempt, :right, at => at.x > 2500)
  routes.go(edit attempt, :jump, at => at.x > 18_500)
  routes.go(edit attempt, :up, at => at.y == hotel.duct_floor)
  routes.go(edit attempt, :left, at => at.x < -4300 and at.y == 0)
  expect attempt.porter.body.height == 450

  routes.go(edit attempt, :right, at => at.x > 18_500)
  routes.go(edit attempt, :down, at => at.y == hotel.cellar_floor)
  routes.go(edit attempt, :left, at => at.x < 18_900)
  routes.go(edit attempt, :up, at => at.y == 0)
  routes.go(edit attempt, :left, at => at.x < 0)
  expect attempt.porter.body.height == 450
}

// Presses keys at random for ten seconds, and adds where he is at each tick to the checksum.
fn flail(start: Body, edit dice: random.Rng, edit checksum: u32) {
  var attempt = Run { porter: Porter(start), ground: Floors() }
  for _ in 0..300 {
    if Command.all.get(dice.below(30)) is some(command) { attempt.obey(command) }
    _ = attempt.tick()
    at = attempt.porter.body
    checksum = crc.crc32(checksum, "{at.x} {at.y} {at.height} {attempt.deliveries.size}\n")
  }
}

// Players' ghosts go to places and sizes that the saved ones in ghost_file.tests don't. If this
// fails, some of those ghosts no longer do what they did.
test "he moves as he always has, at every size and all over the hotel" {
  var dice = random.new(1), checksum = u32(0)
  for height in [25, 110, 450, 601, 899, 1175, 1800, 2726, 4616] {
    for x in [-15_000, -11_000, -6000, -3400, 3000, 9000, 12_000, 19_000] {
      for y in [hotel.vault_floor, hotel.cellar_floor, 0, 3300, hotel.duct_floor] {
        if Body.at(x, y, height) is some(start) { flail(start, edit dice, edit checksum) }
      }
    }
  }

  expect checksum == 3_953_677_683
}
