import crc
import sim
import system { FakeDisk }
import tasks
import ./routes

with Fs, Disk, FileInfo, FileControl = FakeDisk.new()

// `routes.one_key_run`, as it was saved before there were shifts.
pub const old_one_key_file = `{"moves":[{"tick":0,"command":"right"},{"tick":23,"command":"jump"}]}`

test "a saved run is read back, and only a better one replaces it" {
  (quick, slow) = (routes.one_key_run(), routes.one_key_run(late_by: 5))
  expect load("ghost.json").get(:day) is none
  expect save_if_best("ghost.json", slow) == slow
  expect load("ghost.json").get(:day) == slow
  expect save_if_best("ghost.json", quick) == quick
  expect save_if_best("ghost.json", slow) == quick
  expect load("ghost.json").get(:day) == quick
}

test "when several games save at once, the best run is kept" {
  attempts = each([0, 1, 2], [2, 0, 1], [2, 1, 0]).map(late_by => routes.one_key_run(late_by))
  _ = tasks.map(attempts, attempt => save_if_best("ghost.json", attempt))
  expect load("ghost.json").get(:day) == routes.one_key_run()
}

test "each shift's best is kept in the one file, and a save changes no other shift's" {
  var expected = Records()
  for shift in each(Shift.all[..], Shift.all.reversed()[..]) {
    slow = routes.played(shift, routes.delayed(routes.for_gold(shift), 80))
    for attempt in [slow, routes.gold_run(shift)] {
      _ = save_if_best("ghost.json", attempt)
      _ = save_if_best("ghost.json", slow)
      expected.put(attempt)
      expect load("ghost.json") == expected
    }
  }
}

// He breaks the boards, and then waits at room 5's door.
const one_countdown_key = routes.played(:countdown, routes.giants_start)
const golds = Shift.all.map(shift => routes.gold_run(shift))

test "games that save at once keep the better run of every shift" {
  attempts = [one_countdown_key, golds[2], golds[3]]
  order = each([0, 1, 2], [0, 2, 1], [1, 0, 2], [1, 2, 0], [2, 0, 1], [2, 1, 0])
  _ = tasks.map(order, index => save_if_best("ghost.json", attempts[index]))
  bests = load("ghost.json")
  expect bests.get(:countdown) == golds[2] and bests.get(:fussy_guests) == golds[3]
  expect bests.get(:day) is none and bests.get(:night) is none
}

test "a file from before there were shifts holds Day's best, and keeps it when Night's is saved" {
  io.save("ghost.json", old_one_key_file)
  var expected = Records()
  expected.put(routes.one_key_run())
  expect load("ghost.json") == expected

  _ = save_if_best("ghost.json", golds[1])
  expected.put(golds[1])
  expect load("ghost.json") == expected
  expect expected.get(:day)?.deliveries == [run.Delivery { room: :mouse_hole, tick: 161 }]
}

test "a file that isn't a ghost is refused, and left alone" {
  contents = each(
    "",
    "shopping list",
    `{}`,
    `{"moves":[{"tick":1801,"command":"left"}]}`,
    `{"stet_version":2,"night":[{"tick":1801,"command":"left"}]}`,
    `{"stet_version":2,"weekend":[]}`,
    `{"stet_version":2,"night":[],"night":[]}`,
  )
  Fs.files["ghost.json"] = copy contents.bytes
  expect load("ghost.json") fails json.Error { .. }
  expect save_if_best("ghost.json", routes.one_key_run()) fails json.Error { .. }
  expect Fs.files["ghost.json"] == contents
}

// This is played when the tests are built, so that each simulated run has less to do.
const quick_run = routes.one_key_run()

test "a crash or a failing disk leaves the old ghost or the new one" {
  // The old ghost stops at its door, which makes it cheaper to replay in each simulated run.
  slow = `{"moves":[{"tick":5,"command":"right"},{"tick":28,"command":"jump"},`
    + `{"tick":170,"command":"down"}]}`
  quick =
    `{"stet_version":2,"day":[{"tick":0,"command":"right"},` + `{"tick":23,"command":"jump"}]}`
  io.save("ghost.json", slow)
  simulate(() => sim.with_crashes(() => {
    _ = save_if_best("ghost.json", quick_run) catch _ {}
  }))

  Disk.restart(Sim.below(9))
  kept = io.read_text("ghost.json")
  expect kept == quick or kept == slow
}

// Real saved runs. A ghost is only its moves, so if one of the next three tests fails, the course,
// the movement or a shift has changed, and players' ghosts no longer do what they did. Don't just
// paste in the new numbers: a spoiled ghost scores less than it should, and then a worse run
// replaces it.
const every_key_file: [u8] = embed "old_ghosts/every_key.json"
const clumsy_file: [u8] = embed "old_ghosts/clumsy.json"
const four_shifts_file: [u8] = embed "old_ghosts/four_shifts.json"

// Returns a checksum of where the ghost is at each tick, and at what size.
fn path_checksum(saved: Run) -> u32 {
  var rival = ghost.Ghost(saved.shift, saved.moves), checksum = u32(0)
  while not rival.run.is_over() {
    rival.tick()
    at = rival.run.porter.body
    checksum = crc.crc32(checksum, "{at.x} {at.y} {at.height} {at.posture}\n")
  }

  checksum
}

test "a whole round that was saved earlier still delivers each key at the same tick" {
  Fs.files["ghost.json"] = every_key_file
  saved = load("ghost.json").get(:day) else panic("the file is there")
  expect saved.deliveries.map(delivery => (delivery.room, delivery.tick))
    == [(:mouse_hole, 161), (:top_shelf, 331), (:perch, 496), (:balcony, 1169), (:vault, 1212)]
  expect path_checksum(saved) == 3_237_877_685

  _ = save_if_best("ghost.json", routes.every_key(hesitation: 1))
  expect Fs.files["ghost.json"] == every_key_file
}

// He breaks a shelf, falls down the gap, sticks in a hatch, turns back on a ladder, is blown about
// by the boiler and squeezes under the trolley.
test "a clumsy run that was saved earlier still takes the same path" {
  Fs.files["ghost.json"] = clumsy_file
  saved = load("ghost.json").get(:day) else panic("the file is there")
  expect saved.deliveries.map(delivery => (delivery.room, delivery.tick)) == [(:mouse_hole, 1088)]
  expect path_checksum(saved) == 2_119_100_529
}

test "a saved run of each shift still takes the same path, and delivers the same keys" {
  Fs.files["ghost.json"] = four_shifts_file
  bests = load("ghost.json")
  expect golds.all(gold => bests.get(gold.shift) == gold)
  expect golds.map(gold => path_checksum(gold))
    == [882_740_145, 2_438_099_182, 1_896_645_412, 919_754_046]
}

test "a run that's knocked out at a door, or ends stuck in the vault, is saved with its keys" {
  (script, keys) = each<(routes.Script, List<Int>)>(
    (routes.fall_to_the_vault, [289]),
    (routes.stuck_in_the_vault, [197, 240]),
  )
  var game = routes.new_game()
  routes.follow(edit game, script)
  _ = save_if_best(
    "ghost.json",
    game.saving.unsaved.get(:day) else panic("a first run with a key is a record"),
  )
  expect load("ghost.json").get(:day) == game.attempt
  expect game.attempt.deliveries.map(delivery => delivery.tick) == keys
}

test "a game that opens while others save isn't warned, and spoils none of their saves" {
  (_, _, answers) = tasks.all(
    () => save_if_best("ghost.json", golds[2]),
    () => save_if_best("ghost.json", golds[3]),
    () => tasks.map([0, 1, 2], _ => can_save("ghost.json")),
  )
  bests = load("ghost.json")
  expect bests.get(:countdown) == golds[2] and bests.get(:fussy_guests) == golds[3]
  expect answers == [true, true, true] and io.list_names(".") == ["ghost.json"]
}
