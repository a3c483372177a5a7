import sim
import system { FakeDisk }
import tasks
import ./routes

with Fs, Disk, FileInfo, FileControl = FakeDisk.new()

test "a saved run is read back, and only a better one replaces it" {
  (quick, slow) = (routes.one_key(), routes.one_key(late_by: 5))
  expect load("ghost.json") is none
  save_if_best("ghost.json", slow)
  expect load("ghost.json") == slow
  save_if_best("ghost.json", quick)
  save_if_best("ghost.json", slow)
  expect load("ghost.json") == quick
}

test "when several games save at once, the best run is kept" {
  attempts = each([0, 1, 2], [2, 0, 1], [2, 1, 0]).map(late_by => routes.one_key(late_by))
  _ = tasks.map(attempts, attempt => save_if_best("ghost.json", attempt))
  expect load("ghost.json") == routes.one_key()
}

test "a file that isn't a ghost is refused, and left alone" {
  contents = each("", "shopping list", `{"moves":[{"tick":1801,"command":"left"}]}`)
  Fs.files["ghost.json"] = copy contents.bytes
  expect load("ghost.json") fails json.Error { .. }
  expect save_if_best("ghost.json", routes.one_key()) fails json.Error { .. }
  expect Fs.files["ghost.json"] == contents
}

// This is played when the tests are built, so that each simulated run has less to do.
const quick_run = routes.one_key()

test "a crash or a failing disk leaves the old ghost or the new one" {
  slow = `{"moves":[{"tick":5,"command":"right"},{"tick":28,"command":"jump"}]}`
  quick = `{"moves":[{"tick":0,"command":"right"},{"tick":23,"command":"jump"}]}`
  io.save("ghost.json", slow)
  simulate(() => sim.with_crashes(() => {
    save_if_best("ghost.json", quick_run) catch _ {}
  }))

  Disk.restart(Sim.below(9))
  kept = io.read_text("ghost.json")
  expect kept == quick or kept == slow
}
