// These tests run the real main on a fake terminal. Time is simulated, so waiting takes no time.
import file_details
import sockets { FakeSignals }
import system { FakeDisk, FakeEnv, FakeLog, FakeStdin, FakeStdout }
import tasks
import unix { FakeTerminal }
import ./routes

with Env = FakeEnv { vars: Map(), arguments: ["--ghost", "ghost.json"] },
  Fs, Disk, FileInfo, FileControl = FakeDisk.new(),
  Log = FakeLog.new(),
  Signals = FakeSignals.new(),
  Stdin = FakeStdin { input: [], stays_open: true },
  Stdout, Console = FakeStdout.new(),
  Terminal = FakeTerminal.new()

test "q quits, and the terminal is put back" {
  // If the q were lost, the program would rightly keep running.
  run_as_written()
  Stdin.after(1s, "d")
  Stdin.after(2s, "q")
  expect main() == 0 and Terminal.mode is :normal
  expect Stdout.out.contains("60.00")
}

test "Ctrl-C isn't a success" {
  run_as_written()
  Stdin.after(1s, "\x03")
  expect main() == 130
}

test "the terminal is put back after SIGTERM" {
  run_as_written()  // If the signal were lost, the program would rightly keep running.
  Signals.after(1s, :term)
  _ = main()
  expect Terminal.mode is :normal and Signals.exit_signal == :term
}

test "it says so if there's no terminal" {
  Terminal.attached = false
  expect main() == 1 and Log.lines.any(line => line.contains("can't use the terminal"))
}

// Delivers the first key, and quits when the minute is up. A tiny screen keeps that quick.
fn plan_a_run(quit_at: Duration = 63s) {
  run_as_written()
  Terminal.after(100ms, 8, 4)
  Signals.after(100ms, :winch)
  Stdin.after(1s, "d")
  Stdin.after(3s, " ")
  Stdin.after(quit_at, "q")
}

test "a first run is saved" {
  plan_a_run()
  expect main() == 0 and ghost_file.load("ghost.json").get(:day)?.deliveries.size == 1
}

test "a saved run is the ghost of the next game" {
  run_as_written()
  ghost_file.save_if_best("ghost.json", routes.every_key())
  Stdin.after(1s, "d")
  Stdin.after(2s, "q")
  expect main() == 0 and Stdout.out.contains("40.40")
}

test "a record is saved while the game is still open, and again if that fails" {
  plan_a_run(quit_at: 66s)
  Fs.free_bytes = 0
  (code, _) = tasks.all(main, () => {
    _ = tasks.sleep(63s)
    expect ghost_file.load("ghost.json").get(:day) is none
    Fs.free_bytes = 1_000_000
    _ = tasks.sleep(2s)
    expect ghost_file.load("ghost.json").get(:day)?.deliveries.size == 1
  })

  expect code == 0
}

test "a record is saved on the way out, if it couldn't be before" {
  plan_a_run(quit_at: 63_400ms)
  Fs.free_bytes = 0
  (code, _) = tasks.all(main, () => {
    _ = tasks.sleep(63_390ms)
    expect ghost_file.load("ghost.json").get(:day) is none
    Fs.free_bytes = 1_000_000
  })

  expect code == 0 and ghost_file.load("ghost.json").get(:day)?.deliveries.size == 1
}

test "with no --ghost, the run is kept in the state folder" {
  (name, path) = each(
    ("XDG_STATE_HOME", "/mine/shrinking-corridor/ghost.json"),
    ("HOME", "/mine/.local/state/shrinking-corridor/ghost.json"),
  )
  plan_a_run()
  Env.arguments = []
  Env.vars[name] = "/mine"
  expect main() == 0 and Fs.files.has(path)
}

test "a ghost that can't be read isn't taken for a missing one" {
  ghost_file.save_if_best("ghost.json", routes.every_key())
  Fs.denied = ["ghost.json"]
  Stdin.after(1s, "q")
  expect main() == 1 and Log.lines.any(line => line.contains("can't read the ghost"))
}

test "a saved run outlasts a worse one" {
  plan_a_run()
  ghost_file.save_if_best("ghost.json", routes.every_key())
  expect main() == 0 and ghost_file.load("ghost.json").get(:day) == routes.every_key()
}

test "it says so if a best run can't be saved" {
  plan_a_run()
  Fs.free_bytes = 0
  expect main() == 1 and Log.lines.any(line => line.contains("wasn't saved"))
}

test "a file that isn't a ghost is named, and left alone" {
  Fs.files["ghost.json"] = copy "shopping list".bytes
  Stdin.after(1s, "q")
  expect main() == 1 and Fs.files["ghost.json"] == "shopping list"
  expect Log.lines.any(line => line.contains("ghost.json") and line.contains("isn't a ghost"))
}

test "it won't start if the ghost's folder doesn't exist, and makes nothing" {
  run_as_written()
  Env.arguments = ["--ghost", "nowhere/best.json"]
  Stdin.after(1s, "q")
  expect main() == 1 and Log.lines.any(line => line.contains("nowhere"))
  expect Stdout.out.is_empty() and Terminal.mode is :normal and io.list_names(".") == []
}

test "a missing file in a folder that exists is a first game" {
  run_as_written()
  Env.arguments = ["--ghost", "best.json"]
  Stdin.after(1s, "d")
  Stdin.after(2s, "q")
  expect main() == 0 and Stdout.out.contains("60.00") and not Stdout.out.contains("best:")
  expect io.list_names(".") == []
}

test "on a sound disk, the game starts exactly when a record could be saved where it's told" {
  run_as_written()
  io.make_folders("games/old")
  io.save("list.txt", "tea")
  file_details.make_symlink("games", "shortcut")
  file_details.make_symlink("gone", "dead_end")
  folder = each(
    "",
    "/here/",
    "/nowhere/",
    "games/",
    "gmaes/",
    "shortcut/",
    "dead_end/",
    "list.txt/",
  ) + each("", "old/", "new/", "./", "../")
  Env.arguments = ["--ghost", folder + each("best.json", "bests/")]
  Stdin.after(10ms, "q")
  code = main()

  can_save = {
    io.save("{Env.args()[1]}", "a record")
    true
  } catch _ {
    false
  }

  expect code == (if can_save { 0 } else { 1 }) and Stdout.out.is_empty() != can_save
}
