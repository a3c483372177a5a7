// These tests run the real main on a fake terminal. Time is simulated, so waiting takes no time.
import file_details
import sockets { FakeSignals }
import system { FakeDisk, FakeEnv, FakeLog, FakeStdin, FakeStdout }
import tasks
import unix { FakeTerminal }
import extra/tui
import ./hints
import ./medals
import ./porter
import ./ranking
import ./routes
import ./words

with Env = FakeEnv { vars: Map(), arguments: ["--ghost", "ghost.json"] },
  Fs, Disk, FileInfo, FileControl = FakeDisk.new(),
  Log = FakeLog.new(),
  Signals = FakeSignals.new(),
  Stdin = FakeStdin { input: [], stays_open: true },
  Stdout, Console = FakeStdout.new(),
  Terminal = FakeTerminal.new()

// Helpers. Each `plan_` sets up what will happen once main is called.

const opening_words = "The corridor shrinks you. The cellar and the duct don't. Move to start."
const warning = "Records can't be saved to the ghost file. Move to start."
const days_gold = routes.gold_run(:day)

table key_for(command: porter.Command) -> Str {
  :left  => "a"
  :right => "d"
  :up    => "w"
  :down  => "s"
  :jump  => " "
}

// A run's first key is pressed a second after the game opens, and each is in the middle of its
// tick.
fn time_of(tick: Int) -> Duration { (30 + tick) * app.tick_time + app.tick_time / 2 }

fn plan_resize(time: Duration, columns: Int, rows: Int) {
  Terminal.after(time, columns, rows)
  Signals.after(time, :winch)
}

// A tiny screen keeps a whole run quick.
fn plan_tiny_screen() {
  run_as_written()
  plan_resize(100ms, 8, 4)
}

fn plan_route(script: routes.Script, late_by: Int = 0) {
  plan_tiny_screen()
  for (tick, command) in script { Stdin.after(time_of(late_by + tick), key_for(command)) }
}

// Returns when the last tick will have been played.
fn plan_gold(shift: Shift, late_by: Int = 0) -> Duration {
  plan_route(routes.for_gold(shift), late_by)
  time_of(late_by + routes.gold_run(shift).now)
}

// He jumps the trolley once it has stopped him, delivers the first key, and quits after the minute.
fn plan_one_key(quit_at: Duration = 63s) {
  plan_tiny_screen()
  Stdin.after(1s, "d")
  Stdin.after(3s, " ")
  Stdin.after(quit_at, "q")
}

fn main_with_room_on_disk_after(time: Duration) -> u8 {
  (code, _) = tasks.all(main, () => {
    _ = tasks.sleep(time)
    Fs.free_bytes = 1_000_000
  })

  code
}

// Runs a second game on the same disk, with a tiny terminal of its own, and returns its exit code.
fn win_days_gold_in_another_window() -> u8 {
  var keyboard = FakeStdin { input: [], stays_open: true }
  for (tick, command) in routes.for_gold(:day) { keyboard.after(time_of(tick), key_for(command)) }
  keyboard.after(time_of(days_gold.now) + 1s, "q")
  with Stdin = take keyboard,
      Stdout, Console = FakeStdout.new(),
      Signals = FakeSignals.new(),
      Terminal = FakeTerminal { columns: 8, rows: 4 } {
    main()
  }
}

// Waits, and returns what an 80 by 24 terminal shows by then.
fn screen_after(time: Duration) -> Text {
  _ = tasks.sleep(time)
  var pane = tui.Pane.new(80, 24, 0)
  _ = pane.push(Stdout.out)
  pane.frame(0).text()
}

// The message, which is just above the list of keys.
fn bottom_line(screen: Str) -> Text { screen.lines()[22].trim() }

// Each name in these folders, hidden or not, with its mode and which file it is.
fn listing(folders: [Text]) -> List<Text> {
  var lines = List<Text>()
  for folder in folders {
    for name in io.list_names("./{folder}") {
      details = file_details.metadata("./{folder}/{name}", follow: false) else panic("it's listed")
      lines.push("{folder}/{name} {details.mode} {details.inode}")
    }
  }

  lines
}

// The terminal and the command line.

test "q quits, and the terminal is put back" {
  // If the q were lost, the program would rightly keep running.
  run_as_written()
  Stdin.after(1s, "d")
  Stdin.after(2s, "q")
  expect main() == 0 and Terminal.mode is :normal
  expect Stdout.out.contains("60.00")
}

test "Ctrl-C isn't a success" {
  run_as_written()
  Stdin.after(1s, "\x03")
  expect main() == 130
}

test "the terminal is put back after SIGTERM" {
  run_as_written()  // If the signal were lost, the program would rightly keep running.
  Signals.after(1s, :term)
  _ = main()
  expect Terminal.mode is :normal and Signals.exit_signal == :term
}

test "it says so if there's no terminal" {
  Terminal.attached = false
  expect main() == 1 and Log.lines.any(line => line.contains("can't use the terminal"))
}

test "it opens on Day, or on the shift that --shift names" {
  run_as_written()
  (option, height) = each<(List<Text>, Str)>(
    ([], "1.80"),
    (["--shift", "1"], "1.80"),
    (["--shift", "2"], "55"),
    (["--shift", "4"], "3.60"),
  )
  Env.arguments += option
  Stdin.after(1s, "q")
  expect main() == 0 and Stdout.out.contains(height)
}

test "any other shift is refused, without taking the screen" {
  Env.arguments += ["--shift", each("0", "5", "night", "-1", "")]
  Stdin.after(1s, "q")
  expect main() == 2 and Log.lines.any(line => line.contains("--shift"))
  expect Stdout.out.is_empty() and Terminal.mode is :normal
}

// Finding and reading the ghost file.

test "a saved run is the ghost of the next game" {
  run_as_written()
  _ = ghost_file.save_if_best("ghost.json", routes.every_key())
  Stdin.after(1s, "d")
  Stdin.after(2s, "q")
  expect main() == 0 and Stdout.out.contains("40.40")
}

test "with no --ghost, the run is kept in the state folder" {
  (name, path) = each(
    ("XDG_STATE_HOME", "/mine/shrinking-corridor/ghost.json"),
    ("HOME", "/mine/.local/state/shrinking-corridor/ghost.json"),
  )
  plan_one_key()
  Env.arguments = []
  Env.vars[name] = "/mine"
  expect main() == 0 and Fs.files.has(path)
}

test "with no --ghost and no state folder, it says so, draws nothing and makes no file" {
  Env.arguments = []
  Stdin.after(1s, "q")
  expect main() == 1 and Stdout.out.is_empty() and Fs.files.is_empty() and io.list_names(".") == []
  expect Log.lines == [
    "corridor: there's nowhere to keep the ghost: HOME: it isn't set, so name a file with --ghost",
  ]
}

test "a ghost that can't be read isn't taken for a missing one" {
  _ = ghost_file.save_if_best("ghost.json", routes.every_key())
  Fs.denied = ["ghost.json"]
  Stdin.after(1s, "q")
  expect main() == 1 and Log.lines.any(line => line.contains("can't read the ghost"))
}

test "a file that isn't a ghost is named, and left alone" {
  Fs.files["ghost.json"] = copy "shopping list".bytes
  Stdin.after(1s, "q")
  expect main() == 1 and Fs.files["ghost.json"] == "shopping list"
  expect Log.lines.any(line => line.contains("ghost.json") and line.contains("isn't a ghost"))
}

test "it won't start if the ghost's folder doesn't exist, and makes nothing" {
  run_as_written()
  Env.arguments = ["--ghost", "nowhere/best.json"]
  Stdin.after(1s, "q")
  expect main() == 1 and Log.lines.any(line => line.contains("nowhere"))
  expect Stdout.out.is_empty() and Terminal.mode is :normal and io.list_names(".") == []
}

test "a missing file in a folder that exists is a first game" {
  run_as_written()
  Env.arguments = ["--ghost", "best.json"]
  Stdin.after(1s, "d")
  Stdin.after(2s, "q")
  expect main() == 0 and Stdout.out.contains("60.00") and not Stdout.out.contains("best:")
  expect io.list_names(".") == []
}

test "on a sound disk, the game starts exactly when a record could be saved where it's told" {
  run_as_written()
  io.make_folders("games/old")
  io.save("list.txt", "tea")
  file_details.make_symlink("games", "shortcut")
  file_details.make_symlink("gone", "dead_end")
  folder = each(
    "",
    "/here/",
    "/nowhere/",
    "games/",
    "gmaes/",
    "shortcut/",
    "dead_end/",
    "list.txt/",
  ) + each("", "old/", "new/", "./", "../")
  Env.arguments = ["--ghost", folder + each("best.json", "bests/")]
  Stdin.after(10ms, "q")
  code = main()

  can_save = {
    io.save("{Env.args()[1]}", "a record")
    true
  } catch _ {
    false
  }

  expect code == (if can_save { 0 } else { 1 }) and Stdout.out.is_empty() != can_save
}

// Saving a record.

test "a first run is saved" {
  plan_one_key()
  expect main() == 0 and ghost_file.load("ghost.json").get(:day)?.deliveries.size == 1
}

test "a saved run outlasts a worse one" {
  plan_one_key()
  _ = ghost_file.save_if_best("ghost.json", routes.every_key())
  expect main() == 0 and ghost_file.load("ghost.json").get(:day) == routes.every_key()
}

test "a run in which he went back is saved without the dropped moves, for the next game's ghost" {
  // He misses the leap at tick 168, and turns in vain. B at 230 goes back to 140, and P comes a
  // second later, so the rest is 120 ticks late in real time.
  plan_route(
    routes.for_gold(:day)
      .map(((tick, command)) => (if tick < 140 { tick } else { tick + 120 }, command))
  )
  for (tick, key) in [(220, "d"), (230, "b"), (260, "p"), (1100, "q")] {
    Stdin.after(time_of(tick), key)
  }

  expect main() == 0
  saved = ghost_file.load("ghost.json").get(:day) else panic("it wasn't saved")
  expect saved.moves == routes.gold_run(:day).moves
  expect saved.deliveries.map(delivery => (delivery.room.number(), delivery.tick))
    == [(4, 197), (5, 240), (1, 620), (2, 790), (3, 947)]
}

test "a record is saved while the game is still open, and again if that fails" {
  plan_one_key(quit_at: 66s)
  Fs.free_bytes = 0
  (code, _) = tasks.all(main, () => {
    _ = tasks.sleep(63s)
    expect ghost_file.load("ghost.json").get(:day) is none
    Fs.free_bytes = 1_000_000
    _ = tasks.sleep(2s)
    expect ghost_file.load("ghost.json").get(:day)?.deliveries.size == 1
  })

  expect code == 0
}

test "a record is saved on the way out, if it couldn't be before" {
  plan_one_key(quit_at: 63_400ms)
  Fs.free_bytes = 0
  (code, _) = tasks.all(main, () => {
    _ = tasks.sleep(63_390ms)
    expect ghost_file.load("ghost.json").get(:day) is none
    Fs.free_bytes = 1_000_000
  })

  expect code == 0 and ghost_file.load("ghost.json").get(:day)?.deliveries.size == 1
}

test "the records of two shifts are both saved on the way out, if they couldn't be before" {
  Fs.free_bytes = 0
  Env.arguments += ["--shift", "3"]
  Stdin.after(plan_gold(:countdown), "1")
  end = plan_gold(:day, late_by: 1500)
  Stdin.after(end + 100ms, "q")
  code = main_with_room_on_disk_after(end + 90ms)
  bests = ghost_file.load("ghost.json")
  expect code == 0 and bests.get(:day) == routes.gold_run(:day)
  expect bests.get(:countdown) == routes.gold_run(:countdown)
}

test "a record outlasts choosing another shift at once, even while its save is failing" {
  io.save("ghost.json", ghost_file.old_one_key_file)
  if each(true, false) { Fs.free_bytes = 0 }
  Stdin.after(500ms, "2")
  end = plan_gold(:night)
  Stdin.after(end, "3")
  Stdin.after(end + 2s, "q")
  code = main_with_room_on_disk_after(end + 1990ms)
  bests = ghost_file.load("ghost.json")
  night = bests.get(:night) else panic("Night's record was lost")
  expect code == 0 and night.now == 1341 and medals.earned_by(night) == :gold
  expect bests.get(:day)?.delivery_time(:mouse_hole) == 161 and bests.get(:countdown) is none
}

test "a record outlasts going back at once, even while its save is failing" {
  if each(true, false) { Fs.free_bytes = 0 }
  end = plan_gold(:day)
  Stdin.after(end, "b")
  Stdin.after(end + 2s, "q")
  code = main_with_room_on_disk_after(end + 1990ms)
  expect code == 0 and ghost_file.load("ghost.json").get(:day) == routes.gold_run(:day)
}

test "it says so if a best run can't be saved" {
  plan_one_key()
  Fs.free_bytes = 0
  expect main() == 1 and Log.lines.any(line => line.contains("wasn't saved"))
}

// The warning that records can't be saved.

test "in a folder that he can't write in, he's warned before each run, and can race its ghost" {
  run_as_written()
  has_ghost = each(true, false)
  io.make_folders("locked")
  if has_ghost { io.save("locked/mine.json", ghost_file.old_one_key_file) }
  file_details.chmod("locked", 0o555)
  before = Fs.files
  Env.arguments = ["--ghost", "locked/mine.json"]
  for index, key in ["2", "d", "m", "r", "q"] { Stdin.after((index + 1) * 200ms, key) }

  (code, _) = tasks.all(main, () => {
    screen = screen_after(100ms)
    expect bottom_line(screen) == warning
    expect screen.contains("Best: 1 key in 5.37 s") == has_ghost
    for line in [
      warning,
      "Room 3: {hints.hint(:night, :perch)}",
      "Paused. Move to go on.",
      warning,
    ] {
      expect bottom_line(screen_after(200ms)) == line
    }
  })

  expect code == 0 and Fs.files == before
}

test "with a link into a missing folder, he's warned until a save succeeds, after any failure" {
  file_details.make_symlink("gone/best.json", "mine.json")
  Env.arguments = ["--ghost", "mine.json"]
  is_mended = each(true, false)
  end = plan_gold(:day)
  plan_resize(end, 80, 24)
  Stdin.after(end + 1s, "r")
  Stdin.after(end + 2s, "q")

  (code, _) = tasks.all(main, () => {
    expect bottom_line(screen_after(50ms)) == warning
    expect bottom_line(screen_after(end + 750ms)).starts_with("Your best run isn't saved")
    expect bottom_line(screen_after(300ms)).starts_with("Your best run isn't saved")
    if is_mended {
      io.make_folders("gone")
      expect bottom_line(screen_after(700ms)) == opening_words
    }
  })

  expect code == if is_mended { 0 } else { 1 }
}

// What's at the name that `--ghost` gives, or at the end of its links.
type Found = nothing | a_ghost | a_read_only_ghost | no_folder

test "it warns exactly when a save would fail, and opening and quitting makes or changes no file" {
  run_as_written()
  found = each(Found.all)
  io.make_folders("near")
  io.make_folders("far")
  file_details.make_symlink(
    if found is :no_folder { "gone/best.json" } else { "best.json" },
    "far/link.json",
  )
  file_details.make_symlink("../far/link.json", "near/link.json")
  if found is :a_ghost | :a_read_only_ghost { io.save("far/best.json", `{"moves":[]}`) }
  if found is :a_read_only_ghost { file_details.chmod("far/best.json", 0o444) }
  file_details.chmod("near", each(0o755, 0o555))
  file_details.chmod("far", each(0o755, 0o555))
  Env.arguments = ["--ghost", each("far/best.json", "far/link.json", "near/link.json")]
  before = (Fs.files, listing(["near", "far"]))

  Stdin.after(20ms, "q")
  (code, screen) = tasks.all(main, () => screen_after(10ms))
  expect code == 0 and (Fs.files, listing(["near", "far"])) == before

  can_save = {
    _ = ghost_file.save_if_best("{Env.args()[1]}", days_gold)
    true
  } catch _ {
    false
  }

  expect bottom_line(screen) == if can_save { opening_words } else { warning }
}

// Other games that share the file.

test "a game that opened before two others won gold doesn't spoil either with one key" {
  Env.arguments += ["--shift", "3"]
  plan_route(routes.giants_start)
  Stdin.after(63s, "q")
  golds = each([Shift.countdown, :fussy_guests], [:fussy_guests, :countdown])
    .map(shift => routes.gold_run(shift))
  is_alone = each(true, false)
  (code, _) = tasks.all(main, () => {
    _ = tasks.sleep(30s)
    if not is_alone {
      _ = tasks.map(golds, gold => ghost_file.save_if_best("ghost.json", gold))
    }
  })

  bests = ghost_file.load("ghost.json")
  expect code == 0 and bests.get(:countdown)?.deliveries.size == if is_alone { 1 } else { 5 }
  expect is_alone or golds.all(gold => bests.get(gold.shift) == gold)
}

test "a silver isn't called a new best once its save finds another game's gold in the file" {
  plan_route(routes.delayed(routes.for_gold(:day), 104))
  end = time_of(1051)
  plan_resize(end, 80, 24)
  Stdin.after(end + 2s, "q")
  (code, screen) = tasks.all(main, () => {
    _ = tasks.sleep(500ms)
    _ = ghost_file.save_if_best("ghost.json", days_gold)
    screen_after(end + 400ms)
  })

  expect bottom_line(screen)
    == "Every key in 35.03 s: silver. Gold takes 35 s. Another game saved a better run"
  expect screen.contains("[1 Day: silver]") and screen.contains("Best: 5 keys in 35.03 s")
  expect code == 0 and ghost_file.load("ghost.json").get(:day) == days_gold
}

test "a tie with another window's run is a new best, and leaves the file as that window saved it" {
  // Both windows open at once, and this one's run begins three seconds after the other's.
  plan_route(routes.for_gold(:day) + [(22, :right)], late_by: 90)
  end = time_of(90 + days_gold.now)
  plan_resize(end, 80, 24)
  Stdin.after(end + 2s, "q")

  (code, screen, as_saved) = tasks.all(
    main,
    () => screen_after(end + 1s),
    () => {
      expect win_days_gold_in_another_window() == 0
      io.read("ghost.json")
    },
  )

  expect bottom_line(screen) == "Every key in 31.57 s: gold. A new best! R races its ghost."
  expect code == 0 and io.read("ghost.json") == as_saved
  expect ghost_file.load("ghost.json").get(:day) == days_gold
}

// The verdict against the file, for any order of runs and saves.

// How a run ends, on Day or Night, if its gold route is this many ticks late.
table Finish | late_by: Int {
  gold       | 30
  silver     | 160
  bronze     | 320
  some_keys  | 880
  no_keys    | 1800
}

// With only two shifts, steps often name the same one.
type DayOrNight = Shift where it is :day | :night
type Step = play(DayOrNight, Finish) | other_game(DayOrNight, Finish) | save | failed_save
type Steps = List<Step> where it.size <= 8

fn route(shift: Shift, finish: Finish) -> routes.Script {
  routes.delayed(routes.for_gold(shift), finish.late_by)
}

// Once a record's save is done, the verdict has to say whether the file has a better run.
fn check_verdicts(steps: [Step]) {
  run_as_written()
  var game = routes.new_game()
  for step in steps + [:save] {
    was_waiting = game.saving.unsaved.get(game.attempt.shift) is not none
    match step {
      :play(shift, finish) => {
        game.choose(shift)
        routes.follow(edit game, route(shift, finish))
      }
      :other_game(shift, finish) => {
        _ = ghost_file.save_if_best("ghost.json", routes.played(shift, route(shift, finish)))
      }
      :save => save_records("ghost.json", edit game)
      :failed_save => save_records("gone/ghost.json", edit game)
    }

    if game.phase is not :over or game.saving.status is :failed(_) { continue }
    line = words.message(game)
    in_file = ghost_file.load("ghost.json").get(game.attempt.shift)
    is_beaten = in_file is some(best) and ranking.beats(best.deliveries, game.attempt.deliveries)
    (says_beaten, says_best) = (line.contains("Another game"), line.contains("A new best!"))
    expect line.char_count() <= 80 and (is_beaten or not says_beaten)
    expect (says_beaten != says_best) == game.has_set_record()
    if step is :save and was_waiting and game.has_set_record() { expect says_beaten == is_beaten }
  }

  expect game.saving.status is :working and game.saving.unsaved.is_empty()
}

test "each Finish ends as its name says" {
  (shift, finish) = (each(Shift.day, :night), each(Finish.all))
  attempt = routes.played(shift, route(shift, finish))
  keys = if attempt.deliveries.is_empty() { "no_keys" } else { "some_keys" }
  expect (medals.earned_by(attempt)?.name else keys) == finish.name
}

test "the verdict says that another game saved a better run exactly when it did, on this shift" {
  set_time_limit(120s)
  check_verdicts([:other_game(each(:day, :night), each(Finish.all)), :play(:day, each(Finish.all))])
}

test "what a save finds counts only against the runs that it beats, however late it comes" {
  extreme: Finish = each(:gold, :no_keys)
  check_verdicts(
    each<List<Step>>(
      [
        :other_game(:day, :silver),
        :play(:day, :some_keys),
        :save,
        :play(:day, :bronze),
        :save,
        :play(:day, extreme),
      ],
      [:other_game(:day, :silver), :play(:day, :bronze), :failed_save, :play(:day, extreme)],
      [:other_game(:day, extreme), :play(:day, :bronze), :failed_save, :play(:night, :bronze)],
      [:other_game(:day, extreme), :play(:day, :bronze), :failed_save, :play(:day, :some_keys)],
    )
  )
}

test "the verdict agrees with the file, whatever the order of runs and saves" (steps: Steps) {
  check_verdicts(steps)
}
