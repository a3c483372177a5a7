import ./hints
import ./rooms { Room }
import ./routes
import ./run
import ./screens { Screen }
import ./shifts { Shift }

table key_for(command: Command) -> Str {
  :left  => "\x1b[D"
  :right => "\x1b[C"
  :up    => "\x1b[A"
  :down  => "\x1b[B"
  :jump  => " "
}

// Where he is in the lobby or the cellar, when a key is pressed.
type Spot = over_a_ladder | under_a_ladder | running_past_no_ladder

// He's given time to come to rest, except when he's running.
fn Screen.at(spot: Spot) -> Screen {
  var screen = Screen(size: (20, 6))
  match spot {
    :over_a_ladder => screen.follow([(0, :jump)], until: 30)
    :under_a_ladder => screen.follow([(0, :down)], until: 30)
    :running_past_no_ladder => screen.follow([(0, :left)], until: 14)
  }

  screen
}

fn Screen.in_phase(phase: app.Phase) -> Screen {
  var screen = Screen(size: (20, 6))
  if phase is not :ready { screen.play(" ", 2) }
  if phase is :paused { screen.play("m", 0) }
  if phase is :over { screen.follow([]) }
  expect screen.game.phase == phase
  screen
}

test "the first key in README.md is delivered as it says, however long he waits at the trolley" {
  var screen = Screen()
  screen.play("\x1b[C", 0)
  screen.follow([], until: each(30, 31, 300))
  expect screen.bottom_line().starts_with("No room that way.")
  screen.play(" ", 0)
  screen.follow([], until: screen.game.attempt.now + 5 * run.ticks_per_second)
  expect screen.bottom_line().starts_with("Room 1 has its key!")
  screen.play("\x1b[D", 0)
  screen.follow([], until: screen.game.attempt.now + 2 * run.ticks_per_second)
  expect screen.bottom_line() == "Room 2: {hints.hint(:day, :top_shelf)}"
}

test "a whole round can be played on the arrow keys" {
  set_time_limit(120s)
  planned = routes.every_key()
  var screen = Screen(size: (60, 10))
  for move in planned.moves {
    screen.play("", move.tick - screen.game.attempt.now)
    screen.play(key_for(move.command), 0)
  }

  screen.play("", 60)
  expect screen.game.attempt == planned and screen.text.contains("Every key in 40.40 s")
}

test "the letters steer as the arrows do, and any other key does nothing" {
  var screen = Screen()
  screen.play("x", 2)
  expect screen.game.phase == :ready
  screen.play(each("adws", "ADWS"), 0)
  expect screen.game.attempt.moves.map(move => move.command) == [:left, :right, :up, :down]
}

test "the arrows, their letters and Space do what README.md says, at a ladder and away from one" {
  // In eight ticks he runs 1,600 mm or jumps 1,120. The lobby's ladder is 700 mm to his right.
  (keys, spot, moved) = each<([Str], Spot, (Int, Int))>(
    (["\x1b[D", "a", "A"], :over_a_ladder, (-1600, 0)),
    (["\x1b[C", "d", "D"], :over_a_ladder, (1600, 0)),
    (["\x1b[C", "d", "D"], :running_past_no_ladder, (1600, 0)),
    ([" "], :over_a_ladder, (0, 1120)),
    ([" "], :under_a_ladder, (0, 1120)),
    ([" "], :running_past_no_ladder, (-1600, 1120)),
    (["\x1b[A", "w", "W"], :under_a_ladder, (0, 1600)),
    (["\x1b[A", "w", "W"], :over_a_ladder, (0, 1120)),
    (["\x1b[A", "w", "W"], :running_past_no_ladder, (-1600, 1120)),
    (["\x1b[B", "s", "S"], :over_a_ladder, (700, -1000)),
    (["\x1b[B", "s", "S"], :under_a_ladder, (0, 0)),
    (["\x1b[B", "s", "S"], :running_past_no_ladder, (0, 0)),
  )
  for key in keys {
    var screen = Screen.at(spot)
    before = screen.game.attempt.porter.body
    screen.play(key, 0)
    screen.follow([], until: screen.game.attempt.now + 8)
    after = screen.game.attempt.porter.body
    expect (after.x - before.x, after.y - before.y) == moved
  }
}

test "M, P and Esc each stop the clock and show the map, and then go on" {
  key = each("m", "M", "p", "P", "\x1b")
  var screen = Screen(size: (80, 12))
  screen.play("a", 3)
  screen.play(key, 10)
  expect screen.text.contains("59.90") and screen.bottom_line() == "Paused. Move to go on."
  expect Room.all.all(room => screen.text.contains(hints.hint(:day, room)))
  screen.play(key, 3)
  expect screen.text.contains("59.80") and not screen.text.contains(hints.hint(:day, :vault))
  expect screen.game.attempt.moves.size == 1
}

test "R starts again and Q quits, whether he's waiting, running, paused or done" {
  var screen = Screen.in_phase(each(app.Phase.all))
  key = each("r", "R", "q", "Q")
  screen.play(key, 0)
  expect screen.has_quit() == (key is "q" | "Q")
  if key is "r" | "R" {
    expect screen.game.attempt == run.Run() and screen.game.phase == :ready
  }
}

test "keys 1 to 4 leave a shift ready before or after a run, and do nothing in a run or a pause" {
  phase = each(app.Phase.all)
  var screen = Screen.in_phase(phase)
  before = screen.game.attempt
  (key, shift) = each(("1", Shift.day), ("2", :night), ("3", :countdown), ("4", :fussy_guests))
  screen.play(key, 0)
  if phase is :ready | :over {
    expect screen.game.phase == :ready and screen.game.attempt == run.Run(shift)
  } else {
    expect screen.game.phase == phase and screen.game.attempt == before
  }
}

test "the top line has the chosen shift's height, and R keeps the shift" {
  var screen = Screen(routes.new_game(shift: :fussy_guests))
  expect screen.text.contains("3.60 m")
  for keys in ["2", "50", " 1", "m1", "r"] {
    screen.play(keys, 1)
    expect screen.game.attempt.shift == :night and screen.text.contains("55 cm  2.0 kg")
  }

  screen.play("1", 0)
  expect screen.game.attempt == run.Run(:day) and screen.text.contains("1.80 m")
}

test "no key that README.md leaves out does anything" {
  var screen = Screen.in_phase(each(:ready, :running, :paused))
  (phase, attempt) = (screen.game.phase, screen.game.attempt)

  // These are Enter, Tab, Backspace, Home, End, Page Up, Page Down, Insert, Delete and F1.
  var keys: List<Text> = [
    "\r", "\t", "\x7f", "\x1b[H", "\x1b[F", "\x1b[5~", "\x1b[6~", "\x1b[2~", "\x1b[3~", "\x1bOP",
  ]
  for code in u8(33)..127 {
    if not "adwsmpbrq1234".has(code.lower_ascii()) { keys.push("{Char(code)}") }
  }

  for key in keys {
    screen.play(key, 0)
    expect screen.game.phase == phase and screen.game.attempt == attempt
    expect not screen.has_quit()
  }
}

test "the line of keys names B once the clock has started, and fits in 80 columns" {
  (phase, keys) = each<(app.Phase, Str)>(
    (:ready, "1-4 shift"),
    (:running, "M map  B back"),
    (:paused, "M map  B back"),
    (:over, "1-4 shift  B back"),
  )
  screen = Screen(Screen.in_phase(phase).game)
  expect screen.text.lines()[23].trim()
    == "←→ run  Space jump  ↑ climb  ↓ stop/down  {keys}  R restart  Q quit"
}
