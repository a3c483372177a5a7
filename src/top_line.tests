import ./routes
import ./screens { Screen }
import ./shifts { Shift }

// These are written out, so that a change to the game's own colors fails a test.
const white = 0xffffff
const late_red = 0xff6060
const green = 0x58c878
const gold = 0xffc83c

test "the clock turns red for the last ten seconds" {
  (tick, clock, color) = each((1500, "10.00", white), (1501, "9.97", late_red))
  var screen = Screen()
  screen.follow([(0, :jump)], until: tick)
  expect screen.clock() == clock and screen.words_on(color, row: 0) == [clock]
}

test "a first key is announced, and its room turns green on the top line and in the map's list" {
  var screen = Screen()
  screen.follow(routes.for_one_key, until: 170)
  expect screen.bottom_line() == "Room 1 has its key! Delivered at 5.37 s."
  expect screen.words_on(green, row: 0) == ["✓"]
  expect screen.words_on(gold, row: 0) == ["2", "3", "4", "5"]

  screen.play("m", 0)
  expect screen.text.lines()[17] == " 1  Delivered at 5.37 s"
  expect screen.words_on(green, row: 17) == ["1"] and screen.words_on(gold, row: 18) == ["2"]
}

test "the top line has the player's size, and not the ghost's" {
  var screen = Screen(routes.new_game(routes.one_key_run()))
  screen.play(" ", 60)
  expect screen.text.contains("1.80 m  72.0 kg")
  screen.play("rd", 20)
  expect screen.text.contains("1.65 m  55.7 kg")
}

test "a narrow window keeps the clock and the rooms, and loses the title first" {
  (columns, line) = each<(Int, Str)>(
    (80, " 60.00    1  2  3  4  5   1.80 m  72.0 kg                 THE SHRINKING CORRIDOR"),
    (60, " 60.00    1  2  3  4  5   1.80 m  72.0 kg"),
    (50, " 60.00    1  2  3  4  5   1.80 m  72.0 kg"),
    (40, " 60.00    1  2  3  4  5   1.80 m"),
  )
  expect Screen(size: (columns, 24)).top_line() == line
}

test "at any width, the top line has as many whole parts as fit, in order of importance" (
  shift: Shift,
  tick: run.Tick,
  has_ghost: Bool,
) {
  var game = routes.new_game(if has_ghost { routes.gold_run(shift) } else { none }, shift)
  routes.follow(edit game, routes.for_gold(shift), until: tick)
  (attempt, body) = (game.attempt, game.attempt.porter.body)
  rooms =
    Room.all.map(room => if attempt.has_delivered(room) { " ✓ " } else { " {room.number()} " })
  var parts: List<Text> = [
    " {words.seconds(1800 - attempt.now).pad_start(5)} ",
    rooms.join(""),
    words.height(body.height),
    words.weight(body.milligrams()),
  ]
  if body.posture is :squeezing { parts.push("squeezing") }
  parts.push(words.heading(game))

  // The clock and the rooms take 24 columns.
  for columns in reverse 24..=80 {
    while parts.join("  ").char_count() > columns { _ = parts.pop() }
    screen = Screen(game, size: (columns, 24))
    expect screen.top_line().words().list() == parts.join(" ").words().list()
  }
}
