// The bottom line as it's drawn in a run. words.tests has more on which message it should be.
import ./hints
import ./hotel
import ./rooms { Room }
import ./routes { Script }
import ./screens { Screen }
import ./shifts { Shift }

test "once room 1 has its key and that news has gone, the line has room 2's hint" {
  script = routes.for_one_key + [(162, :left)]
  var screen = Screen()
  screen.follow(script, until: 225)
  expect screen.game.attempt.delivery_time(:mouse_hole) == 161
  expect screen.bottom_line() == "Room 2: {hints.hint(:day, :top_shelf)}"
}

test "a broken shelf, broken boards or a narrow hatch takes the hint's place for two seconds" {
  (shift, script, first, last, news) = each<(Shift, Script, Int, Int, Str)>(
    (
      :day,
      [(0, :jump), (9, :left), (16, :down)],
      18,
      77,
      "Crack! A shelf holds only 20 kg. It'll be mended in a moment.",
    ),
    (:fussy_guests, [(0, :left), (22, :down)], 34, 93, "Crash! The floor gives way."),
    (
      :fussy_guests,
      [(0, :down), (20, :right), (27, :jump), (70, :up)],
      85,
      144,
      "You're too large for this hatch.",
    ),
  )
  room: Room = if shift is :day { :mouse_hole } else { :balcony }
  hint = "Room {room.number()}: {hints.hint(shift, room)}"
  var screen = Screen(routes.new_game(shift: shift))
  for tick in first - 1..=last + 1 {
    screen.follow(script, until: tick)
    expect screen.bottom_line() == if first <= tick <= last { news } else { hint }
  }
}

test "when he's as small as he gets, he's told to turn back" {
  script: Script = [
    (0, :right),
    (214, :up),
    (250, :left),
    (355, :right),
    (605, :up),
    (642, :left),
    (748, :right),
  ]
  var screen = Screen(routes.new_game(shift: :night))
  screen.follow(script, until: 864)
  expect screen.bottom_line() == "Room 3: {hints.hint(:night, :perch)}"
  for tick in [865, 900] {
    screen.follow(script, until: tick)
    expect screen.bottom_line() == "Any smaller and you'd vanish. Turn back."
    expect screen.top_line().contains(" 2 cm  192 mg ")
  }
}

test "a fall to a door is said to knock him out and deliver its key, for as long as he's down" {
  var screen = Screen()
  for tick in [290, 370] {
    screen.follow(routes.fall_to_the_vault, until: tick)
    expect screen.bottom_line() == "Knocked out! Room 5 has its key at 9.63 s."
  }

  screen.follow(routes.fall_to_the_vault, until: 380)
  expect screen.bottom_line() == "Room 1: {hints.hint(:day, :mouse_hole)}"
}

test "a jump before that fall makes it 8.296 m, and it too knocks him out and delivers the key" {
  script = routes.fall_to_the_vault + [(249, :jump)]
  var screen = Screen()
  screen.follow(script, until: 290)
  expect screen.game.attempt.porter.fall_start - hotel.vault_floor == 8296
  screen.follow(script, until: 291)
  expect screen.game.attempt.porter.activity is :knocked_out(_)
  expect screen.bottom_line() == "Knocked out! Room 5 has its key at 9.70 s."
}

test "a porter who can't jump out of the vault is told so, and his run counts if he waits" {
  var screen = Screen()
  screen.follow(routes.stuck_in_the_vault, until: 493)
  landed = screen.game.attempt.porter
  expect landed.is_standing and landed.body.y == hotel.vault_floor and landed.body.height == 1800

  // By tick 600 he's running against the wall.
  for tick in [493, 600, 1799] {
    screen.follow(routes.stuck_in_the_vault, until: tick)
    expect screen.bottom_line()
      == "You're too small to get out of the vault. B goes back. R starts again."
  }

  screen.follow([])
  expect screen.bottom_line()
    .starts_with("Time's up, with 2 of 5 keys. Bronze takes all 5. A new best!")
  expect screen.game.saving.unsaved.get(:day)?.deliveries
      .map(delivery => (delivery.room, delivery.tick))
    == [(:balcony, 197), (:vault, 240)]
}

test "a giant in the vault can get out, so he's given the next hint" {
  var screen = Screen()
  screen.follow(routes.crash_into_the_vault, until: 400)
  giant = screen.game.attempt.porter
  expect giant.is_standing and giant.body.y == hotel.vault_floor and giant.body.height == 3600
  expect screen.game.attempt.has_delivered(:vault)
  expect screen.bottom_line() == "Room 1: {hints.hint(:day, :mouse_hole)}"
}
