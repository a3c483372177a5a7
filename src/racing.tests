// Which run becomes the ghost, and how the screen compares the player with it.
import ./routes
import ./screens { Screen }
import ./shifts { Shift }

fn Screen.deliver_first_key(edit self) {
  @play("d", 23)
  @play(" ", 145)
}

test "a better run becomes the ghost, and a worse one doesn't" {
  (best, standing, is_beaten) = each(
    (routes.one_key_run(late_by: 30), "1.00 s ahead of the ghost", true),
    (routes.every_key(), "level with the ghost", false),
  )
  var screen = Screen(routes.new_game(best))
  screen.deliver_first_key()
  expect screen.text.contains(standing) and screen.game.rival?.run.now == screen.game.attempt.now

  screen.follow([])
  expect screen.text.contains("Time's up, with 1 of 5")
  expect screen.text.contains("A new best!") == is_beaten
  expect (screen.game.saving.unsaved.get(:day) is not none) == is_beaten

  screen.play("r", 0)
  expect screen.game.best(:day) == if is_beaten { routes.one_key_run() } else { best }
  expect screen.game.rival?.run.now == 0
}

test "a run that's abandoned doesn't become the ghost" {
  var screen = Screen()
  screen.deliver_first_key()
  screen.play("r", 0)
  expect screen.game.best(:day) is none and screen.game.saving.unsaved.get(:day) is none
}

test "a slower delivery is said to be behind the ghost" {
  var screen = Screen(routes.new_game(routes.one_key_run()), size: (80, 10))
  screen.play(" ", 30)
  screen.deliver_first_key()
  expect screen.text.contains("1.00 s behind the ghost")
}

test "in a run or a pause, it names the shift, and compares him with that shift's ghost alone" {
  shift = each(Shift.all)
  var screen = Screen(routes.new_game(routes.gold_run(:countdown), shift))
  screen.follow(routes.for_gold(shift), until: 206)
  if each(true, false) { screen.play("m", 0) }
  expect screen.shift_rows(1)[0].starts_with("{shift.title} Gold")
  expect Shift.all.count(other => screen.text.contains(other.title)) == 1
  expect screen.text.contains("best: 5 keys in 49.00") == (shift is :countdown)
  expect screen.text.contains("the ghost") == (shift is :countdown)
}

test "the longest verdicts fit beside another game's better run, and he races his own ghost" {
  (late_by, verdict) = each(
    (314, "Every key in 42.03 s: bronze. Silver takes 42 s."),
    (854, "Time's up, with 4 of 5 keys. Bronze takes all 5."),
  )
  var screen = Screen()
  screen.follow(routes.delayed(routes.for_gold(:day), late_by))
  ours = screen.game.attempt
  screen.game.note_saved(routes.gold_run(:day))
  screen.render()
  expect screen.bottom_line() == "{verdict} Another game saved a better run"

  screen.play("r", 0)
  expect screen.game.best(:day) == ours and screen.game.rival?.script == ours.moves
}
