// When the clock runs, and that it keeps real time.
import ./hints
import ./rooms { Room }
import ./run
import ./screens { Screen }

test "the clock waits for the first move, and the map has every hint in full" {
  var screen = Screen()
  screen.play("", 10)
  expect screen.text.contains("60.00") and screen.text.contains("1.80 m  72.0 kg")
  expect Room.all.all(room => screen.text.contains(hints.hint(:day, room)))
  screen.play("d", 30)
  expect screen.text.contains("59.00") and screen.text.contains("No room that way")
}

test "the map stops the clock, and R starts again" {
  var screen = Screen()
  screen.play("a", 3)
  screen.play("m", 10)
  expect screen.text.contains("59.90") and screen.text.contains("Paused")
  screen.play("m", 3)
  expect screen.text.contains("59.80")
  screen.play("r", 3)
  expect screen.game.attempt == run.Run() and screen.game.phase == :ready
}

test "a late frame catches up, but a long stall doesn't use up the minute" {
  (delay, ticks) = each((100ms, 3), (1h, 6))
  var screen = Screen()
  screen.play("d", 0)
  screen.wait(delay)
  expect screen.game.attempt.now == ticks
}

test "the clock keeps time on a terminal that can't draw 30 frames a second" {
  frame_time = each(40ms, 50ms, 60ms, 120ms)
  var screen = Screen(size: (20, 6))
  screen.play(" ", 0)
  for _ in 0..6s / frame_time { screen.wait(frame_time) }

  expect screen.game.attempt.now == 6 * run.ticks_per_second
}
