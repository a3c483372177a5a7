// What B does, as the player sees it. app.tests and ghost.tests check it against plain models.
import ./floors { Floors }
import ./hints
import ./rooms { Room }
import ./routes
import ./run
import ./screens { Screen }
import ./words

fn Screen.is_paused_at(self, tick: Int) -> Bool {
  @game.phase == :paused
    and @game.attempt.now == tick
    and @bottom_line() == "Paused. Move to go on."
}

test "B takes back a missed leap, and the run goes on to gold" {
  var screen = Screen()
  screen.follow(routes.giants_start, until: 230)
  expect screen.game.attempt.delivery_time(:vault) == 205 and screen.game.attempt.ground != Floors()

  screen.play(each("b", "B"), 0)
  attempt = screen.game.attempt
  expect screen.is_paused_at(140) and screen.clock() == "55.33" and screen.text.contains("3.21 m")
  expect not attempt.porter.is_standing and attempt.ground == Floors() and attempt.deliveries == []

  // The news of room 5's key has gone.
  screen.play("p", 0)
  screen.follow([], until: 141)
  expect screen.bottom_line() == "Room 1: {hints.hint(:day, :mouse_hole)}"
  screen.follow(routes.for_gold(:day))
  expect screen.bottom_line() == "Every key in 31.57 s: gold. A new best! R races its ghost."
  expect screen.game.saving.unsaved.get(:day) == routes.gold_run(:day)
}

test "B drops a move that was made at the tick that it goes back to, and keeps one just before" {
  (pressed_at, is_standing, key_at) = each<(Int, Bool, Int?)>((114, false, 161), (113, true, none))
  var screen = Screen()
  screen.follow(routes.for_one_key, until: pressed_at)
  screen.play("b", 0)
  expect screen.is_paused_at(pressed_at - 90)
  expect screen.game.attempt.porter.is_standing == is_standing

  screen.play("p", 0)
  screen.follow([])
  expect screen.game.attempt.deliveries.map(delivery => (delivery.room.number(), delivery.tick))
    == if key_at is some(tick) { [(1, tick)] } else { [] }
}

test "B does nothing before the clock starts, and what R does in the first three seconds" {
  var screen = Screen(routes.new_game(shift: :night))
  before = screen.text
  screen.play("b", 0)
  expect screen.text == before and screen.game.phase == :ready

  pressed_at = each(0, 90, 91)
  screen.play("d", 0)
  screen.follow([], until: pressed_at)
  if pressed_at == 91 {
    screen.play("b", 0)
    expect screen.is_paused_at(1) and screen.clock() == "59.97"
  }

  screen.play("b", 0)
  expect screen.game.phase == :ready and screen.game.attempt == run.Run(:night)
  expect screen.clock() == "60.00"
}

test "each B goes back three seconds more, and three take him out of the vault" {
  var screen = Screen(routes.new_game(shift: :fussy_guests))
  screen.follow(routes.too_tall_for_room_5, until: 460)
  expect screen.bottom_line()
    == "You're too small to get out of the vault. B goes back. R starts again."
  for tick in [370, 280, 190] {
    screen.play("b", 0)
    expect screen.is_paused_at(tick)
  }

  attempt = screen.game.attempt
  expect screen.text.contains("2.42 m") and attempt.has_delivered(:balcony)
  boards = floors.layout.find_where(floor => floor.material is :boards) else panic("no boards")
  expect attempt.ground.conditions[boards] is :broken(_)
  screen.play("p", 0)
  screen.follow([], until: 190)
  expect screen.bottom_line() == "Room 2: {hints.hint(:fussy_guests, :top_shelf)}"
}

test "B takes the ghost back too" {
  var screen = Screen(routes.new_game(routes.one_key_run()))
  screen.follow([(0, :jump)], until: 200)
  expect screen.game.rival?.run.delivery_time(:mouse_hole) == 161

  screen.play("b", 0)
  rival = (screen.game.rival else panic("there's a best run")).run
  expect rival.now == 110 and rival.deliveries == [] and rival.porter.body.is_in_corridor()
  expect words.height(rival.porter.body.height) == "62 cm"
  screen.play("p", 0)
  screen.follow([], until: 200)
  expect screen.game.rival?.run.delivery_time(:mouse_hole) == 161
}

test "B after the minute leaves an ordinary pause, with three seconds to go" {
  var screen = Screen(routes.new_game(routes.gold_run(:day)))
  screen.follow(routes.for_one_key)
  expect screen.bottom_line().starts_with("Time's up")
  for key in ["b", "2"] {
    screen.play(key, 0)
    expect screen.is_paused_at(1710) and screen.clock() == "3.00"
    expect screen.game.attempt.shift == :day and screen.game.attempt.has_delivered(:mouse_hole)
    expect screen.game.rival?.run == routes.gold_run(:day)
  }
}

test "B after the last key takes it back, and it can be delivered again" {
  verdict = "Every key in 35.03 s: silver. Gold takes 35 s. R tries again."
  var screen = Screen(routes.new_game(routes.gold_run(:day)))
  screen.follow(routes.delayed(routes.for_gold(:day), 104))
  expect screen.bottom_line() == verdict

  screen.play("b", 0)
  expect screen.is_paused_at(961)
  expect Room.all.filter(room => not screen.game.attempt.has_delivered(room)) == [:perch]
  screen.play("p", 0)
  screen.follow([(1014, :down), (1037, :right)])
  expect screen.bottom_line() == verdict
}

test "the clock waits after B, and a move ends that pause" {
  var screen = Screen(size: (20, 6))
  screen.play("d", 100)
  screen.play("b", 20)
  expect screen.game.attempt.now == 10
  screen.play("a", 5)
  expect screen.game.attempt.now == 15
  expect screen.game.attempt.moves.map(move => (move.tick, move.command))
    == [(0, :right), (10, :left)]
}

test "if B goes back into a knockout, the line says so again, with the key of that fall" {
  var screen = Screen()
  screen.follow(routes.fall_to_the_vault, until: 400)
  screen.play("b", 0)
  screen.play("p", 0)
  screen.follow([], until: 310)
  expect screen.bottom_line() == "Knocked out! Room 5 has its key at 9.63 s."
}
