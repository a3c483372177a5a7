import ./porter { Command }
import ./routes { Script }

// Each command, and how long to wait before it.
type Steps = List<(Command, Wait)> where it.size <= 12
type Wait = Int where 0 <= it < 30

// Follows `opening` until the tick `from`, and then `steps`. It calls `check` at each tick from
// then until five seconds after the last step.
fn watch(best: run.Run?, opening: Script, from: Int, steps: Steps, check: fn(App)) {
  var game = App(best), script = copy opening, last = from
  for (command, wait) in steps {
    last += wait
    script.push((last, command))
  }

  for tick in from..=last + 150 {
    routes.follow(edit game, script, until: tick)
    if game.phase is :running { check(game) }
  }
}

const whole_round = routes.every_key()

const fall_from_the_balcony: Script =
  routes.fall_to_the_vault + [(261, :jump), (291, :right), (304, :down)]

test "a knockout names the key of that fall and the lead over the ghost, and not the key before" {
  var game = App(whole_round)
  routes.follow(edit game, fall_from_the_balcony, until: 300)
  expect message(game).starts_with("Room 4 has its key!")
  routes.follow(edit game, fall_from_the_balcony, until: 330)
  expect message(game) == "Knocked out! Room 5 has its key at 10.80 s, 29.60 s ahead of the ghost."
}

test "the line says that he's knocked out exactly while he is, with any key of that fall" (
  steps: Steps,
) {
  // He's about to fall onto the boards, to a door, or to a door just after another room's key.
  (opening, from) = each<(Script, Int)>(
    ([(0, :left)], 20),
    (routes.fall_to_the_vault, 260),
    (fall_from_the_balcony, 295),
  )
  var fell_at: Int? = none
  watch(each(none, some(whole_round)), opening, from, steps, game => {
    line = message(game)
    is_down = game.attempt.porter.activity is :knocked_out(_)
    fell_at = if is_down { fell_at else game.attempt.now } else { none }
    expect line.contains("Knocked out") == is_down and line.char_count() <= 80
    tick = fell_at else return
    for room in Room.all {
      is_named = line.contains("Room {room.number()} has its key at {seconds(tick)} s")
      expect is_named == (game.attempt.delivery_time(room) == tick)
    }
  })
}
