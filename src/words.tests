import ./hotel
import ./porter { Command }
import ./routes { Script }
import ./shifts { Shift }

// Each command, and how long to wait before it.
type Steps = List<(Command, Wait)> where it.size <= 12
type Wait = Int where 0 <= it < 30

// Follows `opening` until the tick `from`, and then `steps`. It calls `check` at each tick from
// then until five seconds after the last step.
fn watch(start: App, opening: Script, from: Int, steps: Steps, check: fn(App)) {
  var game = copy start, script = copy opening, last = from
  for (command, wait) in steps {
    last += wait
    script.push((last, command))
  }

  for tick in from..=last + 150 {
    routes.follow(edit game, script, until: tick)
    if game.phase is :running { check(game) }
  }
}

const whole_round = routes.every_key()

const fall_from_the_balcony: Script =
  routes.fall_to_the_vault + [(261, :jump), (291, :right), (304, :down)]

test "a knockout names the key of that fall and the lead over the ghost, and not the key before" {
  var game = routes.new_game(whole_round)
  routes.follow(edit game, fall_from_the_balcony, until: 300)
  expect message(game).starts_with("Room 4 has its key!")
  routes.follow(edit game, fall_from_the_balcony, until: 330)
  expect message(game) == "Knocked out! Room 5 has its key at 10.80 s, 29.60 s ahead of the ghost."
}

test "the line says that he's knocked out exactly while he is, with any key of that fall" (
  steps: Steps,
) {
  // He's about to fall onto the boards, to a door, or to a door just after another room's key.
  (opening, from) = each<(Script, Int)>(
    ([(0, :left)], 20),
    (routes.fall_to_the_vault, 260),
    (fall_from_the_balcony, 295),
  )
  var fell_at: Int? = none
  watch(routes.new_game(each(none, some(whole_round))), opening, from, steps, game => {
    line = message(game)
    is_down = game.attempt.porter.activity is :knocked_out(_)
    fell_at = if is_down { fell_at else game.attempt.now } else { none }
    expect line.contains("Knocked out") == is_down and line.char_count() <= 80
    tick = fell_at else return
    for room in Room.all {
      is_named = line.contains("Room {room.number()} has its key at {seconds(tick)} s")
      expect is_named == (game.attempt.delivery_time(room) == tick)
    }
  })
}

// The giant breaks the boards but leaves room 5 waiting, and comes back by the cellar at 1.8 m.
const small_with_the_key: Script = routes.fall_to_the_vault.filter(((tick, _)) => tick < 246)
  + [(246, :right), (255, :jump), (293, :down), (312, :left), (357, :jump)]

test "the line says that he's stuck exactly when he is and room 5 is no use, but for news" (
  steps: Steps,
) {
  // He's about to drop into the vault: small, small with room 5 still waiting, or a giant.
  (shift, opening, from) = each<(Shift, Script, Int)>(
    (:day, routes.stuck_in_the_vault, 470),
    (:day, small_with_the_key, 400),
    (:day, routes.crash_into_the_vault, 215),
    (:countdown, small_with_the_key, 400),
    (:fussy_guests, routes.too_tall_for_room_5, 320),
    (:fussy_guests, [(0, :left), (13, :jump), (42, :right), (55, :down)], 56),
  )
  watch(routes.new_game(shift: shift), opening, from, steps, game => {
    (line, attempt) = (message(game), game.attempt)
    is_news = line.contains("Knocked out") or line.contains("has its key")
    is_stuck = not routes.can_leave_the_vault(attempt.porter, attempt.ground)
    is_no_use =
      attempt.has_delivered(:vault) or (shift is :fussy_guests and attempt.porter.body.height > 600)
    expect line.contains("too small to get out") == (is_stuck and is_no_use and not is_news)
  })
}

test "a giant who jumps off the barrels and knocks himself out can still leave the vault" {
  steps: Steps = [(:left, 5), (:left, 10), (:right, 2), (:jump, 5), (:left, 23), (:jump, 5)]
  var was_down = false
  watch(routes.new_game(), routes.crash_into_the_vault, 215, steps, game => {
    was_down = was_down or message(game).starts_with("Knocked out")
    expect routes.can_leave_the_vault(game.attempt.porter, game.attempt.ground)
    expect not message(game).contains("too small")
  })

  expect was_down
}

test "he isn't said to be stuck while a late jump from the cellar's edge could still save him" {
  var game = routes.new_game()
  routes.follow(edit game, routes.stuck_in_the_vault, until: 470)
  while game.attempt.porter.body.y == hotel.cellar_floor {
    routes.follow(edit game, [], until: game.attempt.now + 1)
  }

  dropped_at = game.attempt.now
  for tick in dropped_at..dropped_at + 30 {
    expect not message(game).contains("too small")
    routes.follow(edit game, [(dropped_at, :right), (dropped_at + 2, :jump)], until: tick + 1)
  }

  expect game.attempt.porter.is_standing and game.attempt.porter.body.y == hotel.cellar_floor
}

test "a small porter in the vault is told of his key before he's told that he's stuck" {
  var game = routes.new_game(), lines = List<Text>()
  for tick in 415..600 {
    routes.follow(edit game, small_with_the_key, until: tick)
    lines.push_unique(message(game).first_bytes(16))
  }

  expect lines == ["Room 1: Run to t", "Room 5 has its k", "You're too small"]
}

test "over a whole round, each room's hint is shown while it's next, and no other" {
  script: Script = whole_round.moves.map(move => (move.tick, move.command))
  var game = routes.new_game(), hinted = List<(Int, Int)>()
  for tick in 1..whole_round.now {
    routes.follow(edit game, script, until: tick)
    room =
      Room.all.first_where(each => message(game).contains(hints.hint(:day, each))) else continue
    hinted.push_unique((game.attempt.deliveries.size, room.number()))
  }

  // Room 5 gets its key before the news of room 4's has gone.
  expect hinted == [(0, 1), (1, 2), (2, 3), (3, 4)]
}

// Each line that's shown from the tick `from` up to `until`, with the tick at which it appeared.
fn lines_of(shift: Shift, script: Script, from: Int, until: Int) -> List<(Int, Text)> {
  var game = routes.new_game(shift: shift), lines = List<(Int, Text)>()
  for tick in from..until {
    routes.follow(edit game, script, until: tick)
    line = message(game)
    if game.phase is :running and lines.last()?.1 != line { lines.push((tick, line)) }
  }

  lines
}

test "a door that's out of turn says which room is next, until two seconds after he leaves it" {
  // He's past the door after tick 165, and then up against the wall. `App.announce` lets that take
  // the last three ticks.
  lines = lines_of(:countdown, routes.for_one_key, 161, 300)
  expect lines.size == 2 and lines[0] == (161, "Not yet! Room 5 is next.")
  expect lines[1].0 == 165 + 60 - 3 and lines[1].1.starts_with("No room that way")
}

test "a fussy guest says what height he wants, for as long as the porter stands at his door" {
  giant = routes.for_gold(:fussy_guests).filter(((tick, _)) => tick < 84)
  expect lines_of(:fussy_guests, giant, 84, 400)
    == [(84, "Too tall! Room 5's guest wants 60 cm or less.")]
  expect lines_of(:fussy_guests, routes.for_gold(:fussy_guests), 85, 86)
    == [(85, "Too tall! Room 5's guest wants 60 cm or less.")]
}

test "rooms 1 and 2 say what they want too" {
  (room, tall) = each((Room.mouse_hole, 151), (:top_shelf, 799))
  reason =
    Shift.fussy_guests.refusal(room, tall, _ => false) else panic("the guest should refuse him")
  expect excuse(room, reason)
    == if room is :mouse_hole {
      "Too tall! Room 1's guest wants 15 cm or less."
    } else {
      "Too short! Room 2's guest wants 80 cm or more."
    }
}

test "a porter who's too tall for room 5 and too small to get out is told so, and keeps his key" {
  lines = lines_of(:fussy_guests, routes.too_tall_for_room_5, 361, run.time_limit)
  expect lines == [
    (361, "Knocked out! Only a porter of 60 cm or less can fall that far."),
    (451, "You're too small to get out of the vault. B goes back. R starts again."),
  ]

  var game = routes.new_game(shift: :fussy_guests)
  routes.follow(edit game, routes.too_tall_for_room_5)
  expect game.attempt.porter.body.height == 1800 and game.medal(:fussy_guests) is none
  expect game.saving.unsaved.get(:fussy_guests)?.deliveries
    == [run.Delivery { room: :balcony, tick: 42 }]
}

test "a porter whom room 5 will take isn't told that he's stuck on his way to it" {
  lines = lines_of(:fussy_guests, routes.for_gold(:fussy_guests), 1, 1490)
  expect not lines.any(((_, line)) => line.contains("too small to get out"))
}

test "on each shift, the line has that shift's hints in their order" {
  // A hint is missing where the next key comes before the news of the last has gone.
  (shift, numbers) = each<(Shift, List<Int>)>(
    (:night, [3, 1, 2, 4]),
    (:countdown, [5, 4, 3, 2, 1]),
    (:fussy_guests, [4, 2, 3, 1, 5]),
  )
  var shown = List<Text>()
  for (_, line) in lines_of(shift, routes.for_gold(shift), 1, 1500) {
    if line.cut(':').0.size == "Room 1".size { shown.push_unique(line) }
  }

  expect shown == numbers.map(number => "Room {number}: {hints.hint(shift, Room.all[number - 1])}")
}

test "on Fussy guests, a giant is told to break the boards, both before room 4 and after it" {
  lines = lines_of(:fussy_guests, [(0, :left), (13, :jump), (42, :down)], 1, 200)
  expect lines.map(
    ((tick, line)) => (tick, line.lower_ascii().contains("break the boards as a giant"))
  ) == [(1, true), (42, false), (102, true)]
}

test "the verdict names the medal and what the next one takes, within 80 columns" {
  (shift, late_by, said) = each<(Shift, Int, Str)>(
    (:day, 0, "Every key in 31.57 s: gold."),
    (:day, 103, "Every key in 35.00 s: gold."),
    (:day, 104, "Every key in 35.03 s: silver. Gold takes 35 s."),
    (:day, 313, "Every key in 42.00 s: silver. Gold takes 35 s."),
    (:day, 314, "Every key in 42.03 s: bronze. Silver takes 42 s."),
    (:day, 854, "Time's up, with 4 of 5 keys. Bronze takes all 5."),
    (:night, 0, "Every key in 44.70 s: gold."),
    (:night, 80, "Every key in 47.37 s: silver. Gold takes 46 s."),
    (:night, 320, "Every key in 55.37 s: bronze. Silver takes 53 s."),
    (:countdown, 0, "Every key in 49.00 s: gold."),
    (:countdown, 80, "Every key in 51.67 s: silver. Gold takes 51 s."),
    (:countdown, 240, "Every key in 57.00 s: bronze. Silver takes 56 s."),
    (:fussy_guests, 0, "Every key in 49.67 s: gold."),
    (:fussy_guests, 80, "Every key in 52.33 s: silver. Gold takes 51 s."),
    (:fussy_guests, 240, "Every key in 57.67 s: bronze. Silver takes 56 s."),
  )
  script = routes.for_gold(shift)

  // It's this run's medal, even if the best run has a better one.
  (best, ending) =
    each((none, "A new best! R races its ghost."), (some(routes.gold_run(shift)), "R tries again."))
  var game = routes.new_game(best, shift)
  routes.follow(edit game, if late_by == 0 { script } else { routes.delayed(script, late_by) })
  expect message(game) == "{said} {ending}" and message(game).char_count() <= 80
}

test "a line that offers R in a run offers B first, and every line fits in 80 columns" (
  steps: Steps,
  from: run.Tick,
) {
  (shift, opening) = each<(Shift, Script)>(
    (:day, routes.stuck_in_the_vault),
    (:night, routes.for_gold(:night)),
    (:countdown, small_with_the_key),
    (:fussy_guests, routes.too_tall_for_room_5),
  )
  watch(routes.new_game(shift: shift), opening, from, steps, game => {
    line = message(game)
    keys = line.words().filter(word => word is "B" | "R")
    expect (keys.is_empty() or keys[0] == "B") and line.char_count() <= 80
  })
}
