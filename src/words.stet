// What the game says to the player.
import ./app { App }
import ./body { Body }
import ./hints
import ./medals
import ./porter { Mishap }
import ./ranking
import ./rooms { Room }
import ./run
import ./shifts { Refusal, Shift }

const stuck_message = "You're too small to get out of the vault. B goes back. R starts again."

pub fn seconds(ticks: Int) -> Text { (F64(ticks) / F64(run.ticks_per_second)).to_fixed(2) }

pub fn height(mm: Int) -> Text {
  if mm < 1000 { "{mm / 10} cm" } else { "{mm / 1000}.{(mm / 10 % 100).zero_pad(2)} m" }
}

pub fn weight(milligrams: Int) -> Text {
  grams = milligrams / 1000
  if grams == 0 { return "{milligrams} mg" }
  if grams < 1000 { "{grams} g" } else { "{grams / 1000}.{grams / 100 % 10} kg" }
}

spec fn has_nothing_to_report(game: App) -> Bool {
  game.phase is :running
    and game.recent_event() is none
    and game.attempt.porter.activity is not :knocked_out(_)
    and not is_at_a_dead_end(game.attempt)
}

// He can't get out of the vault, and room 5 has its key or would refuse him.
spec fn is_at_a_dead_end(attempt: run.Run) -> Bool {
  attempt.porter.is_stuck()
    and (attempt.has_delivered(:vault)
      or not run.is_allowed(attempt, :vault, attempt.porter.body.height))
}

spec fn is_first_waiting(attempt: run.Run, room: Room) -> Bool {
  order = hints.order(attempt.shift)
  not attempt.has_delivered(room) and any i in 0..5 {
    order[i] == room and every j in 0..i { attempt.has_delivered(order[j]) }
  }
}

pub fn message(game: App) -> Text {
  // While the clock runs and he's knocked out, the line says so before anything else.
  claim if game.phase is :running and game.attempt.porter.activity is :knocked_out(_) {
    result.starts_with("Knocked out!")
  }

  claim if result == stuck_message { is_at_a_dead_end(game.attempt) }

  // With nothing else to report, it has the hint for the first room that's still waiting, in
  // the shift's own order.
  claim every room: Room {
    if has_nothing_to_report(game) and is_first_waiting(game.attempt, room) {
      result == "Room {room.number()}: {hints.hint(game.attempt.shift, room)}"
    }
  }

  // A record that a save has found to be beaten isn't called a new best.
  claim if game.has_set_record() and game.saving.status is not :failed(_) {
    is_beaten = game.saving.in_file.get(game.attempt.shift) is some(kept)
      and ranking.beats(kept.deliveries, game.attempt.deliveries)
    result.ends_with(
      if is_beaten { "Another game saved a better run" } else { "A new best! R races its ghost." }
    )
  }

  match (game.phase, game.saving.status) {
    (:running, _) => advice(game)
    (_, :failed(problem)) => "Your best run isn't saved: {problem}"
    (:ready, :unwritable) => "Records can't be saved to the ghost file. Move to start."
    (:ready, :working) => "The corridor shrinks you. The cellar and the duct don't. Move to start."
    (:paused, _) => "Paused. Move to go on."
    (:over, _) => "{verdict(game)} {last_words(game)}"
  }
}

fn last_words(game: App) -> Str {
  if not game.has_set_record() { return "R tries again." }

  // After the longest verdict, there's no room for a period.
  if game.saving.has_found_better(game.attempt) { return "Another game saved a better run" }
  "A new best! R races its ghost."
}

// With what follows it on the line, this only just fits in 80 columns.
fn verdict(game: App) -> Text {
  (keys, all) = (game.attempt.deliveries.size, Room.all.size)
  medal = medals.earned_by(game.attempt)
    else return "Time's up, with {keys} of {all} keys. Bronze takes all {all}."

  earned = "Every key in {seconds(game.attempt.now)} s: {medal.name}."
  times = medals.times(game.attempt.shift)
  match medal {
    :bronze => "{earned} Silver takes {times.silver} s."
    :silver => "{earned} Gold takes {times.gold} s."
    :gold => earned
  }
}

pub fn room_report(game: App, room: Room) -> Text {
  tick = game.attempt.delivery_time(room) else return hints.hint(game.attempt.shift, room)
  "Delivered at {timing(game, room, tick)}"
}

// When a room got its key, and how that compares with the ghost.
fn timing(game: App, room: Room, tick: Int) -> Text {
  time = "{seconds(tick)} s"
  ghost_tick = game.to_beat.get(game.attempt.shift)?.delivery_time(room) else return time
  if tick == ghost_tick { return "{time}, level with the ghost" }
  side = if tick < ghost_tick { "ahead of" } else { "behind" }
  "{time}, {seconds((tick - ghost_tick).abs())} s {side} the ghost"
}

fn score(best: run.Run?) -> Text? {
  deliveries = (try best).deliveries
  "{deliveries.size.with_noun("key", "keys")} in {seconds((try deliveries.last()).tick)}"
}

// Between runs, the best one is with the list of shifts instead.
pub fn heading(game: App) -> Text {
  if not game.is_between_runs() and score(game.best(game.attempt.shift)) is some(best) {
    return "best: {best}"
  }

  "THE SHRINKING CORRIDOR"
}

pub table rule(shift: Shift) -> Str {
  :day          => "Any order, any size. You start at 1.8 m."
  :night        => "Any order, any size. You start at 55 cm."
  :countdown    => "The keys go in the order 5, 4, 3, 2, 1."
  :fussy_guests => "Be 15 cm or less at room 1, 80 cm or more at room 2, 60 cm or less at room 5."
}

// A shift's name and its medal, or short of one, how many keys its best run delivered.
pub fn standing(game: App, shift: Shift) -> Text {
  best = game.best(shift) else return "{shift.title}: -"
  medal =
    game.medal(shift) else return "{shift.title}: {best.deliveries.size.with_noun("key", "keys")}"
  "{shift.title}: {medal.name}"
}

pub fn best_run(game: App) -> Text {
  shift = game.attempt.shift
  best = score(game.best(shift)) else return "No best run yet."
  "Best: {best} s, {game.medal(shift)?.name else "no medal"}."
}

pub fn medal_times(shift: Shift) -> Text {
  times = medals.times(shift)
  "Gold {times.gold} s, silver {times.silver} s, bronze for all keys."
}

fn advice(game: App) -> Text {
  if game.attempt.porter.ticks_down() is some(ticks) {
    return knockout(game, fell_at: game.attempt.now - ticks)
  }

  // He can't leave the vault, and has no key to deliver there.
  is_stranded = game.attempt.porter.is_stuck()
    and (game.attempt.has_delivered(:vault) or game.attempt.refusal(:vault) is not none)
  match game.recent_event() {
    some(:delivered(room)) => "Room {room.number()} has its key! {room_report(game, room)}."
    _ if is_stranded => stuck_message
    some(:refused(room, reason)) => excuse(room, reason)
    some(:mishap(mishap)) => explain(mishap, game.attempt.porter.body)
    none => {
      shift = game.attempt.shift
      order = hints.order(shift)
      next = order.first_where(room => not game.attempt.has_delivered(room))
        else panic("a run ends at its last key")
      "Room {next.number()}: {hints.hint(shift, next)}"
    }
  }
}

fn knockout(game: App, fell_at: Int) -> Text {
  key = game.attempt.deliveries.first_where(delivery => delivery.tick == fell_at)
    else return explain(:fell_hard, game.attempt.porter.body)
  "Knocked out! Room {key.room.number()} has its key at {timing(game, key.room, key.tick)}."
}

fn excuse(room: Room, reason: Refusal) -> Text {
  match reason {
    :out_of_turn(next) => "Not yet! Room {next.number()} is next."
    :too_tall(most) => "Too tall! Room {room.number()}'s guest wants {height(most)} or less."
    :too_short(least) => "Too short! Room {room.number()}'s guest wants {height(least)} or more."
  }
}

fn explain(mishap: Mishap, now: Body) -> Text {
  match mishap {
    :blocked if now.height == body.min_height => "Any smaller and you'd vanish. Turn back."
    :blocked => "No room that way. Jump it, turn back, or come again at another size."
    :too_large_to_climb => "You're too large for this hatch."
    :broke(:shelf) => "Crack! A shelf holds only 20 kg. It'll be mended in a moment."
    :broke(_) => "Crash! The floor gives way."
    :fell_hard => "Knocked out! Only a porter of 60 cm or less can fall that far."
  }
}

expect height(450) == "45 cm" and height(3050) == "3.05 m" and seconds(1327) == "44.23"
expect weight(271) == "271 mg" and weight(17_344) == "17 g" and weight(1_125_000) == "1.1 kg"
