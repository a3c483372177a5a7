// The medal that a run earns.
import ./ranking
import ./rooms { Room }
import ./run { Run }
import ./shifts { Shift }

pub table Medal | rank: Int {
  bronze        | 1
  silver        | 2
  gold          | 3
}

// A run earns the medal if it's finished in this many seconds, or less.
pub data Times { silver: Int, gold: Int }

pub table times(shift: Shift) -> Times {
  :day                        => Times { silver: 42, gold: 35 }
  :night                      => Times { silver: 53, gold: 46 }
  :countdown or :fussy_guests => Times { silver: 56, gold: 51 }
}

pub fn earned_by(attempt: Run) -> Medal? {
  claim (result is not none) == (attempt.deliveries.size >= 5)
  claim if result is some(medal) {
    finish = attempt.deliveries[attempt.deliveries.size - 1].tick
    (medal is :gold) == (finish <= 30 * [35, 46, 51, 51][Int(attempt.shift)])
      and (medal is :bronze) == (finish > 30 * [42, 53, 56, 56][Int(attempt.shift)])
  }

  if attempt.deliveries.size < Room.all.size { return none }
  finish = attempt.deliveries[attempt.deliveries.size - 1].tick
  limits = times(attempt.shift)
  if finish <= limits.gold * run.ticks_per_second { return :gold }
  if finish <= limits.silver * run.ticks_per_second { :silver } else { :bronze }
}

// A shift's medal is its best run's, so a new record mustn't have a lesser one.
pub proof fn a_record_keeps_the_medal(before: Run, after: Run) {
  require after.shift == before.shift, ranking.beats(after.deliveries, before.deliveries)

  claim if earned_by(before) is some(had) { earned_by(after) is some(has) and has.rank >= had.rank }
}
