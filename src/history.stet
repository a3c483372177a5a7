// Says, for proofs, which run a list of moves leads to. Going back relies on there being just one.
import ./porter { Command }
import ./run { Move, Run }
import ./shifts { Shift }

// These are optional so that a recursive spec can call them.
fn started(shift: Shift) -> Run? { Run(shift) }

fn obeyed(before: Run, command: Command) -> Run? {
  if before.is_over() { return none }
  var after = copy before
  after.obey(command)
  after
}

fn ticked(before: Run) -> Run? {
  if before.is_over() { return none }
  var after = copy before
  _ = after.tick()
  after
}

// The run at the tick `now`, if exactly these moves were made. It's none if no run could make them.
pub spec fn outcome(shift: Shift, moves: [Move], now: Int) -> Run? {
  decreases moves.size + max(now, 0)
  claim if result is some(attempt) {
    attempt.shift == shift and attempt.moves == moves and attempt.now == now
  }

  claim if result is not none {
    every i, move in moves {
      move.tick <= now and every earlier in moves[..i] { earlier.tick <= move.tick }
    }
  }

  if moves.last() is some(last) and last.tick == now {
    return obeyed(try outcome(shift, moves[..moves.size - 1], now), last.command)
  }

  if now > 0 { return ticked(try outcome(shift, moves, now - 1)) }
  if now == 0 and moves.size == 0 { started(shift) } else { none }
}

pub spec fn follows_from_its_moves(attempt: Run) -> Bool {
  outcome(attempt.shift, attempt.moves, attempt.now) == attempt
}

// Whether there was a time at `tick` when just the first `made` of the moves had been made.
pub spec fn is_on_the_way(moves: [Move], made: Int, tick: Int) -> Bool {
  0 <= made <= moves.size
    and tick >= 0
    and (made == 0 or moves[made - 1].tick <= tick)
    and (made == moves.size or moves[made].tick >= tick)
}

pub proof fn was_under_way(shift: Shift, moves: [Move], now: Int, made: Int, tick: Int) {
  require outcome(shift, moves, now) is not none
  require is_on_the_way(moves, made, tick), tick <= now
  decreases moves.size + max(now, 0)

  claim outcome(shift, moves[..made], tick) is some(earlier)
    and if tick < now or made < moves.size { not earlier.is_over() }

  if made == moves.size and tick == now { return }
  if moves.last() is some(last) and last.tick == now {
    was_under_way(shift, moves[..moves.size - 1], now, made, tick)
  } else {
    was_under_way(shift, moves, now - 1, made, tick)
  }
}

pub proof fn earlier_moves_come_first(moves: [Move], made: Int, tick: Int) {
  require 0 <= made <= moves.size
  require every i, move in moves { (move.tick < tick) == (i < made) }

  claim moves.filter(move => move.tick < tick) == moves[..made]
}
