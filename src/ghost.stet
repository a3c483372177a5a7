// A ghost plays an earlier run's moves again, in a hotel of its own.
import ./run { Delivery, Move, Run }

pub type Ghost { pub readonly run: Run, script: List<Move>, next: Size = 0 }

pub fn Ghost.new(script: [Move]) -> Ghost { Ghost { run: Run(), script } }

pub fn Ghost.tick(edit self) {
  while @script.get(@next) is some(move) and move.tick <= @run.now {
    @run.obey(move.command)
    @next += 1
  }

  _ = @run.tick()
}

// Returns the finished run that these moves lead to.
pub fn replay(moves: [Move]) -> Run {
  var ghost = Ghost(moves)
  while not ghost.run.is_over() { ghost.tick() }
  ghost.run
}

// More keys win, and then the earlier last delivery.
pub fn beats(ours: [Delivery], theirs: [Delivery]) -> Bool {
  claim if ours.size != theirs.size { result == (ours.size > theirs.size) }
  claim if ours.size == theirs.size {
    result == (ours.size > 0 and ours[ours.size - 1].tick < theirs[ours.size - 1].tick)
  }

  our_last = ours.last() else return false
  their_last = theirs.last() else return true
  (ours.size, -our_last.tick) > (theirs.size, -their_last.tick)
}

// So no series of new records can end at a run that's no better than an old one.
pub proof fn records_only_improve(first: [Delivery], second: [Delivery], third: [Delivery]) {
  require beats(second, first), beats(third, second)

  claim beats(third, first) and not beats(first, third)
}

pub fn is_record(attempt: Run, best: Run?) -> Bool {
  if best is some(holder) {
    beats(attempt.deliveries, holder.deliveries)
  } else {
    beats(attempt.deliveries, [])
  }
}
