// Which of two runs is the better.
import ./run { Delivery, Run }

// More keys win, and then the earlier last delivery.
pub fn beats(ours: [Delivery], theirs: [Delivery]) -> Bool {
  claim if ours.size != theirs.size { result == (ours.size > theirs.size) }
  claim if ours.size == theirs.size {
    result == (ours.size > 0 and ours[ours.size - 1].tick < theirs[ours.size - 1].tick)
  }

  our_last = ours.last() else return false
  their_last = theirs.last() else return true
  (ours.size, -our_last.tick) > (theirs.size, -their_last.tick)
}

// So no series of new records can end at a run that's no better than an old one.
pub proof fn records_only_improve(first: [Delivery], second: [Delivery], third: [Delivery]) {
  require beats(second, first), beats(third, second)

  claim beats(third, first) and not beats(first, third)
}

pub fn is_record(attempt: Run, best: Run?) -> Bool {
  claim if best is none { result == (attempt.deliveries.size > 0) }
  claim if best is some(holder) { result == beats(attempt.deliveries, holder.deliveries) }

  if best is some(holder) {
    beats(attempt.deliveries, holder.deliveries)
  } else {
    beats(attempt.deliveries, [])
  }
}
