// What one tick may do to the porter. `Porter.tick` and `Run.tick` both claim these rules.
part of porter

// A floor breaks only under too much weight. It always does, unless he's passing it on the way up.
// He changes a floor in no other way.
pub spec fn floors_break_by_weight(
  before: Porter,
  after: Porter,
  was: Floors,
  now: Floors,
) -> Bool {
  every i in 0..floors.count {
    is_too_heavy = is_overloaded(floors.layout[i], after.body)
    is_on_it = after.is_standing or after.body.y <= before.body.y
    if now.conditions[i] == was.conditions[i] {
      not (was.conditions[i] is :whole and is_too_heavy and is_on_it)
    } else {
      was.conditions[i] is :whole and is_too_heavy and now.conditions[i] is :broken(0)
    }
  }
}

// He never drops through a whole floor, except through a trapdoor on a ladder that he has taken.
pub spec fn whole_floors_hold(before: Porter, after: Porter, ground: Floors) -> Bool {
  every i, floor in floors.layout {
    has_passed = after.body.y < floor.y <= before.body.y and floors.is_in_line(floor, after.body)
    if has_passed and ground.conditions[i] is :whole {
      floor.material is :trapdoor and before.activity is :approaching(_) | :climbing(_)
    }
  }
}

// How far across he means to go in this tick, by his own efforts.
spec fn intended_stride(porter: Porter) -> Int {
  is_crawling = porter.is_standing and porter.body.posture is :squeezing
  pace = running_speed(porter.body.height) * (if is_crawling { 3 } else { 5 }) / 5
  match porter.activity {
    :free => if not porter.is_running { 0 } else if porter.facing is :left { -pace } else { pace }
    :approaching(climb) => max(-pace, min(climb.ladder.x - porter.body.x, pace))
    :climbing(_) | :knocked_out(_) => 0
  }
}

// He goes `dx` across, or as much of it as he fits along.
spec fn goes_across(before: Body, after: Body, dx: Int) -> Bool {
  min(0, dx) <= after.x - before.x <= max(0, dx)
    and (every x in min(before.x, after.x)..=max(before.x, after.x) { would_fit_at(before, x) })
    and (after.x == before.x + dx or not would_fit_at(before, after.x + dx.sign()))
}

// He then goes up by no more than `dy`, and fits all the way.
spec fn goes_up_at_most(before: Body, after: Body, dy: Int) -> Bool {
  min(0, dy) <= after.y - before.y <= max(0, dy)
    and every y in min(before.y, after.y)..=max(before.y, after.y) {
      can_fit(after.x, y, after.height)
    }
}

pub spec fn is_held_up(at: Body, ground: Floors) -> Bool {
  not can_fit(at.x, at.y - 1, at.height) or any i in 0..floors.count {
    floors.would_meet(ground, i, at) and floors.layout[i].y == at.y
  }
}

// He moves up at `speed` and keeps it, unless a wall or a whole floor stops him.
spec fn flies(before: Porter, after: Porter, ground: Floors, speed: Int) -> Bool {
  at = after.body
  is_stopped = if speed > 0 {
    not can_fit(at.x, at.y + 1, at.height)
  } else {
    is_held_up(at, ground)
  }

  goes_up_at_most(before.body, at, speed)
    and if after.upward_speed == speed {
      at.y == before.body.y + speed
    } else {
      after.upward_speed == 0 and is_stopped
    }
}

// He moves toward the end of the ladder, unless a wall stops him.
spec fn climbs(before: Body, after: Porter, climb: Climb) -> Bool {
  at = after.body
  dy = max(-climbing_speed, min(climb.goal() - before.y, climbing_speed))
  at.x == climb.ladder.x
    and after.upward_speed == 0
    and goes_up_at_most(before, at, dy)
    and (at.y == before.y + dy or not can_fit(at.x, at.y + dy.sign(), at.height))
}

// Only a key can make him run, turn, jump or take a ladder. Otherwise a push could pass for one of
// his own efforts.
pub spec fn wants_nothing_new(before: Porter, after: Porter) -> Bool {
  after.facing == before.facing
    and after.jump_request_ticks <= max(before.jump_request_ticks, 0)
    and (before.is_running or not after.is_running)
    and if after.activity is :approaching(climb) | :climbing(climb) {
      before.activity == :approaching(climb) or before.activity == :climbing(climb)
    }
}

// Nothing moves him but his own efforts, gravity and `wind`, and nothing stops him but a wall or a
// whole floor.
pub spec fn moves_in(wind: Wind, before: Porter, after: Porter, ground: Floors) -> Bool {
  if before.activity is :climbing(held) { return climbs(before.body, after, held) }

  height = after.body.height
  pull = wind.up - terminal_speed(height) - before.upward_speed
  falling_speed = before.upward_speed + max(-gravity, min(pull, gravity))
  goes_across(before.body, after.body, intended_stride(before) + wind.across)
    and (flies(before, after, ground, falling_speed)
      or (before.jump_request_ticks > 0 and flies(before, after, ground, jumping_speed(height)))
      or (before.activity is :approaching(climb) and climbs(before.body, after, climb)))
}

// A large porter moves just as he would in still air. So if he's left alone, he's never carried
// sideways or lifted.
pub spec fn drafts_spare_the_large(before: Porter, after: Porter, ground: Floors) -> Bool {
  is_idle = before.activity is :free
    and not before.is_running
    and before.jump_request_ticks == 0
    and before.upward_speed <= 0
  if before.body.height >= 900 {
    moves_in(Wind {}, before, after, ground)
      and if is_idle {
        after.body.x == before.body.x and after.body.y <= before.body.y
      }
  }
}

// No fall knocks out a tiny porter, or even stops him running.
pub spec fn falls_spare_the_tiny(before: Porter, after: Porter) -> Bool {
  if after.body.height <= 600 and before.activity is not :knocked_out(_) {
    after.activity is not :knocked_out(_) and after.is_running == before.is_running
  }
}

// Whether he spent the tick on a ladder.
spec fn has_climbed(before: Porter, after: Porter) -> Bool {
  before.activity is :climbing(_)
    or (before.activity is :approaching(climb)
      and after.body.x == climb.ladder.x
      and climb.ladder.bottom <= before.body.y <= climb.ladder.top)
}

// A fall is measured from the highest that he has been since a floor or a ladder last held him. It
// ends when he comes down on something, and he stands there unless a floor gives way. If he stands
// after falling over 3 m, and is over 60 cm, he's out for three seconds. Nothing else knocks him
// out.
pub spec fn long_falls_knock_out(before: Porter, after: Porter, was: Floors, now: Floors) -> Bool {
  at = after.body
  peak = max(before.fall_start, at.y)
  has_landed = not has_climbed(before, after) and after.upward_speed <= 0 and is_held_up(at, was)
  after.fall_start == (if has_landed or has_climbed(before, after) { at.y } else { peak })
    and after.is_standing == (has_landed and now.conditions == was.conditions)
    and if after.is_standing and at.height > 600 and peak - at.y > 3000 {
      after.activity is :knocked_out(90)
    } else if before.activity is :knocked_out(ticks) and ticks > 1 {
      after.activity is :knocked_out(later) and later == ticks - 1
    } else {
      after.activity is not :knocked_out(_)
    }
}

// Pressing a key doesn't by itself shorten a fall, or change how long he's down.
pub spec fn keys_dont_soften_a_fall(before: Porter, after: Porter) -> Bool {
  after.fall_start == before.fall_start
    and if before.activity is :knocked_out(_) or after.activity is :knocked_out(_) {
      after.activity == before.activity
    }
}
