// What one tick may do to the porter. `Porter.tick` and `Run.tick` both claim these rules. They're
// about what a player would see, and not about the flags that the code keeps.
part of porter

// A floor breaks only under too much weight. It always does, unless he's passing it on the way up.
pub spec fn floors_break_by_weight(
  before: Porter,
  after: Porter,
  was: Floors,
  now: Floors,
) -> Bool {
  every i in 0..floors.count {
    is_too_heavy = is_overloaded(floors.layout[i], after.body)
    is_on_it = after.is_standing or after.body.y <= before.body.y
    if now.conditions[i] is :whole {
      not (is_too_heavy and is_on_it)
    } else {
      is_too_heavy or was.conditions[i] is not :whole
    }
  }
}

// He never drops through a whole floor, except through a trapdoor on a ladder that he has taken.
pub spec fn whole_floors_hold(before: Porter, after: Porter, ground: Floors) -> Bool {
  every i, floor in floors.layout {
    has_passed = after.body.y < floor.y <= before.body.y and floors.is_in_line(floor, after.body)
    if has_passed and ground.conditions[i] is :whole {
      floor.material is :trapdoor and before.activity is :approaching(_) | :climbing(_)
    }
  }
}
