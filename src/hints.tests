import ./hotel
import ./routes { go, wait }
import ./run { Run }

test "each shift takes the rooms in its own order, and every hint fits in 80 columns" {
  expect Shift.all.map(shift => order(shift).map(room => room.number()))
    == [[1, 2, 3, 4, 5], [3, 1, 2, 4, 5], [5, 4, 3, 2, 1], [4, 2, 3, 1, 5]]
  expect "Room 1: {hint(each(Shift.all), each(Room.all))}".char_count() <= 80
}

// He stops for `hesitation` ticks after each ladder.
test "following the hints finishes each shift with five seconds to spare" {
  (shift, hesitation) = (each(Shift.all), each(0, 5, 15))
  attempt = match shift {
    :day => routes.every_key(hesitation)
    :night => follow_by_night(hesitation)
    :countdown => follow_counting_down(hesitation)
    :fussy_guests => follow_for_fussy_guests(hesitation)
  }

  expect attempt.deliveries.map(delivery => delivery.room) == order(shift)
  expect attempt.now <= 55 * run.ticks_per_second
}

fn follow_by_night(hesitation: Int) -> Run {
  var attempt = Run(:night)
  routes.ride_the_vent(edit attempt)
  go(edit attempt, :right, at => at.x > 21_000)

  go(edit attempt, :left, at => at.x < -600)
  routes.through_cellar(edit attempt, 12_000, hesitation)
  routes.back_to_lobby(edit attempt)
  go(edit attempt, :left, at => at.x < -3200)
  attempt.obey(:down)
  while not attempt.is_over() and not attempt.has_delivered(:top_shelf) {
    attempt.obey(:jump)
    wait(edit attempt, 15)
  }

  // The drop from the top shelf knocks him out.
  go(edit attempt, :left, at => at.y == 0)
  get_up(edit attempt)
  go(edit attempt, :right, at => at.x > -2000)
  routes.through_cellar(edit attempt, 19_000, hesitation)
  routes.back_to_lobby(edit attempt)
  routes.leap_the_gap(edit attempt)
  routes.drop_down_the_gap(edit attempt)
  attempt
}

fn follow_counting_down(hesitation: Int) -> Run {
  var attempt = Run(:countdown)
  routes.through_cellar(edit attempt, 12_000, hesitation)
  routes.back_to_lobby(edit attempt)
  go(edit attempt, :left, at => at.y == hotel.vault_floor)

  out_of_the_vault(edit attempt, hesitation)
  routes.leap_the_gap(edit attempt)

  go(edit attempt, :right, at => at.x > -13_900)
  go(edit attempt, :jump, at => at.x > -600)
  shrink_by_the_middle_ladder(edit attempt, hesitation)
  round_by_the_duct(edit attempt, hesitation)
  routes.ride_the_vent(edit attempt)

  round_by_the_duct(edit attempt, hesitation)
  go(edit attempt, :right, _ => false)
  attempt
}

fn follow_for_fussy_guests(hesitation: Int) -> Run {
  var attempt = Run(:fussy_guests)
  routes.leap_the_gap(edit attempt)
  routes.drop_down_the_gap(edit attempt)

  out_of_the_vault(edit attempt, hesitation)
  round_by_the_duct(edit attempt, hesitation)

  go(edit attempt, :right, at => at.y == 0)
  get_up(edit attempt)
  shrink_by_the_middle_ladder(edit attempt, hesitation)
  routes.ride_the_vent(edit attempt)
  go(edit attempt, :right, at => at.x > 21_000)

  go(edit attempt, :left, _ => false)
  attempt
}

fn get_up(edit attempt: Run) {
  while not attempt.is_over() and attempt.porter.activity is :knocked_out(_) {
    wait(edit attempt, 1)
  }
}

fn out_of_the_vault(edit attempt: Run, hesitation: Int) {
  go(edit attempt, :right, at => at.x > -10_500)
  go(edit attempt, :jump, at => at.x > -8000 and at.y == hotel.barrels.top)
  go(edit attempt, :jump, at => at.x > -2400)
  go(edit attempt, :up, at => at.y == 0)
  wait(edit attempt, hesitation)
}

// He jumps the trolley, unless he's past it or small enough to go under.
fn along_the_corridor(edit attempt: Run, x: Int) {
  if attempt.porter.body.height > 600 {
    go(edit attempt, :right, at => at.x > 2500)
    attempt.obey(:jump)
  }

  go(edit attempt, :right, at => at.x > x - 500)
}

fn shrink_by_the_middle_ladder(edit attempt: Run, hesitation: Int) {
  along_the_corridor(edit attempt, 12_000)
  go(edit attempt, :down, at => at.y == hotel.cellar_floor)
  wait(edit attempt, hesitation)
  go(edit attempt, :left, at => at.outline().left < hotel.crates[0].right + 400)
  go(edit attempt, :jump, at => at.x < -600)
  go(edit attempt, :up, at => at.y == 0)
  wait(edit attempt, hesitation)
}

// This ends at room 2's door. At over 60 cm, the drop to its shelf knocks him out on the way.
fn round_by_the_duct(edit attempt: Run, hesitation: Int) {
  along_the_corridor(edit attempt, 19_000)
  go(edit attempt, :up, at => at.y == hotel.duct_floor)
  wait(edit attempt, hesitation)
  go(edit attempt, :left, at => at.y == 3250)
  get_up(edit attempt)
  go(edit attempt, :left, at => at.x < -3200)
}
