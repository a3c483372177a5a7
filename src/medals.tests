import ./routes

test "each shift's gold route earns gold, and a run with no keys earns nothing" {
  shift = each(Shift.all)
  expect earned_by(routes.gold_run(shift)) == :gold and earned_by(routes.played(shift, [])) is none
}

test "on Day, a medal's time earns it, and a tick more doesn't" {
  (late_by, finish, medal) = each<(Int, Int, Medal)>(
    (103, 1050, :gold),
    (104, 1051, :silver),
    (313, 1260, :silver),
    (314, 1261, :bronze),
    (853, 1800, :bronze),
  )
  attempt = routes.played(:day, routes.delayed(routes.for_gold(:day), late_by))
  expect attempt.now == finish and earned_by(attempt) == medal
}

test "a last key that would come after the minute earns nothing" {
  attempt = routes.played(:day, routes.delayed(routes.for_gold(:day), 854))
  expect attempt.deliveries.size == 4 and earned_by(attempt) is none
}
