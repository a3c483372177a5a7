import ./routes

test "more keys make a record, then less time, and a tie or no keys doesn't" {
  (quick, slow, all) = (routes.one_key_run(), routes.one_key_run(late_by: 1), routes.every_key())
  expect is_record(slow, none) and is_record(quick, slow) and is_record(all, quick)
  expect not is_record(slow, quick) and not is_record(quick, all)
  expect not is_record(quick, quick) and not is_record(routes.played(:day, []), none)
}
