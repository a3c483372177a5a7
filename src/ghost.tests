import ./body
import ./porter { Command }
import ./routes

test "a replay of a whole round ends just as it did" {
  attempt = routes.every_key()
  expect replay(attempt.moves) == attempt
}

test "at every tick, a ghost is where the porter was, at his size" (steps: List<(Command, u8)>) {
  var attempt = Run(), bodies = List<body.Body>()
  for (command, ticks) in steps {
    attempt.obey(command)
    for _ in 0..ticks % 40 {
      _ = attempt.tick()
      bodies.push(attempt.porter.body)
    }
  }

  var ghost = Ghost(attempt.moves)
  for expected in bodies {
    ghost.tick()
    expect ghost.run.porter.body == expected
  }
}

test "more keys make a record, then less time, and a tie or no keys doesn't" {
  (quick, slow, all) = (routes.one_key(), routes.one_key(late_by: 1), routes.every_key())
  expect is_record(slow, none) and is_record(quick, slow) and is_record(all, quick)
  expect not is_record(slow, quick) and not is_record(quick, all)
  expect not is_record(quick, quick) and not is_record(replay([]), none)
}
