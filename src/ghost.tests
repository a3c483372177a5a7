import ./body
import ./porter { Command }
import ./routes

test "a replay of a whole round ends just as it did" {
  attempt = routes.every_key()
  expect replay(:day, attempt.moves) == attempt
}

test "at every tick, a ghost is where the porter was, at his size" (
  shift: Shift,
  steps: List<(Command, u8)>,
) {
  var attempt = Run(shift), bodies = List<body.Body>()
  for (command, ticks) in steps {
    attempt.obey(command)
    for _ in 0..ticks % 40 {
      _ = attempt.tick()
      bodies.push(attempt.porter.body)
    }
  }

  var ghost = Ghost(shift, attempt.moves)
  for expected in bodies {
    ghost.tick()
    expect ghost.run.porter.body == expected
  }
}

// A terminal repeats a key that's held down, so a run can have thousands of moves.
test "a run in which a key is held down is replayed to its last move" {
  var attempt = Run()
  while not attempt.is_over() {
    for _ in 0..3 {
      attempt.obey(if attempt.now < 1400 { :jump } else { :right })
    }

    if 2500 < attempt.porter.body.x < 4000 { attempt.obey(:jump) }
    _ = attempt.tick()
  }

  expect attempt.moves.size > 5000 and attempt.has_delivered(:mouse_hole)
  expect replay(:day, attempt.moves) == attempt
}

test "each shift's ghost ends just as its run did" {
  attempt = routes.gold_run(each(Shift.all))
  expect replay(attempt.shift, attempt.moves) == attempt
}

test "a run that's rewound to a tick is as it was then, before that tick's moves" (
  shift: Shift,
  steps: List<(Command, u8)>,
  choice: u16,
) {
  var attempt = Run(shift), past: List<Run> = [Run(shift)]
  for (command, ticks) in steps {
    attempt.obey(command)
    for _ in 0..ticks % 40 {
      _ = attempt.tick()
      past.push(attempt)
    }
  }

  earlier = past[Int(choice) % past.size]
  expect rewound(attempt, earlier.now) == earlier
}

test "a ghost that's played past its last key stops there" {
  gold = routes.gold_run(:day)
  var ghost = Ghost(:day, gold.moves)
  ghost.play_to(1710)
  expect ghost.run == gold
}
