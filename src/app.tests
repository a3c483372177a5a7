import ./routes { Script }

// Plays a whole run, in a game whose frames may have begun long ago.
fn App.play(edit self, script: Script) {
  @advance_to(0s)
  routes.follow(edit self, script, until: run.time_limit)
}

test "a shift is chosen before a run or after it, and not during one" {
  var game = routes.new_game()
  game.choose(:night)
  game.steer(:jump)
  game.choose(:countdown)
  game.toggle_pause()
  game.choose(:countdown)
  expect game.phase == :paused and game.attempt.shift == :night

  game.restart()
  expect game.attempt == Run(:night)
  game.play(routes.for_gold(:night))
  game.choose(:fussy_guests)
  expect game.phase == :ready and game.attempt == Run(:fussy_guests)
}

test "each shift races its own ghost, and no other" {
  gold = routes.gold_run(:night)
  var game = routes.new_game(gold)
  expect game.rival is none
  game.choose(:night)
  game.play([(0, :jump)])
  expect game.rival?.run == gold and game.unsaved.is_empty()
  game.choose(:countdown)
  expect game.rival is none
}

test "a save's failure is shown until every shift's record is saved" {
  var game = routes.new_game()
  for shift in [Shift.day, :night] {
    game.choose(shift)
    game.play(routes.for_gold(shift))
  }

  game.note_save_failed("the disk is full")
  game.note_saved(:night)
  expect game.save_problem is not none and game.unsaved.get(:day) == routes.gold_run(:day)
  game.note_saved(:day)
  expect game.save_problem is none and game.unsaved.is_empty()
}

// These are in order, from the worst run to the best.
type Effort = idle | late | quick
type Step = choose(Shift) | restart | play(Effort) | abandon
type Steps = List<Step> where it.size <= 8

table script_for(shift: Shift, effort: Effort) -> Script {
  _ | :idle  => [(0, :jump)]
  _ | :late  => routes.delayed(routes.for_gold(shift), 160)
  _ | :quick => routes.for_gold(shift)
}

test "each shift keeps its best run and its medal, and that run waits to be saved" (steps: Steps) {
  var game = routes.new_game(), chosen = Shift.day, efforts = [Effort.idle; 4]
  for step in steps {
    match step {
      :choose(shift) => {
        game.choose(shift)
        chosen = shift
      }
      :restart => game.restart()
      :play(effort) => {
        game.restart()
        game.play(script_for(chosen, effort))
        if Int(effort) > Int(efforts[Int(chosen)]) { efforts[Int(chosen)] = effort }
      }
      :abandon => {
        game.restart()
        game.advance_to(0s)
        routes.follow(edit game, routes.for_gold(chosen), until: 250)
        game.restart()
      }
    }

    expect Shift.all.all(shift => game.best(shift) == game.unsaved.get(shift))
  }

  for shift in Shift.all {
    effort = efforts[Int(shift)]
    best = if effort is :idle {
      none
    } else {
      some(routes.played(shift, script_for(shift, effort)))
    }

    expect game.best(shift) == best and (game.medal(shift) == :gold) == (effort is :quick)
  }
}
