import ./routes { Script }

test "a shift is chosen before a run or after it, and not during one" {
  var game = routes.new_game()
  game.choose(:night)
  game.steer(:jump)
  game.choose(:countdown)
  game.toggle_pause()
  game.choose(:countdown)
  expect game.phase == :paused and game.attempt.shift == :night

  game.restart()
  expect game.attempt == Run(:night)
  routes.follow(edit game, routes.for_gold(:night))
  game.choose(:fussy_guests)
  expect game.phase == :ready and game.attempt == Run(:fussy_guests)
}

test "each shift races its own ghost, and no other" {
  gold = routes.gold_run(:night)
  var game = routes.new_game(gold)
  expect game.rival is none
  game.choose(:night)
  routes.follow(edit game, [(0, :jump)])
  expect game.rival?.run == gold and game.saving.unsaved.is_empty()
  game.choose(:countdown)
  expect game.rival is none
}

test "a save's failure is shown until every shift's record is saved" {
  var game = routes.new_game()
  for shift in [Shift.day, :night] {
    game.choose(shift)
    routes.follow(edit game, routes.for_gold(shift))
  }

  game.note_save_failed("the disk is full")
  game.note_saved(routes.gold_run(:night))
  expect game.saving.status is :failed(_) and game.saving.unsaved.get(:day) == routes.gold_run(:day)
  game.note_saved(routes.gold_run(:day))
  expect game.saving.status is :working and game.saving.unsaved.is_empty()
}

test "going back from a record keeps it, and only a better ending takes its place" {
  // Day's gold route ends by going down at tick 910, and right at 933. This one dawdles until 940.
  (late_by, is_better) = each((104, false), (0, false), (-1, true))
  route =
    routes.for_gold(:day).map(((tick, command)) => (if tick == 933 { 940 } else { tick }, command))
  first = routes.played(:day, route)
  var game = routes.new_game(each(none, some(routes.one_key_run())))
  routes.follow(edit game, route)
  if each(true, false) { game.note_saved(first) }
  waiting = game.saving.unsaved

  game.go_back()
  expect game.phase == :paused and game.best(:day) == first and game.medal(:day) == :gold
  expect game.saving.unsaved == waiting and game.rival?.run == game.attempt

  game.toggle_pause()
  routes.follow(edit game, [(910, :down), (940 + late_by, :right)])
  expect game.attempt.is_complete() and game.attempt.now == first.now + late_by
  expect game.best(:day) == if is_better { game.attempt } else { first }
  expect game.saving.unsaved.get(:day)
    == if is_better { some(game.attempt) } else { waiting.get(:day) }
}

type Action = steer(Command) | wait(u8) | toggle_pause | go_back
type Actions = List<Action> where it.size <= 16

// The plain way to go back is to keep the run and its ghost as they were at every tick.
test "going back brings back the run and the ghost that there were 90 ticks before" (
  shift: Shift,
  actions: Actions,
) {
  var game = routes.new_game(routes.gold_run(shift), shift)
  var past: List<(Run, Ghost?)> = [(game.attempt, game.rival)]
  for action in actions + [:steer(:right), :wait(100), :go_back] {
    match action {
      :steer(command) => game.steer(command)
      :toggle_pause => game.toggle_pause()
      :wait(ticks) => for _ in 0..ticks {
        routes.next_frame(edit game)
        if game.attempt.now == past.size { past.push((game.attempt, game.rival)) }
      }
      :go_back => {
        tick = max(game.attempt.now - 90, 0)
        game.go_back()
        past.truncate(tick + 1)
        expect (game.attempt, game.rival) == past[tick] and game.recent_event() is none
        expect game.phase == if tick == 0 { :ready } else { :paused }
      }
    }
  }
}

// These are in order, from the worst run to the best.
type Effort = idle | late | quick
type Step = choose(Shift) | restart | play(Effort) | abandon | go_back
type Steps = List<Step> where it.size <= 8

table script_for(shift: Shift, effort: Effort) -> Script {
  _ | :idle  => [(0, :jump)]
  _ | :late  => routes.delayed(routes.for_gold(shift), 160)
  _ | :quick => routes.for_gold(shift)
}

test "each shift keeps its best run and its medal, and that run waits to be saved" (steps: Steps) {
  var game = routes.new_game(), chosen = Shift.day, efforts = [Effort.idle; 4]
  for step in steps {
    match step {
      :choose(shift) => {
        game.choose(shift)
        chosen = shift
      }
      :restart => game.restart()
      :go_back => {
        game.go_back()
        game.restart()
      }
      :play(effort) => {
        game.restart()
        routes.follow(edit game, script_for(chosen, effort))
        if Int(effort) > Int(efforts[Int(chosen)]) { efforts[Int(chosen)] = effort }
      }
      :abandon => {
        game.restart()
        routes.follow(edit game, routes.for_gold(chosen), until: 250)
        game.restart()
      }
    }

    expect Shift.all.all(shift => game.best(shift) == game.saving.unsaved.get(shift))
  }

  for shift in Shift.all {
    effort = efforts[Int(shift)]
    best = if effort is :idle {
      none
    } else {
      some(routes.played(shift, script_for(shift, effort)))
    }

    expect game.best(shift) == best and (game.medal(shift) == :gold) == (effort is :quick)
  }
}
