// A ghost plays an earlier run's moves again, in a hotel of its own.
import ./history
import ./porter { Command }
import ./run { Move, Run, Tick }
import ./shifts { Shift }

pub type Ghost { pub readonly run: Run, pub readonly script: List<Move>, next: Size = 0 }

pub fn Ghost.new(shift: Shift, script: [Move]) -> Ghost { Ghost { run: Run(shift), script } }

pub fn Ghost.tick(edit self) {
  claim @script == old @script and @run.shift == old @run.shift
  claim if (old @run).is_over() { @run == old @run } else { @run.now == old @run.now + 1 }

  while @step() is :moved {
    invariant @script == old @script and @run.shift == old @run.shift and @run.now == old @run.now
    invariant @run.is_over() == (old @run).is_over() and if @run.is_over() { @run == old @run }
  }
}

// It stops short of the moves that are made at that tick.
pub fn Ghost.play_to(edit self, tick: Tick) {
  claim @script == old @script and @run.shift == old @run.shift
  claim if old @run.now <= tick { @run.now == tick or (@run.is_over() and @run.now < tick) }

  while @run.now < tick and not @run.is_over() { @tick() }
}

type Step = moved | ticked

// Makes the next move if it's due, and otherwise lets a tick pass.
fn Ghost.step(edit self) -> Step {
  if @script.get(@next) is some(move) and move.tick <= @run.now {
    @run.obey(move.command)
    @next += 1
    return :moved
  }

  _ = @run.tick()
  :ticked
}

// Whether `script` has the moves that were made so far, and no others before now.
spec fn is_record_so_far(script: [Move], attempt: Run) -> Bool {
  made = attempt.moves.size
  made <= script.size
    and (every i in 0..made { script[i] == attempt.moves[i] })
    and (made == script.size or script[made].tick >= attempt.now)
}

// For any shift and any keys at all: if `script` is the moves that the run ends with, its ghost was
// the same as the run after every step, from his place and size to the floors and the deliveries. A
// step with no command is a tick.
pub fn ghost_repeats_the_run(shift: Shift, steps: [Command?], script: [Move]) -> Bool {
  claim result

  var attempt = Run(shift), ghost = Ghost(shift, script), has_kept_up = true
  for step in steps {
    invariant ghost.script == script
    invariant if is_record_so_far(script, attempt) {
      has_kept_up
        and ghost.run == attempt
        and (attempt.is_over() or ghost.next == attempt.moves.size)
    }

    if step is some(command) { attempt.obey(command) } else { _ = attempt.tick() }
    _ = ghost.step()
    has_kept_up = has_kept_up and ghost.run == attempt
  }

  attempt.moves != script or has_kept_up
}

// Returns the finished run that these moves lead to.
pub fn replay(shift: Shift, moves: [Move]) -> Run {
  claim result.shift == shift

  var ghost = Ghost(shift, moves)
  while not ghost.run.is_over() { ghost.tick() }
  ghost.run
}

// Returns the run as it was when its clock reached `tick`.
pub fn rewound(attempt: Run, tick: Tick) -> Run {
  proved require history.follows_from_its_moves(attempt) and tick < attempt.now

  claim result.shift == attempt.shift and result.now == tick and not result.is_over()
  claim result.moves == attempt.moves.filter(move => move.tick < tick)
  claim history.follows_from_its_moves(result)

  var ghost = Ghost(attempt.shift, attempt.moves)
  proof history.was_under_way(attempt.shift, attempt.moves, attempt.now, 0, 0)
  while ghost.run.now < tick {
    invariant history.is_on_the_way(attempt.moves, ghost.next, ghost.run.now)
    invariant history.outcome(attempt.shift, attempt.moves[..ghost.next], ghost.run.now)
      == ghost.run

    _ = ghost.step()
    proof history.was_under_way(
      attempt.shift, attempt.moves, attempt.now, ghost.next, ghost.run.now,
    )
  }

  proof history.earlier_moves_come_first(attempt.moves, ghost.next, tick)
  ghost.run
}

// For any shift and any keys at all: if the clock ticks after `before`, then whatever happens in
// `after`, rewinding to that tick gives the very run that there was. A step with no command is a
// tick.
pub fn rewinding_undoes_all_that_came_after(
  shift: Shift,
  before: [Command?],
  after: [Command?],
) -> Bool {
  claim result

  var attempt = Run(shift)
  for step in before {
    invariant history.follows_from_its_moves(attempt)

    if step is some(command) { attempt.obey(command) } else { _ = attempt.tick() }
  }

  if attempt.is_over() { return true }
  _ = attempt.tick()
  earlier = attempt
  for step in after {
    invariant history.follows_from_its_moves(attempt) and attempt.shift == earlier.shift
    invariant attempt.now >= earlier.now
    invariant attempt.moves.filter(move => move.tick < earlier.now) == earlier.moves

    if step is some(command) { attempt.obey(command) } else { _ = attempt.tick() }
  }

  attempt.now == earlier.now or rewound(attempt, earlier.now) == earlier
}
