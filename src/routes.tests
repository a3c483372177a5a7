// Ways round the hotel, steered as a player would steer, for other tests to use.
import ./app { App }
import ./body { Body }
import ./floors { Floors }
import ./hotel
import ./porter { Command, Porter }
import ./run { Run }

pub fn wait(edit attempt: Run, ticks: Int) {
  for _ in 0..ticks { _ = attempt.tick() }
}

pub fn go(edit attempt: Run, command: Command, until: fn(Body) -> Bool) {
  attempt.obey(command)
  while not attempt.is_over() and not until(attempt.porter.body) { _ = attempt.tick() }
}

// Delivers the first key, and lets the minute run out.
pub fn one_key(late_by: Int = 0) -> Run {
  var attempt = Run()
  wait(edit attempt, late_by)
  to_mouse_hole(edit attempt)
  wait(edit attempt, run.time_limit)
  attempt
}

fn to_mouse_hole(edit attempt: Run) {
  go(edit attempt, :right, at => at.x > 2500)
  go(edit attempt, :jump, at => at.x > 21_000)
}

// Goes out by the cellar, and comes up the ladder at `x`.
fn through_cellar(edit attempt: Run, x: Int, hesitation: Int) {
  go(edit attempt, :down, at => at.y == hotel.cellar_floor)
  wait(edit attempt, hesitation)
  for crate in hotel.crates.filter(each => each.right < x) {
    go(edit attempt, :right, at => at.outline().right > crate.left - 400)
    attempt.obey(:jump)
  }

  go(edit attempt, :right, at => at.x > x - 500)
  go(edit attempt, :up, at => at.y == 0)
  wait(edit attempt, hesitation)
}

// Follows the rooms' hints in order, and pauses for `hesitation` ticks after each ladder.
pub fn every_key(hesitation: Int = 0) -> Run {
  var attempt = Run()
  to_mouse_hole(edit attempt)

  go(edit attempt, :left, at => at.x < 19_500)
  go(edit attempt, :up, at => at.y == hotel.duct_floor)
  wait(edit attempt, hesitation)
  go(edit attempt, :left, at => at.x < -3500 and at.y == 3250)

  go(edit attempt, :right, at => at.x > 8900)
  go(edit attempt, :down, at => at.y > 2200)
  go(edit attempt, :right, at => at.x > 10_300 and at.y == 2100)

  // From 45 cm in the lobby, one long loop and one short one make him 3.6 m.
  go(edit attempt, :left, at => at.x < -600)
  through_cellar(edit attempt, 19_000, hesitation)
  back_to_lobby(edit attempt)
  through_cellar(edit attempt, 12_000, hesitation)
  back_to_lobby(edit attempt)

  go(edit attempt, :left, at => at.x < -6000)
  go(edit attempt, :jump, at => at.x < -13_500 and at.y == 0)
  go(edit attempt, :right, at => at.x > -11_500)
  go(edit attempt, :down, _ => false)
  attempt
}

fn back_to_lobby(edit attempt: Run) {
  go(edit attempt, :left, at => at.x < 7800)
  go(edit attempt, :jump, at => at.x < -600)
}

// Each command, and the tick at which it's given.
pub type Script = List<(Int, Command)>

// Plays on until the tick `until`, or the end of the run, and makes each move that's due before it.
pub fn follow(edit game: App, script: Script, until: Int) {
  while game.attempt.now < until and game.phase is not :over {
    for (tick, command) in script {
      if tick == game.attempt.now { game.steer(command) }
    }

    if game.phase is not :running { panic("the script doesn't start the clock") }
    game.advance_to((game.attempt.now + 1) * app.tick_time)
  }
}

// This brings him back to the lobby at 3.6 m.
pub const giants_start: Script = [
  (0, :down),
  (19, :right),
  (29, :jump),
  (84, :up),
  (101, :left),
  (121, :jump),
]

// The giant breaks the boards, gets back up to the lobby, and falls from there to room 5's door.
pub const fall_to_the_vault: Script =
  giants_start + [(174, :down), (200, :right), (200, :jump), (228, :up), (246, :left)]

// The giant leaps the gap to room 4, turns back, and crashes through the boards to room 5.
pub const crash_into_the_vault: Script = giants_start + [(168, :jump), (197, :right), (210, :down)]

// He then gets out, shrinks to 1.8 m, comes back by the cellar, and runs off its edge.
pub const stuck_in_the_vault: Script = crash_into_the_vault
  + [(240, :right), (245, :jump), (269, :jump), (297, :up), (315, :right), (324, :jump)]
  + [(362, :down), (381, :left), (426, :jump)]

// Whether he can get his feet up to the cellar's floor. He tries the best way there is, which is to
// run at the barrels and jump whenever he can, for long enough to get over a knockout first.
pub fn can_leave_the_vault(start: Porter, floors_now: Floors) -> Bool {
  var walker = copy start, ground = copy floors_now
  for now in 0..200 {
    if walker.body.y >= hotel.cellar_floor { return true }
    walker.obey(:right)
    walker.obey(:jump)
    _ = walker.tick(edit ground, now)
  }

  false
}
