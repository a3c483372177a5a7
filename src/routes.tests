// Ways round the hotel, steered as a player would steer, for other tests to use.
import ./app { App }
import ./body { Body }
import ./floors { Floors }
import ./ghost
import ./hotel
import ./porter { Command, Porter }
import ./records { Records }
import ./run { Move, Run }
import ./shifts { Shift }

pub fn wait(edit attempt: Run, ticks: Int) {
  for _ in 0..ticks { _ = attempt.tick() }
}

pub fn go(edit attempt: Run, command: Command, until: fn(Body) -> Bool) {
  attempt.obey(command)
  while not attempt.is_over() and not until(attempt.porter.body) { _ = attempt.tick() }
}

// Goes out by the cellar, and comes up the ladder at `x`.
pub fn through_cellar(edit attempt: Run, x: Int, hesitation: Int) {
  go(edit attempt, :down, at => at.y == hotel.cellar_floor)
  wait(edit attempt, hesitation)
  for crate in hotel.crates.filter(each => each.right < x) {
    go(edit attempt, :right, at => at.outline().right > crate.left - 400)
    attempt.obey(:jump)
  }

  go(edit attempt, :right, at => at.x > x - 500)
  go(edit attempt, :up, at => at.y == 0)
  wait(edit attempt, hesitation)
}

// Follows the rooms' hints in order, and pauses for `hesitation` ticks after each ladder.
pub fn every_key(hesitation: Int = 0) -> Run {
  var attempt = Run()
  go(edit attempt, :right, at => at.x > 2500)
  go(edit attempt, :jump, at => at.x > 21_000)

  go(edit attempt, :left, at => at.x < 19_500)
  go(edit attempt, :up, at => at.y == hotel.duct_floor)
  wait(edit attempt, hesitation)
  go(edit attempt, :left, at => at.x < -3500 and at.y == 3250)

  ride_the_vent(edit attempt)

  // From 45 cm in the lobby, one long loop and one short one make him 3.6 m.
  go(edit attempt, :left, at => at.x < -600)
  through_cellar(edit attempt, 19_000, hesitation)
  back_to_lobby(edit attempt)
  through_cellar(edit attempt, 12_000, hesitation)
  back_to_lobby(edit attempt)

  leap_the_gap(edit attempt)
  drop_down_the_gap(edit attempt)
  attempt
}

pub fn ride_the_vent(edit attempt: Run) {
  go(edit attempt, :right, at => at.x > 8900)
  go(edit attempt, :down, at => at.y > 2200)
  go(edit attempt, :right, at => at.x > 10_300 and at.y == 2100)
}

pub fn leap_the_gap(edit attempt: Run) {
  go(edit attempt, :left, at => at.x < -6000)
  go(edit attempt, :jump, at => at.x < -13_500 and at.y == 0)
}

pub fn drop_down_the_gap(edit attempt: Run) {
  go(edit attempt, :right, at => at.x > -11_500)
  go(edit attempt, :down, at => at.y == hotel.vault_floor)
}

pub fn back_to_lobby(edit attempt: Run) {
  go(edit attempt, :left, at => at.x < 7800)
  go(edit attempt, :jump, at => at.x < -600)
}

// A game that has just opened, with these runs as its shifts' ghosts.
pub fn game_with(bests: [Run], shift: Shift) -> App {
  var records = Records()
  for best in bests { records.put(best) }
  App(records, shift, can_save: true)
}

// The same, with at most one ghost.
pub fn new_game(best: Run? = none, shift: Shift = :day) -> App {
  if best is some(record) { game_with([record], shift) } else { game_with([], shift) }
}

// Each command, and the tick at which it's given.
pub type Script = List<(Int, Command)>

// Lets a tick of real time pass, whether or not the run's clock is going.
pub fn next_frame(edit game: App) { game.advance_to(game.last_frame + app.tick_time) }

// Plays on until the tick `until`, or the end of the run, and makes each move that's due before it.
pub fn follow(edit game: App, script: Script, until: Int = run.time_limit) {
  while game.attempt.now < until and game.phase is not :over {
    for (tick, command) in script {
      if tick == game.attempt.now { game.steer(command) }
    }

    if game.phase is not :running { panic("the script doesn't start the clock") }
    next_frame(edit game)
  }
}

// This brings him back to the lobby at 3.6 m.
pub const giants_start: Script = [
  (0, :down),
  (19, :right),
  (29, :jump),
  (84, :up),
  (101, :left),
  (121, :jump),
]

// The giant breaks the boards, gets back up to the lobby, and falls from there to room 5's door.
pub const fall_to_the_vault: Script =
  giants_start + [(174, :down), (200, :right), (200, :jump), (228, :up), (246, :left)]

// The giant leaps the gap to room 4, turns back, and crashes through the boards to room 5.
pub const crash_into_the_vault: Script = giants_start + [(168, :jump), (197, :right), (210, :down)]

// He then gets out, shrinks to 1.8 m, comes back by the cellar, and runs off its edge.
pub const stuck_in_the_vault: Script = crash_into_the_vault
  + [(240, :right), (245, :jump), (269, :jump), (297, :up), (315, :right), (324, :jump)]
  + [(362, :down), (381, :left), (426, :jump)]

const day_gold: Script = giants_start
  + [(168, :jump), (197, :right), (210, :down), (240, :right), (244, :jump), (268, :jump)]
  + [(294, :up), (314, :right), (327, :jump), (362, :down), (380, :left), (427, :jump)]
  + [(444, :up), (463, :right), (483, :jump), (621, :left), (640, :up), (675, :left)]
  + [(790, :right), (910, :down), (933, :right)]

const night_gold: Script = [(0, :right), (113, :down), (160, :right), (289, :left)]
  + [(520, :down), (541, :right), (560, :jump), (662, :up), (681, :left), (716, :jump)]
  + [(791, :down), (791, :jump), (804, :jump), (817, :jump), (830, :jump), (843, :jump)]
  + [(856, :right), (892, :left), (1002, :down), (1022, :right), (1036, :jump), (1125, :jump)]
  + [(1152, :up), (1170, :left), (1226, :jump), (1267, :jump), (1299, :right), (1311, :down)]

const countdown_gold: Script = giants_start
  + [(205, :right), (205, :jump), (229, :jump), (255, :up), (275, :left), (290, :jump)]
  + [(319, :right), (324, :jump), (376, :jump), (411, :down), (429, :left), (476, :jump)]
  + [(493, :up), (512, :right), (532, :jump), (643, :up), (679, :left), (792, :right)]
  + [(910, :down), (933, :right), (1037, :up), (1073, :left), (1182, :right)]

const fussy_gold: Script = [(0, :left), (13, :jump), (42, :right), (55, :down)]
  + [(84, :right), (88, :jump), (112, :jump), (138, :up), (158, :right), (171, :jump), (249, :up)]
  + [(283, :left), (442, :left), (535, :right), (574, :right), (666, :jump), (738, :down)]
  + [(759, :left), (857, :jump), (884, :up), (906, :right), (1009, :down), (1033, :right)]
  + [(1166, :left)]

// On Fussy guests, he breaks the boards, shrinks to 1.8 m, and falls into the vault from the lobby.
pub const too_tall_for_room_5: Script = fussy_gold.filter(((tick, _)) => tick <= 171)
  + [(206, :down), (224, :left), (271, :jump), (288, :up), (307, :left)]

// A way round each shift that's quick enough for gold.
pub fn for_gold(shift: Shift) -> Script {
  match shift {
    :day => day_gold
    :night => night_gold
    :countdown => countdown_gold
    :fussy_guests => fussy_gold
  }
}

// A jump on the spot starts the clock, and then every move comes that many ticks later.
pub fn delayed(script: Script, ticks: Int) -> Script {
  jump: Script = [(0, :jump)]
  later = script.map(((tick, command)) => (tick + ticks, command))
  jump + later.filter(((tick, _)) => tick < run.time_limit)
}

// Returns the finished run.
pub fn played(shift: Shift, script: Script) -> Run {
  ghost.replay(shift, script.map(((tick, command)) => Move { tick, command }))
}

pub fn gold_run(shift: Shift) -> Run { played(shift, for_gold(shift)) }

// At 1.8 m, this brings him straight to room 1's door at tick 161.
pub const for_one_key: Script = [(0, :right), (23, :jump)]

// He delivers that key on Day, and lets the minute run out.
pub fn one_key_run(late_by: Int = 0) -> Run {
  played(:day, for_one_key.map(((tick, command)) => (tick + late_by, command)))
}

// Whether he can get his feet up to the cellar's floor. He tries the best way there is, which is to
// run at the barrels and jump whenever he can, for long enough to get over a knockout first.
pub fn can_leave_the_vault(start: Porter, floors_now: Floors) -> Bool {
  var walker = copy start, ground = copy floors_now
  for now in 0..200 {
    if walker.body.y >= hotel.cellar_floor { return true }
    walker.obey(:right)
    walker.obey(:jump)
    _ = walker.tick(edit ground, now)
  }

  false
}
