// The state of the game around a run. There are no ports here, so the caller says when time passes.
import ./camera { Camera }
import ./ghost { Ghost }
import ./history
import ./medals { Medal }
import ./porter { Command }
import ./ranking
import ./records { Records }
import ./run { Event, Run }
import ./saving { Saving }
import ./shifts { Shift }

pub const tick_time = 1s / run.ticks_per_second

// A slow terminal doesn't slow the minute down, but a long stall doesn't use it up.
const max_ticks_per_frame = 6

const ticks_to_go_back = 3 * run.ticks_per_second

pub type Phase = ready | running | paused | over

type News { event: Event, until: Int }

const news_ticks = 2 * run.ticks_per_second

// Being blocked is reported at every tick, so that news can be brief, and go once he's moving
// again.
const blocked_news_ticks = 3

pub type App {
  pub readonly phase: Phase = :ready,
  pub readonly attempt: Run,
  pub readonly camera: Camera,
  // The runs to beat, as they ended. A new record goes in only when he starts again or goes back.
  pub readonly to_beat: Records,
  // The chosen shift's run to beat, as far as the clock has got.
  pub readonly rival: Ghost?,
  pub readonly saving: Saving,
  // How long the program had been running at the last frame.
  pub readonly last_frame: Duration = 0s,
  news: News? = none,
}
  claim (@phase is :over) == @attempt.is_over()

  // Nothing is left of the seconds that were taken back.
  claim history.follows_from_its_moves(@attempt)

  // The ghost plays the moves of this shift's best run, by this shift's rule, and keeps time with
  // the player until it has finished.
  claim (@rival is none) == (@to_beat.get(@attempt.shift) is none)
  claim if @to_beat.get(@attempt.shift) is some(best) and @rival is some(rival) {
    rival.script == best.moves
      and rival.run.shift == @attempt.shift
      and (rival.run.now == @attempt.now or (rival.run.is_over() and rival.run.now < @attempt.now))
  }

  // Nothing swaps a shift's best run for a worse one.
  claim every method {
    every shift: Shift {
      is_no_worse(old @to_beat.get(shift), @to_beat.get(shift))
        and is_no_worse((old self).best(shift), @best(shift))
    }
  }

  // A run on one shift never changes another shift's best.
  claim every method {
    every shift: Shift {
      if shift != old @attempt.shift { @best(shift) == (old self).best(shift) }
    }
  }

  // No medal is ever lost.
  claim every method {
    every shift: Shift {
      if (old self).medal(shift) is some(had) {
        @medal(shift) is some(has) and has.rank >= had.rank
      }
    }
  }

  // A new record waits to be saved, and only another record on its shift takes its place.
  claim every method except [note_saved] {
    every shift: Shift {
      is_new = @has_set_record() and old @phase is not :over and shift == @attempt.shift
      @saving.unsaved.get(shift)
        == if is_new { some(@attempt) } else { old @saving.unsaved.get(shift) }
    }
  }

  claim every method except [note_saved] { @saving.in_file == old @saving.in_file }
  claim every method except [note_saved, note_save_failed] { @saving.status == old @saving.status }
  claim every method except [choose, get_ready] { @attempt.shift == old @attempt.shift }

spec fn is_no_worse(before: Run?, after: Run?) -> Bool {
  if before is some(was) {
    after is some(now) and (now == was or ranking.beats(now.deliveries, was.deliveries))
  }
}

pub fn App.new(bests: Records, shift: Shift, can_save: Bool) -> App {
  App {
    attempt: Run(shift),
    camera: camera.whole_hotel,
    to_beat: bests,
    rival: ghost_of(bests.get(shift)),
    saving: Saving(can_save),
  }
}

fn ghost_of(best: Run?) -> Ghost? { best.map(record => Ghost(record.shift, record.moves)) }

pub fn App.has_set_record(self) -> Bool {
  @phase is :over and ranking.is_record(@attempt, @to_beat.get(@attempt.shift))
}

// A shift's best run, which may be the one that has just ended.
pub fn App.best(self, shift: Shift) -> read Run? {
  spec held = @to_beat.get(shift)
  spec is_record =
    @attempt.shift == shift and @attempt.is_over() and ranking.is_record(@attempt, held)
  claim if is_record { result == @attempt } else { result == held }

  if shift == @attempt.shift and @has_set_record() { @attempt } else { @to_beat.get(shift) }
}

pub fn App.medal(self, shift: Shift) -> Medal? { medals.earned_by(try @best(shift)) }

pub fn App.note_saved(edit self, kept: Run) {
  claim @saving.in_file.get(kept.shift) == kept
  claim every shift: Shift {
    @saving.unsaved.get(shift)
      == if shift == kept.shift { none } else { old @saving.unsaved.get(shift) }
  }

  // A failure is shown for as long as any shift's record is waiting.
  claim if old @saving.status is :failed(_) and not @saving.unsaved.is_empty() {
    @saving.status == old @saving.status
  } else {
    @saving.status is :working
  }

  @saving.note_saved(kept)
}

pub fn App.note_save_failed(edit self, problem: Str) {
  claim @saving.status is :failed(shown) and shown == problem

  @saving.note_failed(problem)
}

// The first move starts the clock, and any move ends a pause.
pub fn App.steer(edit self, command: Command) {
  if @phase is :over { return }
  @phase = :running
  @attempt.obey(command)
}

pub fn App.toggle_pause(edit self) {
  match @phase {
    :running => @phase = :paused
    :paused => @phase = :running
    :ready | :over => {}
  }
}

pub fn App.restart(edit self) {
  claim @phase is :ready
  claim every shift: Shift { @to_beat.get(shift) == (old self).best(shift) }

  @get_ready(@attempt.shift)
}

fn App.get_ready(edit self, shift: Shift) {
  if @has_set_record() { @to_beat.put(@attempt) }
  (@phase, @attempt, @rival, @news) = (:ready, Run(shift), ghost_of(@to_beat.get(shift)), none)
}

pub fn App.go_back(edit self) {
  claim @attempt.now <= old @attempt.now
  claim if old @phase is :ready { identical(self, old self) }
  claim if old @phase is not :ready and old @attempt.now <= 90 {
    @phase is :ready and @attempt == Run(@attempt.shift)
  }

  claim if old @phase is not :ready and old @attempt.now > 90 {
    tick = old @attempt.now - 90
    kept = (old @attempt.moves).filter(move => move.tick < tick)
    @phase is :paused and @attempt == history.outcome(@attempt.shift, kept, tick)
  }

  claim if old @phase is not :ready { @recent_event() is none }

  // A record that has just been set isn't lost.
  claim every shift: Shift { @best(shift) == (old self).best(shift) }

  if @phase is :ready { return }
  if @attempt.now <= ticks_to_go_back { return @restart() }

  // Starting again first keeps a record that the run has just set, and makes it the ghost.
  earlier = ghost.rewound(@attempt, @attempt.now - ticks_to_go_back)
  @restart()
  if edit @rival is some(rival) { rival.play_to(earlier.now) }
  (@phase, @attempt) = (:paused, earlier)
}

pub fn App.is_between_runs(self) -> Bool { @phase is :ready | :over }

pub fn App.choose(edit self, chosen: Shift) {
  claim if old @phase is :running | :paused {
    identical(self, old self)
  } else {
    @phase is :ready and @attempt == Run(chosen)
  }

  // A record that has just been set isn't lost.
  claim every shift: Shift { @best(shift) == (old self).best(shift) }

  if @is_between_runs() { @get_ready(chosen) }
}

// Frames are due on whole ticks, so rounding to the nearest keeps a little jitter from showing.
fn ticks_in(elapsed: Duration) -> Int {
  (elapsed.micros() + tick_time.micros() / 2) / tick_time.micros()
}

// `elapsed` is how long the program has been running.
pub fn App.advance_to(edit self, elapsed: Duration) {
  claim @last_frame == elapsed
  claim if old @phase is not :running { @phase == old @phase and @attempt == old @attempt }
  claim if old @phase is :running {
    ticks = max(0, min(ticks_in(elapsed) - ticks_in(old @last_frame), 6))
    played = @attempt.now - old @attempt.now
    (@phase is :running and played == ticks) or (@phase is :over and played <= ticks)
  }

  due = ticks_in(elapsed) - ticks_in(@last_frame)
  @last_frame = elapsed
  for done in 0..due.clamp(0, max_ticks_per_frame) {
    invariant if old @phase is :running {
      played = @attempt.now - old @attempt.now
      (@phase is :running and played == done) or (@phase is :over and played <= done)
    }

    @tick()
  }
}

// However the frames fall, the run's clock stays within a tick of real time until the run is over,
// as long as none takes more than six ticks. `frames` has the time at which each is drawn.
pub fn the_clock_keeps_time(start: App, frames: [Duration]) -> Bool {
  require start.phase is :running, start.last_frame >= 0s

  claim result

  var game = copy start, now = start.last_frame
  for frame in frames {
    invariant game.last_frame == now and now >= 0s
    invariant {
      ticks = ticks_in(now) - ticks_in(start.last_frame)
      played = game.attempt.now - start.attempt.now
      (game.phase is :running and played == ticks) or (game.phase is :over and played <= ticks)
    }

    if not (0 <= frame.micros() - now.micros() <= 6 * tick_time.micros()) { return true }
    game.advance_to(frame)
    now = frame
  }

  tick = tick_time.micros()
  lead = (game.attempt.now - start.attempt.now) * tick - (now.micros() - start.last_frame.micros())
  lead < tick and (game.phase is :over or lead > -tick)
}

fn App.tick(edit self) {
  if @phase is not :running { return @camera.glide_toward(camera.whole_hotel) }

  news = @attempt.tick()
  @camera.glide_toward(camera.following(@attempt.porter))
  if edit @rival is some(rival) { rival.tick() }
  if @attempt.is_over() { @phase = :over }
  if @has_set_record() {
    @saving.add(@attempt)
    if @to_beat.get(@attempt.shift) is some(beaten) {
      proof medals.a_record_keeps_the_medal(beaten, @attempt)
    }
  }

  if news is some(event) { @announce(event) }
}

// Of the old news and the new, the one that would last longer is shown, or the new one in a tie. So
// "No room that way" doesn't hide other news, except for that news's last three ticks.
fn App.announce(edit self, event: Event) {
  ticks = if event is :mishap(:blocked) { blocked_news_ticks } else { news_ticks }
  until = @attempt.now + ticks
  if @news is some(shown) and shown.until > until { return }
  @news = News { event, until }
}

pub fn App.recent_event(self) -> Event? {
  news = try @news
  if @attempt.now < news.until { news.event } else { none }
}
