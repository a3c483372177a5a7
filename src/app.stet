// The state of the game around a run. There are no ports here, so the caller says when time passes.
import ./camera { Camera }
import ./ghost { Ghost }
import ./porter { Command }
import ./run { Event, Run }

pub const tick_time = 1s / run.ticks_per_second

// A slow terminal doesn't slow the minute down, but a long stall doesn't use it up.
const max_ticks_per_frame = 6

pub type Phase = ready | running | paused | over

type News { event: Event, until: Int }

pub type App {
  pub readonly phase: Phase = :ready,
  pub readonly attempt: Run,
  pub readonly camera: Camera,
  // The run to beat, as it ended. A new record takes its place only when the next attempt begins.
  pub readonly best: Run?,
  // The same run, as far as the clock has got.
  pub readonly rival: Ghost?,
  pub readonly unsaved: Run? = none,
  pub readonly save_problem: Text? = none,
  news: News? = none,
  last_frame: Duration = 0s,
}
  claim (@phase is :over) == @attempt.is_over()

  // The ghost plays the best run's moves, and keeps time with the player until it has finished.
  claim (@rival is none) == (@best is none)
  claim if @best is some(best) and @rival is some(rival) {
    rival.script == best.moves
      and (rival.run.now == @attempt.now or (rival.run.is_over() and rival.run.now < @attempt.now))
  }

  claim if @unsaved is some(record) { record.is_over() and record.deliveries.size > 0 }

  // Nothing swaps the best run for a worse one.
  claim every method {
    if old @best is some(before) {
      @best is some(after) and (after == before or ghost.beats(after.deliveries, before.deliveries))
    }
  }

  // A new record waits to be saved, and only another record takes its place.
  claim every method except [note_saved] {
    @unsaved
      == if @has_set_record() and old @phase is not :over { some(@attempt) } else { old @unsaved }
  }

pub fn App.new(best: Run?) -> App {
  App { attempt: Run(), camera: camera.whole_hotel, best, rival: ghost_of(best) }
}

fn ghost_of(best: Run?) -> Ghost? { best.map(record => Ghost(record.shift, record.moves)) }

pub fn App.has_set_record(self) -> Bool { @phase is :over and ghost.is_record(@attempt, @best) }

pub fn App.note_saved(edit self) { (@unsaved, @save_problem) = (none, none) }

pub fn App.note_save_failed(edit self, problem: Str) { @save_problem = problem }

// The first move starts the clock, and any move ends a pause.
pub fn App.steer(edit self, command: Command) {
  if @phase is :over { return }
  @phase = :running
  @attempt.obey(command)
}

pub fn App.toggle_pause(edit self) {
  match @phase {
    :running => @phase = :paused
    :paused => @phase = :running
    :ready | :over => {}
  }
}

pub fn App.restart(edit self) {
  spec is_record = (old @attempt).is_over() and ghost.is_record(old @attempt, old @best)
  claim @best == if is_record { some(old @attempt) } else { old @best }

  if @has_set_record() { @best = @attempt }
  (@phase, @attempt, @rival, @news) = (:ready, Run(), ghost_of(@best), none)
}

// Frames are due on whole ticks, so rounding to the nearest keeps a little jitter from showing.
fn ticks_in(elapsed: Duration) -> Int {
  (elapsed.micros() + tick_time.micros() / 2) / tick_time.micros()
}

// `elapsed` is how long the program has been running.
pub fn App.advance_to(edit self, elapsed: Duration) {
  claim @last_frame == elapsed
  claim if old @phase is not :running { @phase == old @phase and @attempt == old @attempt }
  claim if old @phase is :running {
    ticks = max(0, min(ticks_in(elapsed) - ticks_in(old @last_frame), 6))
    played = @attempt.now - old @attempt.now
    (@phase is :running and played == ticks) or (@phase is :over and played <= ticks)
  }

  due = ticks_in(elapsed) - ticks_in(@last_frame)
  @last_frame = elapsed
  for done in 0..due.clamp(0, max_ticks_per_frame) {
    invariant if old @phase is not :running { @phase == old @phase and @attempt == old @attempt }
    invariant if old @phase is :running {
      played = @attempt.now - old @attempt.now
      (@phase is :running and played == done) or (@phase is :over and played <= done)
    }

    @tick()
  }
}

// However the frames fall, the run's clock stays within a tick of real time until the run is over,
// as long as none takes more than six ticks. `frames` has the time at which each is drawn.
pub fn the_clock_keeps_time(start: App, frames: [Duration]) -> Bool {
  require start.phase is :running, start.last_frame >= 0s

  claim result

  var game = copy start, now = start.last_frame
  for frame in frames {
    invariant game.last_frame == now and now >= 0s
    invariant {
      ticks = ticks_in(now) - ticks_in(start.last_frame)
      played = game.attempt.now - start.attempt.now
      (game.phase is :running and played == ticks) or (game.phase is :over and played <= ticks)
    }

    if not (0 <= frame.micros() - now.micros() <= 6 * tick_time.micros()) { return true }
    game.advance_to(frame)
    now = frame
  }

  tick = tick_time.micros()
  lead = (game.attempt.now - start.attempt.now) * tick - (now.micros() - start.last_frame.micros())
  lead < tick and (game.phase is :over or lead > -tick)
}

fn App.tick(edit self) {
  if @phase is not :running { return @camera.glide_toward(camera.whole_hotel) }

  news = @attempt.tick()
  @camera.glide_toward(camera.following(@attempt.porter))
  if edit @rival is some(rival) { rival.tick() }
  if @attempt.is_over() { @phase = :over }
  if @has_set_record() { @unsaved = @attempt }
  if news is some(event) { @announce(event) }
}

// Being blocked is reported at every tick, so that news can go as soon as he's moving again.
fn App.announce(edit self, event: Event) {
  ticks = if event is :mishap(:blocked) { 3 } else { 2 * run.ticks_per_second }
  until = @attempt.now + ticks
  if @news is some(shown) and shown.until > until { return }
  @news = News { event, until }
}

pub fn App.recent_event(self) -> Event? {
  news = try @news
  if @attempt.now < news.until { news.event } else { none }
}
