// Keeps each shift's best run between games. Only its moves are saved, and its result comes from
// playing them again, so the file can't hold a time or a medal that its ghost doesn't earn.
import io
import json { Json }
import settings
import unix { FileInfo }
import ./ghost
import ./ranking
import ./records { Records }
import ./run { Move, Run }
import ./shifts { Shift }

data Saved {
  day: List<Move>? = none,
  night: List<Move>? = none,
  countdown: List<Move>? = none,
  fussy_guests: List<Move>? = none,
}

Saved is Json {
  is_saved = true
  version = 2
  fn upgrade(take old: SavedV1) -> Saved { Saved { day: old.moves } }
}

// This is a file from before there were shifts.
data SavedV1 { moves: List<Move> }
SavedV1 is Json

// Returns the file to use if the player names none, and makes its folder.
pub fn usual_path() -> Path {
  folder = settings.path("XDG_STATE_HOME/shrinking-corridor")
    else settings.path("HOME/.local/state/shrinking-corridor")
    else fail settings.invalid("HOME", "it isn't set, so name a file with --ghost")
  io.make_private_folders(folder)
  "{folder}/ghost.json"
}

fn decode(contents: [u8]?) -> Saved {
  if contents is some(text) { json.decode_saved<Saved>(text) } else { Saved {} }
}

fn Saved.moves(self, shift: Shift) -> List<Move>? {
  match shift {
    :day => @day
    :night => @night
    :countdown => @countdown
    :fussy_guests => @fussy_guests
  }
}

fn Saved.best(self, shift: Shift) -> Run? { ghost.replay(shift, try @moves(shift)) }

pub data MissingFolder { name: Text }

// A first game has no file yet, and so no records, but does have a folder to save one in.
pub fn load(path: Path) -> Records {
  contents = io.read(path) catch io.Error { reason: :missing, .. } {
    if lacks_folder(path) { fail MissingFolder { name: path.display().cut_last('/').0 } }
    return Records()
  }

  saved = decode(contents)
  var bests = Records()
  for shift in Shift.all { bests.put(saved.best(shift) else continue) }
  bests
}

// For a path that leads to nothing. If it ends in a slash, it names the folder itself.
fn lacks_folder(path: Path) -> Bool {
  // The limits list the file and not its folder, so `io.exists` would be denied.
  path.display().ends_with("/") or FileInfo.open_parent(path, :read) is :failed(:missing)
}

type Abandoned {}

// Begins a save and abandons it, which leaves the file and its folder as they were.
pub fn can_save(path: Path) -> Bool {
  claim io.save_with never returned _
  claim never uses files except [io.save_with]

  io.save_with(path, _ => fail Abandoned {}) catch e {
    // If it's busy, another game is saving there, and a real save would wait its turn.
    if e is io.Error(problem) { return problem.reason is :busy }
  }

  true
}

// Another game may have saved a better run of this shift since this one began, and then that one
// stays. Returns the one that the file keeps.
pub fn save_if_best(path: Path, attempt: Run) -> Run {
  // The ghost of an unfinished run would play on, and might not end as the run did.
  proved require attempt.is_over() and attempt.deliveries.size > 0

  // The game goes by this to tell which shift's record no longer waits.
  claim if succeeds { result.shift == attempt.shift }

  var kept = copy attempt
  io.update(path, contents => {
    outcome = better_of(contents, attempt)
    kept = outcome.kept
    outcome.text
  })

  kept
}

// What the file should hold after a save, and the shift's best run in it.
data Outcome { text: List<u8>, kept: Run }

// It fails if what's there now isn't a ghost.
fn better_of(contents: [u8]?, attempt: Run) -> Outcome {
  proved require attempt.deliveries.size > 0

  claim if succeeds {
    before = decode(contents)
    held = before.best(attempt.shift)
    if contents is some(text) and held is some(best) and not ranking.is_record(attempt, held) {
      result.text == text and result.kept == best
    } else {
      json.spells(result.text, with_ghost(before, attempt)) and result.kept == attempt
    }
  }

  saved = decode(contents)
  if contents is some(text)
      and saved.best(attempt.shift) is some(best)
      and not ranking.is_record(attempt, best) {
    return Outcome { text, kept: best }
  }

  Outcome { text: json.encode(with_ghost(saved, attempt)).into_bytes(), kept: attempt }
}

fn with_ghost(saved: Saved, attempt: Run) -> Saved {
  claim every shift: Shift {
    result.moves(shift)
      == if shift == attempt.shift { some(attempt.moves) } else { saved.moves(shift) }
  }

  match attempt.shift {
    :day => Saved { ..saved, day: attempt.moves }
    :night => Saved { ..saved, night: attempt.moves }
    :countdown => Saved { ..saved, countdown: attempt.moves }
    :fussy_guests => Saved { ..saved, fussy_guests: attempt.moves }
  }
}
