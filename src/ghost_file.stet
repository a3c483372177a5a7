// Keeps the best run between games. Only its moves are saved, and its result comes from playing
// them again, so the file can't hold a time that its ghost doesn't run.
import io
import json { Json }
import settings
import unix { FileInfo }
import ./ghost
import ./run { Move, Run }

data Saved { moves: List<Move> }
Saved is Json { is_saved = true }

// Returns the file to use if the player names none, and makes its folder.
pub fn usual_path() -> Path {
  folder = settings.path("XDG_STATE_HOME/shrinking-corridor")
    else settings.path("HOME/.local/state/shrinking-corridor")
    else fail settings.invalid("HOME", "it isn't set, so name a file with --ghost")
  io.make_private_folders(folder)
  "{folder}/ghost.json"
}

fn decode(contents: [u8]) -> Run { ghost.replay(:day, json.decode_saved<Saved>(contents).moves) }

pub data MissingFolder { name: Text }

// Returns none for a first game, which has no file yet, but does have a folder to save one in.
pub fn load(path: Path) -> Run? {
  contents = io.read(path) catch io.Error { reason: :missing, .. } {
    if lacks_folder(path) { fail MissingFolder { name: path.display().cut_last('/').0 } }
    return none
  }

  decode(contents)
}

// For a path that leads to nothing. If it ends in a slash, it names the folder itself.
fn lacks_folder(path: Path) -> Bool {
  // The limits list the file and not its folder, so `io.exists` would be denied.
  path.display().ends_with("/") or FileInfo.open_parent(path, :read) is :failed(:missing)
}

// Another game may have saved a better run since this one began, and then that one stays.
pub fn save_if_best(path: Path, attempt: Run) {
  // The ghost of an unfinished run would play on, and might not end as the run did.
  proved require attempt.is_over() and attempt.deliveries.size > 0

  io.update(path, contents => better_of(contents, attempt))
}

// Returns what the file should hold. It fails if what's there now isn't a ghost.
fn better_of(contents: [u8]?, attempt: Run) -> List<u8> {
  claim if succeeds {
    if contents is some(saved) and not ghost.beats(attempt.deliveries, decode(saved).deliveries) {
      result == saved
    } else {
      json.spells(result, Saved { moves: attempt.moves })
    }
  }

  if contents is some(saved) and not ghost.is_record(attempt, decode(saved)) { return copy saved }
  json.encode(Saved { moves: attempt.moves }).into_bytes()
}
