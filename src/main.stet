// corridor [--ghost FILE] [--shift N]
//
// Runs the game on the terminal until the player quits, and saves each new best run.
import cli
import io
import json
import screen_io { ScreenIo }
import system
import terminal
import extra/term_ui as ui
import ./app { App }
import ./ghost_file
import ./shifts { Shift }
import ./view

// Deliver five keys in a minute, along a corridor that really does get smaller.
data Options {
  ghost: cli.File?,          // keep the best runs in this file
  shift: shifts.Number = 1,  // open on 1 Day, 2 Night, 3 Countdown or 4 Fussy guests
}

Options is cli.Cli { ghost as "--ghost FILE", shift as "--shift N" }

// Nothing else writes a file, so nothing else can replace the best run. `can_save` claims that it
// never finishes the save that it begins.
claim never uses files except [
  files.read,
  io.make_private_folders,
  ghost_file.can_save,
  ghost_file.save_if_best,
]

// How long the program has to finish after a signal such as SIGTERM.
const time_to_stop = 5s
const save_interval = 500ms

// Play goes on after a failure, and the save is tried again.
fn save_records(path: Path, edit game: App) {
  for shift in Shift.all {
    record = game.saving.unsaved.get(shift) else continue
    kept = ghost_file.save_if_best(path, record) catch e {
      game.note_save_failed("{e}")
      continue
    }

    game.note_saved(kept)
  }
}

// Takes over the terminal, runs the view until it ends, and then puts the terminal back.
fn run_on_screen(path: Path, edit game: App) -> ui.Ending {
  options = ui.Options { uses_mouse: false }
  (ending, received) = terminal.full_screen(time_to_stop, screen => with ScreenIo = screen.io() {
    ui.run(edit game, options, (edit draft, edit provider) => with ui.View = edit provider {
      view.show(edit draft)
      if ui.every("save", save_interval) { save_records(path, edit draft) }
    })
  })

  // If a signal stopped the program, it exits by that signal once main has returned.
  if received is some(signal) { Signals.exit_with_signal(signal) }
  ending
}

fn main() -> u8 {
  options = cli.read<Options>("corridor") catch e { return cli.report(e) }
  path = (options.ghost?.path() else ghost_file.usual_path()) catch e {
    return io.report(1, "corridor: there's nowhere to keep the ghost: {e}")
  }

  bests = ghost_file.load(path) catch e {
    return match e {
      io.Error(reason) => io.report(1, "corridor: can't read the ghost: {reason}")
      json.Error(reason) => io.report(1, "corridor: {path.display()} isn't a ghost: {reason}")
      ghost_file.MissingFolder(folder) =>
        io.report(1, "corridor: can't keep the ghost in {folder.name}: there's no such folder")
    }
  }

  var game = App(bests, shifts.numbered(options.shift), ghost_file.can_save(path))
  ending = run_on_screen(path, edit game) catch e {
    return io.report(1, "corridor: can't use the terminal: {e}")
  }

  save_records(path, edit game)
  if game.saving.status is :failed(problem) {
    return io.report(1, "corridor: your best run wasn't saved: {system.unquoted_line(problem)}")
  }

  match ending {
    :quit => 0
    :interrupted => 130  // as a shell reports Ctrl-C
  }
}
