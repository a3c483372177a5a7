// The rows under the top line, which are about the shifts.
import extra/term_ui as ui
import extra/tui { Style }
import ./app { App }
import ./badges { badge }
import ./shifts { Shift }
import ./words

// In a run or a pause, there's just one row, for the shift that's being played.
pub fn show(game: App) {
  shift = game.attempt.shift
  if game.is_between_runs() { show_all(game) } else { beside_medal_times(shift.title, shift) }
}

// This keeps to three rows, since each one makes the map smaller.
fn show_all(game: App) {
  chosen = game.attempt.shift
  ui.row(() => for shift in Shift.all { shift_label(game, shift) })
  ui.label(" {words.rule(chosen)}")
  beside_medal_times(words.best_run(game), chosen)
}

// The brackets mark the chosen shift on a terminal that has no colors.
fn shift_label(game: App, shift: Shift) {
  text = "{shift.number()} {words.standing(game, shift)}"
  if shift == game.attempt.shift {
    ui.label("[{text}]", style: badge(badges.white))
  } else {
    ui.label(" {text} ")
  }
}

fn beside_medal_times(text: Str, shift: Shift) {
  ui.row(() => {
    ui.label(" {text}", style: Style { bold: true })
    ui.spacer()
    ui.label(words.medal_times(shift))
  })
}
