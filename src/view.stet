// The whole screen, from the top down.
import extra/term_ui as ui
import extra/tui { Frame, Style }
import ./app { App }
import ./badges { room_badge }
import ./controls
import ./figure
import ./hints
import ./labels
import ./picture { Picture }
import ./scenery
import ./shift_list
import ./top_line
import ./words

// This runs several times for each key or timer, so the state may change only inside a handler.
pub fn show(edit game: App) {
  ui.intercept_keys(event => event is :key(key, :plain) and controls.press(edit game, key))
  if ui.every("tick", app.tick_time) { game.advance_to(ui.elapsed()) }

  top_line.show(game)
  shift_list.show(game)
  ui.canvas((edit frame) => draw_hotel(edit frame, game))
  if game.phase is not :running { room_list(game) }
  ui.label(words.message(game), style: Style { bold: true }, align: :center)
  ui.label(controls.help(game), style: Style { dim: true }, align: :center)
}

fn room_list(game: App) {
  for room in hints.order(game.attempt.shift) {
    ui.row(gap: 1, () => {
      ui.label(" {room.number()} ", style: room_badge(game.attempt, room))
      ui.label(words.room_report(game, room))
    })
  }
}

fn draw_hotel(edit frame: Frame, game: App) {
  if frame.columns == 0 or frame.rows == 0 { return }

  var canvas = Picture(frame.columns, frame.rows, game.camera, scenery.stone)
  scenery.paint(edit canvas, game.attempt)
  if game.rival is some(rival) {
    figure.paint(edit canvas, rival.run.porter, rival.run.now, :ghostly)
  }

  figure.paint(edit canvas, game.attempt.porter, game.attempt.now, :solid)
  canvas.put_on(edit frame)
  labels.draw(edit frame, canvas, game)
}
