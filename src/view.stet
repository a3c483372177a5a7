// What the screen shows.
import extra/term_ui as ui
import extra/tui { Frame, Style }
import ./app { App }
import ./badges { badge, room_badge }
import ./controls
import ./figure
import ./hints
import ./labels { Label }
import ./ladders { Way }
import ./picture { Picture, Rgb }
import ./porter { Porter }
import ./rooms { Room }
import ./scenery
import ./shift_list
import ./top_line
import ./words

// This runs several times for each key or timer, so the state may change only inside a handler.
pub fn show(edit game: App) {
  ui.intercept_keys(event => event is :key(key, :plain) and controls.press(edit game, key))
  if ui.every("tick", app.tick_time) { game.advance_to(ui.elapsed()) }

  top_line.show(game)
  shift_list.show(game)
  ui.canvas((edit frame) => draw_hotel(edit frame, game))
  if game.phase is not :running { room_list(game) }
  ui.label(words.message(game), style: Style { bold: true }, align: :center)
  ui.label(controls.help(game), style: Style { dim: true }, align: :center)
}

fn room_list(game: App) {
  for room in hints.order(game.attempt.shift) {
    ui.row(gap: 1, () => {
      ui.label(" {room.number()} ", style: room_badge(game.attempt, room))
      ui.label(words.room_report(game, room))
    })
  }
}

fn draw_hotel(edit frame: Frame, game: App) {
  if frame.columns == 0 or frame.rows == 0 { return }

  var canvas = Picture(frame.columns, frame.rows, game.camera, scenery.stone)
  scenery.paint(edit canvas, game.attempt)
  if game.rival is some(rival) {
    figure.paint(edit canvas, rival.run.porter, rival.run.now, :ghostly)
  }

  figure.paint(edit canvas, game.attempt.porter, game.attempt.now, :solid)
  canvas.put_on(edit frame)

  (arrows, names) = (ladder_arrows(canvas, game), name_labels(canvas, game))
  for label in labels.arrange(arrows, names, frame.columns, frame.rows) {
    frame.put(label.column, label.row, label.text, badge(label.color))
  }
}

// The ghost's comes last, so that it doesn't push the rooms' about as it passes them.
fn name_labels(canvas: Picture, game: App) -> List<Label> {
  var names = List<Label>()
  if game.phase is not :running {
    names.push(point_out(canvas, head_of(game.attempt.porter), "you", 0xff8080))
  }

  for room in Room.all {
    if game.attempt.has_delivered(room) { continue }
    names.push(point_out(canvas, (room.x, room.door().top), "{room.number()}", scenery.gold))
  }

  if game.rival is some(rival) and game.phase is not :ready {
    names.push(point_out(canvas, head_of(rival.run.porter), "G", 0xd8f0ff))
  }

  names
}

fn head_of(walker: Porter) -> (Int, Int) { (walker.body.x, walker.body.outline().top) }

// Labels a place from above. If it's out of sight, the label is at the edge, and points to it.
fn point_out(canvas: Picture, place: (Int, Int), name: Str, color: Rgb) -> Label {
  (columns, rows) = (canvas.width, canvas.height / 2)
  (column, row) = (canvas.column(place.0), canvas.row(place.1).floor_div(2) - 1)
  (text, keeps_row) = if column < 0 {
    ("<{name}", false)
  } else if column >= columns {
    ("{name}>", false)
  } else if row < -1 {
    ("^{name}", true)
  } else if row >= rows {
    ("v{name}", true)
  } else {
    ("{name}", false)
  }

  left = max(min(column - text.size / 2, columns - text.size), 0)
  Label { text, color, column: left, row: row.clamp(0, rows - 1), keeps_row }
}

fn ladder_arrows(canvas: Picture, game: App) -> List<Label> {
  walker = game.attempt.porter
  if game.phase is not :running or walker.activity is not :free { return [] }
  Way.all.filter_map(way => {
    climb = try walker.climb_in_reach(way)
    (text, rows_down) = if way is :up { (" ↑ ", -4) } else { (" ↓ ", 1) }
    row = canvas.row(walker.body.y) / 2 + rows_down
    Label { text, color: 0x80b8e8, column: canvas.column(climb.ladder.x) - 1, row }
  })
}
