// What the screen shows.
import extra/term_ui as ui
import extra/tui { Frame, Style }
import ./app { App }
import ./controls
import ./figure
import ./hints
import ./labels { Label }
import ./ladders { Way }
import ./picture { Picture, Rgb, terminal_color }
import ./porter { Porter }
import ./rooms { Room }
import ./run
import ./scenery
import ./shifts { Shift }
import ./words

// This runs several times for each key or timer, so the state may change only inside a handler.
pub fn show(edit game: App) {
  ui.intercept_keys(event => event is :key(key, :plain) and controls.press(edit game, key))
  if ui.every("tick", app.tick_time) { game.advance_to(ui.elapsed()) }

  shift = game.attempt.shift
  status_bar(game)
  if game.is_between_runs() { shift_list(game) } else { beside_medal_times(shift.title, shift) }
  ui.canvas((edit frame) => draw_hotel(edit frame, game))
  if game.phase is not :running { room_list(game) }
  ui.label(words.message(game), style: Style { bold: true }, align: :center)
  ui.label(controls.help(game), style: Style { dim: true }, align: :center)
}

fn badge(color: Rgb) -> Style {
  Style { color: terminal_color(scenery.stone), background: terminal_color(color), bold: true }
}

fn room_badge(game: App, room: Room) -> Style {
  badge(if game.attempt.has_delivered(room) { scenery.green } else { scenery.gold })
}

const status_gap = 2

fn status_bar(game: App) {
  ui.with_size(height: :auto, (columns, _) => ui.row(gap: status_gap, () => status(game, columns)))
}

// The first part that doesn't fit is left out whole, and so is all that follows it.
fn status(game: App, columns: Size) {
  ticks_left = run.time_limit - game.attempt.now
  is_late = ticks_left < 10 * run.ticks_per_second
  clock = " {words.seconds(ticks_left).pad_start(5)} "
  ui.label(clock, style: badge(if is_late { 0xff6060 } else { 0xffffff }))

  var spare = columns - clock.size - status_gap
  ui.row(
    () => for room in Room.all {
      mark = if game.attempt.has_delivered(room) { " ✓ " } else { " {room.number()} " }
      ui.label(mark, style: room_badge(game, room))
      spare -= mark.char_count()
    }
  )

  (body, bold) = (game.attempt.porter.body, Style { bold: true })
  label_if_room(edit spare, words.height(body.height), bold)
  label_if_room(edit spare, words.weight(body.milligrams()), bold)
  if body.posture is :squeezing { label_if_room(edit spare, "squeezing", Style {}) }
  label_if_room(edit spare, words.heading(game), bold, width: :fill)
}

// One that fills the rest of the row is at its far end.
fn label_if_room(edit spare: Int, text: Str, style: Style, width: ui.Length = :auto) {
  spare -= status_gap + text.char_count()
  if spare >= 0 { ui.label(text, style, align: :right, width) }
}

// This keeps to three rows, since each one makes the map smaller.
fn shift_list(game: App) {
  chosen = game.attempt.shift
  ui.row(() => for shift in Shift.all { shift_label(game, shift) })
  ui.label(" {words.rule(chosen)}")
  beside_medal_times(words.best_run(game), chosen)
}

// The brackets mark the chosen shift on a terminal that has no colors.
fn shift_label(game: App, shift: Shift) {
  text = "{shift.number()} {words.standing(game, shift)}"
  if shift == game.attempt.shift {
    ui.label("[{text}]", style: badge(0xffffff))
  } else {
    ui.label(" {text} ")
  }
}

fn beside_medal_times(text: Str, shift: Shift) {
  ui.row(() => {
    ui.label(" {text}", style: Style { bold: true })
    ui.spacer()
    ui.label(words.medal_times(shift))
  })
}

fn room_list(game: App) {
  for room in hints.order(game.attempt.shift) {
    ui.row(gap: 1, () => {
      ui.label(" {room.number()} ", style: room_badge(game, room))
      ui.label(words.room_report(game, room))
    })
  }
}

fn draw_hotel(edit frame: Frame, game: App) {
  if frame.columns == 0 or frame.rows == 0 { return }

  var canvas = Picture(frame.columns, frame.rows, game.camera, scenery.stone)
  scenery.paint(edit canvas, game.attempt)
  if game.rival is some(rival) {
    figure.paint(edit canvas, rival.run.porter, rival.run.now, :ghostly)
  }

  figure.paint(edit canvas, game.attempt.porter, game.attempt.now, :solid)
  canvas.put_on(edit frame)

  (arrows, names) = (ladder_arrows(canvas, game), name_labels(canvas, game))
  for label in labels.arrange(arrows, names, frame.columns, frame.rows) {
    frame.put(label.column, label.row, label.text, badge(label.color))
  }
}

// The ghost's comes last, so that it doesn't push the rooms' about as it passes them.
fn name_labels(canvas: Picture, game: App) -> List<Label> {
  var names = List<Label>()
  if game.phase is not :running {
    names.push(point_out(canvas, head_of(game.attempt.porter), "you", 0xff8080))
  }

  for room in Room.all {
    if game.attempt.has_delivered(room) { continue }
    names.push(point_out(canvas, (room.x, room.door().top), "{room.number()}", scenery.gold))
  }

  if game.rival is some(rival) and game.phase is not :ready {
    names.push(point_out(canvas, head_of(rival.run.porter), "G", 0xd8f0ff))
  }

  names
}

fn head_of(walker: Porter) -> (Int, Int) { (walker.body.x, walker.body.outline().top) }

// Labels a place from above. If it's out of sight, the label is at the edge, and points to it.
fn point_out(canvas: Picture, place: (Int, Int), name: Str, color: Rgb) -> Label {
  (columns, rows) = (canvas.width, canvas.height / 2)
  (column, row) = (canvas.column(place.0), canvas.row(place.1).floor_div(2) - 1)
  (text, keeps_row) = if column < 0 {
    ("<{name}", false)
  } else if column >= columns {
    ("{name}>", false)
  } else if row < -1 {
    ("^{name}", true)
  } else if row >= rows {
    ("v{name}", true)
  } else {
    ("{name}", false)
  }

  left = max(min(column - text.size / 2, columns - text.size), 0)
  Label { text, color, column: left, row: row.clamp(0, rows - 1), keeps_row }
}

fn ladder_arrows(canvas: Picture, game: App) -> List<Label> {
  walker = game.attempt.porter
  if game.phase is not :running or walker.activity is not :free { return [] }
  Way.all.filter_map(way => {
    climb = try walker.climb_in_reach(way)
    (text, rows_down) = if way is :up { (" ↑ ", -4) } else { (" ↓ ", 1) }
    row = canvas.row(walker.body.y) / 2 + rows_down
    Label { text, color: 0x80b8e8, column: canvas.column(climb.ladder.x) - 1, row }
  })
}
