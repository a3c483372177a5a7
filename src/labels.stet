// The labels and the ladders' arrows over the hotel: which are due, and where each one goes so that
// none covers another.
import extra/tui { Frame }
import ./app { App }
import ./badges { badge }
import ./figure
import ./ladders { Way }
import ./picture { Picture, Rgb }
import ./porter { Porter }
import ./rooms { Room }
import ./scenery

const your_color = 0xff8080

data Label {
  text: Text,
  color: Rgb,
  // The cell where it begins.
  column: Int,
  row: Int,
  // It points off the top or the bottom of the screen, so it should keep to that edge.
  keeps_row: Bool = false,
}

// `canvas` is the picture of the hotel that's already on the frame.
pub fn draw(edit frame: Frame, canvas: Picture, game: App) {
  (arrows, names) = (ladder_arrows(canvas, game), name_labels(canvas, game))
  for label in arrange(arrows, names, frame.columns, frame.rows) {
    frame.put(label.column, label.row, label.text, badge(label.color))
  }
}

// The ghost's comes last, so that it doesn't push the rooms' about as it passes them.
fn name_labels(canvas: Picture, game: App) -> List<Label> {
  var names = List<Label>()
  if game.phase is not :running {
    names.push(point_out(canvas, head_of(game.attempt.porter), "you", your_color))
  }

  for room in Room.all {
    if game.attempt.has_delivered(room) { continue }
    names.push(point_out(canvas, (room.x, room.door().top), "{room.number()}", scenery.gold))
  }

  if game.rival is some(rival) and game.phase is not :ready {
    names.push(point_out(canvas, head_of(rival.run.porter), "G", figure.ghost_color))
  }

  names
}

fn head_of(walker: Porter) -> (Int, Int) { (walker.body.x, walker.body.outline().top) }

// Labels a place from above. If it's out of sight, the label is at the edge, and points to it.
fn point_out(canvas: Picture, place: (Int, Int), name: Str, color: Rgb) -> Label {
  (columns, rows) = (canvas.width, canvas.height / 2)
  (column, row) = (canvas.column(place.0), canvas.row(place.1).floor_div(2) - 1)
  (text, keeps_row) = if column < 0 {
    ("<{name}", false)
  } else if column >= columns {
    ("{name}>", false)
  } else if row < -1 {
    ("^{name}", true)
  } else if row >= rows {
    ("v{name}", true)
  } else {
    ("{name}", false)
  }

  left = max(min(column - text.size / 2, columns - text.size), 0)
  Label { text, color, column: left, row: row.clamp(0, rows - 1), keeps_row }
}

fn ladder_arrows(canvas: Picture, game: App) -> List<Label> {
  walker = game.attempt.porter
  if game.phase is not :running or walker.activity is not :free { return [] }
  Way.all.filter_map(way => {
    climb = try walker.climb_in_reach(way)
    (text, rows_down) = if way is :up { (" ↑ ", -4) } else { (" ↓ ", 1) }
    row = canvas.row(walker.body.y) / 2 + rows_down
    Label { text, color: scenery.trapdoor_blue, column: canvas.column(climb.ladder.x) - 1, row }
  })
}

// Labels that only touch meet too, or rooms 1 and 3 would read as 13.
fn Label.meets(self, other: Label) -> Bool {
  @row == other.row
    and @column <= other.column + other.text.char_count()
    and other.column <= @column + @text.char_count()
}

fn Label.is_clear_of(self, taken: [Label]) -> Bool { taken.all(other => not @meets(other)) }

spec fn share_a_cell(a: Label, b: Label) -> Bool {
  a.row == b.row
    and max(a.column, b.column)
      < min(a.column + a.text.char_count(), b.column + b.text.char_count())
}

spec fn is_on_screen(label: Label, columns: Int, rows: Int) -> Bool {
  0 <= label.row < rows and 0 <= label.column <= columns - label.text.char_count()
}

spec fn shows(placed: [Label], text: Str, columns: Int, rows: Int) -> Bool {
  any label in placed { label.text == text and is_on_screen(label, columns, rows) }
}

// Returns `fixed` as it is, and then `wanted`. Where two would meet, the later one moves. It's left
// out if there's no free place, which takes a screen with fewer rows than there are labels.
fn arrange(fixed: [Label], wanted: [Label], columns: Size, rows: Size) -> List<Label> {
  claim result.size >= fixed.size and result[..fixed.size] == fixed
  claim every i in fixed.size..result.size {
    every j in 0..i { not share_a_cell(result[i], result[j]) }
  }

  claim if fixed.size + wanted.size <= rows {
    every label in wanted {
      if is_on_screen(label, columns, rows) { shows(result, label.text, columns, rows) }
    }
  }

  var placed = copy fixed, crowded = List<Label>()

  // These go first, so that a label that has to move doesn't push out one that needn't.
  for at, label in wanted {
    invariant every done in wanted[..at] { placed.has(done) or crowded.has(done) }

    if label.is_clear_of(placed) { placed.push(label) } else { crowded.push(label) }
  }

  for at, label in crowded {
    invariant placed.size + crowded.size <= fixed.size + wanted.size + at
    invariant if fixed.size + wanted.size <= rows {
      every done in crowded[..at] {
        if is_on_screen(done, columns, rows) { shows(placed, done.text, columns, rows) }
      }
    }

    placed.push(moved(label, placed, columns, rows) else continue)
  }

  placed
}

fn moved(label: Label, taken: [Label], columns: Size, rows: Size) -> Label? {
  claim if taken.size < rows { result is not none }
  claim if result is some(found) {
    found.text == label.text
      and found.is_clear_of(taken)
      and if is_on_screen(label, columns, rows) { is_on_screen(found, columns, rows) }
  }

  proof rows_outnumber_labels(taken, rows)
  width = label.text.char_count()
  if label.keeps_row and width <= columns {
    in_row = List.filled_by(columns - width + 1, column => Label { ..label, column })
    if nearest_free(in_row, label, taken) is some(found) { return found }
  }

  nearest_free(List.filled_by(rows, row => Label { ..label, row }), label, taken)
}

fn nearest_free(choices: [Label], wanted: Label, taken: [Label]) -> Label? {
  choices.filter(choice => choice.is_clear_of(taken)).min_by(choice => {
    // Going down counts double, since there it may cover what it names.
    down = choice.row - wanted.row
    (choice.column - wanted.column).abs() + max(-down, 2 * down)
  })
}

proof fn rows_outnumber_labels(taken: [Label], rows: Size) {
  claim if taken.size < rows {
    any row in 0..rows {
      every other in taken { other.row != row }
    }
  }

  used = taken.map(other => other.row)
  if every row in 0..rows { used.has(row) } { pigeonhole(range_list(0, rows), row => row, used) }
}
