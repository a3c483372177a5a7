// Keeps the labels over the hotel from covering each other.
import ./picture { Rgb }

pub data Label {
  text: Text,
  color: Rgb,
  // The cell where it begins.
  column: Int,
  row: Int,
  // It points off the top or the bottom of the screen, so it should keep to that edge.
  keeps_row: Bool = false,
}

// Labels that only touch meet too, or rooms 1 and 3 would read as 13.
fn Label.meets(self, other: Label) -> Bool {
  @row == other.row
    and @column <= other.column + other.text.char_count()
    and other.column <= @column + @text.char_count()
}

fn Label.is_clear_of(self, taken: [Label]) -> Bool { taken.all(other => not @meets(other)) }

// Returns `fixed` as it is, and then `wanted`. Where two would meet, the later one moves. It's left
// out if there's no free place, which takes a screen with fewer rows than there are labels.
pub fn arrange(fixed: [Label], wanted: [Label], columns: Size, rows: Size) -> List<Label> {
  var placed = copy fixed, crowded = List<Label>()

  // These go first, so that a label that has to move doesn't push out one that needn't.
  for label in wanted {
    if label.is_clear_of(placed) { placed.push(label) } else { crowded.push(label) }
  }

  for label in crowded {
    placed.push(moved(label, placed, columns, rows) else continue)
  }

  placed
}

fn moved(label: Label, taken: [Label], columns: Size, rows: Size) -> Label? {
  width = label.text.char_count()
  if label.keeps_row and width <= columns {
    in_row = List.filled_by(columns - width + 1, column => Label { ..label, column })
    if nearest_free(in_row, label, taken) is some(found) { return found }
  }

  nearest_free(List.filled_by(rows, row => Label { ..label, row }), label, taken)
}

fn nearest_free(choices: [Label], wanted: Label, taken: [Label]) -> Label? {
  choices.filter(choice => choice.is_clear_of(taken)).min_by(choice => {
    // Going down counts double, since there it may cover what it names.
    down = choice.row - wanted.row
    (choice.column - wanted.column).abs() + max(-down, 2 * down)
  })
}
