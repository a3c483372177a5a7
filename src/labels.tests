fn label_at(text: Str, column: Int, row: Int, keeps_row: Bool = false) -> Label {
  Label { text, color: 0xffffff, column, row, keeps_row }
}

// This is the room that the map has between runs, at 80 by 24.
fn places(fixed: [Label], wanted: [Label]) -> List<(Text, Int, Int)> {
  arrange(fixed, wanted, 80, 13).map(label => (label.text, label.column, label.row))
}

test "labels at one spot pile upward, clear of an arrow and of a label that needn't move" {
  wanted = [label_at("1", 40, 6), label_at("3", 40, 6), label_at("G", 40, 5)]
  expect places([], wanted) == [("1", 40, 6), ("G", 40, 5), ("3", 40, 4)]
  expect places([label_at(" ↑ ", 39, 6)], wanted[..1]) == [(" ↑ ", 39, 6), ("1", 40, 5)]
}

test "labels that touch are parted, and those with a space between them aren't" {
  (column, row) = each((38, 6), (39, 5), (41, 5), (42, 6))
  expect places([], [label_at("1", 40, 6), label_at("3", column, 6)])[1] == ("3", column, row)
}

test "in a corner, every pointer keeps to its own edge" {
  wanted = [
    label_at("1>", 78, 0),
    label_at("^2", 78, 0, true),
    label_at("^3", 78, 0, true),
    label_at("G>", 78, 0),
  ]
  expect places([], wanted) == [("1>", 78, 0), ("^2", 75, 0), ("^3", 72, 0), ("G>", 78, 1)]
}

test "on a screen with no free place, the first label shows" {
  first = label_at("<1", 0, 0)
  expect arrange([], [first, label_at("<2", 0, 0, each(true, false))], each(1, 4), 1) == [first]
}
