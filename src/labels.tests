import ./camera
import ./porter { Command }
import ./routes
import ./run
import ./screens { Screen }
import ./shifts { Shift }
import ./view

// Arranging labels, with no game.

fn label_at(text: Str, column: Int, row: Int, keeps_row: Bool = false) -> Label {
  Label { text, color: 0xffffff, column, row, keeps_row }
}

// This is the room that the map has between runs, at 80 by 24.
fn places(fixed: [Label], wanted: [Label]) -> List<(Text, Int, Int)> {
  arrange(fixed, wanted, 80, 13).map(label => (label.text, label.column, label.row))
}

test "labels at one spot pile upward, clear of an arrow and of a label that needn't move" {
  wanted = [label_at("1", 40, 6), label_at("3", 40, 6), label_at("G", 40, 5)]
  expect places([], wanted) == [("1", 40, 6), ("G", 40, 5), ("3", 40, 4)]
  expect places([label_at(" ↑ ", 39, 6)], wanted[..1]) == [(" ↑ ", 39, 6), ("1", 40, 5)]
}

test "labels that touch are parted, and those with a space between them aren't" {
  (column, row) = each((38, 6), (39, 5), (41, 5), (42, 6))
  expect places([], [label_at("1", 40, 6), label_at("3", column, 6)])[1] == ("3", column, row)
}

test "in a corner, every pointer keeps to its own edge" {
  wanted = [
    label_at("1>", 78, 0),
    label_at("^2", 78, 0, true),
    label_at("^3", 78, 0, true),
    label_at("G>", 78, 0),
  ]
  expect places([], wanted) == [("1>", 78, 0), ("^2", 75, 0), ("^3", 72, 0), ("G>", 78, 1)]
}

test "on a screen with no free place, the first label shows" {
  first = label_at("<1", 0, 0)
  expect arrange([], [first, label_at("<2", 0, 0, each(true, false))], each(1, 4), 1) == [first]
}

// Reading the labels and arrows off a frame.

// A label or a ladder's arrow, and the cell where it begins.
data Mark { text: Text, column: Int, row: Int }

fn Mark.is_arrow(self) -> Bool { @text is "↑" | "↓" }

// Only labels and arrows are bold. Two that touch are read as one word, as a player would read
// them.
fn marks_on(frame: Frame) -> List<Mark> {
  var marks = List<Mark>()
  for row, runs in frame.runs() {
    var column = 0, is_in_word = false
    for piece in runs {
      for glyph in piece.text.chars {
        is_marked = piece.style.bold and glyph != ' '
        if is_marked and not is_in_word { marks.push(Mark { text: "", column, row }) }
        if is_marked { marks[marks.size - 1].text.push_char(glyph) }
        (column, is_in_word) = (column + 1, is_marked)
      }
    }
  }

  marks
}

// The ladders' arrows.

// Each arrow that's drawn over the hotel, with its column and whether it's above his feet.
fn arrows_in(game: App) -> List<(Text, Int, Bool)> {
  feet = Picture(80, 21, game.camera, scenery.stone).row(game.attempt.porter.body.y) / 2
  arrows = marks_on(view.hotel_frame(game, (80, 21))).filter(mark => mark.is_arrow())
  arrows.map(arrow => (arrow.text, arrow.column, arrow.row < feet))
}

fn column_of(x: Int, game: App) -> Int { Picture(80, 21, game.camera, scenery.stone).column(x) }

test "standing in the lobby, he's shown a ↓ at the ladder beside him, until he pauses" {
  var screen = Screen()
  screen.follow([(0, :jump)], until: 40)
  expect screen.game.attempt.porter.is_standing
  expect screen.text.lines()[1..22].count(line => line.contains("↓")) == 1
  expect arrows_in(screen.game) == [("↓", column_of(-1300, screen.game), false)]
  screen.play("m", 0)
  expect arrows_in(screen.game) == []
}

test "over a whole round, an arrow is at a ladder exactly when its key would take him to it" {
  script: routes.Script =
    routes.every_key(hesitation: 5).moves.map(move => (move.tick, move.command))
  var game = routes.new_game(), seen = Set<(Int, Text)>()
  for tick in 1..run.time_limit by 3 {
    routes.follow(edit game, script, until: tick)
    if game.phase is :over { break }

    var expected = List<(Text, Int, Bool)>()
    for (command, arrow) in [(Command.up, "↑"), (Command.down, "↓")] {
      var walker = copy game.attempt.porter
      if walker.activity is not :free { continue }
      walker.obey(command)
      :approaching(climb) = walker.activity else continue
      expected.push((arrow, column_of(climb.ladder.x, game), command is :up))
      seen.add((climb.ladder.x, arrow))
    }

    expect arrows_in(game) == expected
  }

  // Each of the three places that has a ladder was offered both ways.
  expect seen.size == 6
}

// The labels of the rooms, the player and the ghost.

test "the ghost's label is over its head" {
  var racing = routes.new_game(routes.one_key_run())
  routes.follow(edit racing, [(0, :jump)], until: 32)
  frame = view.hotel_frame(racing, (240, 70))
  at = (racing.rival else panic("there's a best run")).run.porter.body
  canvas = Picture(frame.columns, frame.rows, racing.camera, scenery.stone)
  line = frame.text().lines()[canvas.row(at.y + at.height) / 2 - 1]
  expect line.char_list().find('G') == canvas.column(at.x)
}

test "a ghost that's out of sight is pointed to" {
  var screen = Screen(routes.new_game(routes.one_key_run()))
  screen.play(" ", 150)
  expect screen.text.contains("G>")
}

test "pointers at the same edge of the screen all show" {
  (shift, script, tick, pointers) = each<(Shift, routes.Script, Int, List<Text>)>(
    (:fussy_guests, routes.for_gold(:fussy_guests), 850, ["3>", "1>", "<5"]),
    (:night, [(0, :right)], 60, ["1>", "<2", "3>", "<4", "<5"]),
  )
  var screen = Screen(routes.new_game(shift: shift))
  screen.follow(script, until: tick)
  expect pointers.filter(pointer => screen.hotel().count(pointer) == 1) == pointers
}

test "the map has you, the ghost and every room, when he's with the ghost at room 1's door" {
  var screen = Screen(routes.new_game(routes.one_key_run()))
  screen.follow(routes.for_one_key, until: 156)
  screen.play("m", 93)
  names = ["you", "G", "1", "2", "3", "4", "5"]
  expect screen.game.camera == camera.whole_hotel
  expect names.filter(name => screen.hotel().count(name) == 1) == names[..]
}

// All of them, against a plain model of which are due.

// Each label that's due, where it would be if it were the only one.
fn labels_due(game: App, canvas: Picture) -> List<Mark> {
  var places = List<(Text, (Int, Int))>()
  if game.phase is not :running { places.push(("you", head_of(game.attempt.porter))) }
  if game.phase is not :ready and game.rival is some(rival) {
    places.push(("G", head_of(rival.run.porter)))
  }

  for room in Room.all.filter(each => not game.attempt.has_delivered(each)) {
    places.push(("{room.number()}", (room.x, room.y + room.door_height)))
  }

  (columns, rows) = (canvas.width, canvas.height / 2)
  places.map(((name, (x, y))) => {
    (column, row) = (canvas.column(x), canvas.row(y).floor_div(2))
    if column < 0 {
      return Mark { text: "<{name}", column: 0, row: (row - 1).clamp(0, rows - 1) }
    }

    text = if column >= columns {
      "{name}>"
    } else if row < 0 {
      "^{name}"
    } else if row > rows {
      "v{name}"
    } else {
      name
    }

    Mark {
      text,
      column: (column - text.size / 2).clamp(0, columns - text.size),
      row: (row - 1).clamp(0, rows - 1),
    }
  })
}

// Each arrow that's due, with the space on each side of it.
fn arrows_due(game: App, canvas: Picture) -> List<Mark> {
  walker = game.attempt.porter
  if game.phase is not :running or walker.activity is not :free { return [] }
  [(Way.up, " ↑ ", -4), (Way.down, " ↓ ", 1)].filter_map(((way, text, rows_down)) => {
    column = canvas.column((try walker.climb_in_reach(way)).ladder.x) - 1
    Mark { text, column, row: canvas.row(walker.body.y) / 2 + rows_down }
  })
}

fn Mark.touches(self, other: Mark) -> Bool {
  @row == other.row
    and @column <= other.column + other.text.char_count()
    and other.column <= @column + @text.char_count()
}

// `size` is the whole screen's, of which the hotel gets what the other rows leave.
fn check_labels(game: App, size: (Int, Int)) {
  rows = size.1 - if game.phase is :running { 4 } else if game.phase is :paused { 9 } else { 11 }
  frame = view.hotel_frame(game, (size.0, rows))
  canvas = Picture(size.0, rows, game.camera, scenery.stone)
  (due, arrows, marks) = (labels_due(game, canvas), arrows_due(game, canvas), marks_on(frame))

  expect marks.filter(mark => mark.is_arrow())
    == arrows
      .map(arrow => Mark { text: arrow.text.trim(), column: arrow.column + 1, row: arrow.row })
      .filter(arrow => 0 <= arrow.column < size.0 and 0 <= arrow.row < rows)
  shown = marks.filter(mark => not mark.is_arrow())
  expect shown.map(mark => mark.text).sorted() == due.map(mark => mark.text).sorted()

  for wanted in due {
    found = shown.first_where(mark => mark.text == wanted.text) else panic("it's shown")
    (across, down) = ((found.column - wanted.column).abs(), (found.row - wanted.row).abs())
    if not (due + arrows).any(other => other != wanted and other.touches(wanted)) {
      expect found == wanted
    }

    // It's close by, and a pointer keeps to its edge.
    expect across <= 12 and down <= 6
    if wanted.text.has('<') or wanted.text.has('>') { expect across == 0 }
    if wanted.text.has('^') or wanted.text.has('v') { expect down == 0 }
  }
}

// Pauses, and checks the screen as the camera glides out to the map.
fn check_map(start: App, size: (Int, Int)) {
  var game = copy start
  game.toggle_pause()
  for frame in 1..=60 {
    routes.next_frame(edit game)
    if frame <= 6 or frame % 10 == 0 { check_labels(game, size) }
  }
}

type Detour = List<(Command, Wait)> where it.size <= 6
type Wait = Int where 0 <= it < 40
type Spare = Int where 0 <= it <= 40

test "along each shift's gold run, every label shows whole, close to its place" {
  set_time_limit(120s)
  shift = each(Shift.all)
  route = routes.for_gold(shift)
  var game = routes.new_game(routes.played(shift, routes.delayed(route, each(0, 30))), shift)
  check_labels(game, (80, 24))
  for tick in 1..run.time_limit by 5 {
    routes.follow(edit game, route, until: tick)
    check_labels(game, (80, 24))
    if game.phase is :over { break }
    if tick % 200 == 1 { check_map(game, (80, 24)) }
  }

  check_map(game, (80, 24))
}

test "wherever he goes, at 80 by 24 or more, every label shows whole, close to its place" (
  shift: Shift,
  leaves_at: run.Tick,
  detour: Detour,
  spare: (Spare, Spare),
) {
  size = (80 + spare.0, 24 + spare.1 / 2)
  var game = routes.new_game(routes.gold_run(shift), shift)
  routes.follow(edit game, routes.for_gold(shift), until: leaves_at)
  for (command, wait) in detour {
    routes.follow(edit game, [(game.attempt.now, command)], until: game.attempt.now + 1 + wait)
    check_labels(game, size)
  }

  check_map(game, size)
}
