import ./camera
import ./geometry { Rect }
import ./picture { terminal_color }
import ./porter { Command }
import ./routes
import ./run
import ./screens { Screen }
import ./shifts { Shift }

test "a screen of any size can be drawn" {
  var screen = Screen(size: (each(0, 1, 7, 250), each(0, 1, 4, 9, 70)))
  screen.play("d ", 2)
  expect screen.game.attempt.now == 2
}

// This is large enough for a pixel to be about 6 cm.
const wide = (240, 70)

// Draws the hotel, and returns the color of each pixel that no label covers, by (column, row).
fn pixels_of(game: App) -> Map<(Int, Int), tui.Color> {
  var frame = Frame(wide), pixels = Map<(Int, Int), tui.Color>()
  draw_hotel(edit frame, game)
  for row, runs in frame.runs() {
    var column = 0
    for piece in runs {
      (ink, paper) = (piece.style.color, piece.style.background)
      for glyph in piece.text.chars {
        if not piece.style.bold {
          pixels[(column, 2 * row)] = if glyph == '▀' { ink } else { paper }
          pixels[(column, 2 * row + 1)] = if glyph == '▄' { ink } else { paper }
        }

        column += 1
      }
    }
  }

  pixels
}

// Whether the pixels reach each edge of the outline, to within one pixel, and go no further.
fn fills(pixels: [(Int, Int)], outline: Rect, game: App) -> Bool {
  canvas = Picture(wide.0, wide.1, game.camera, scenery.stone)
  (columns, rows) = (pixels.map(pixel => pixel.0).sorted(), pixels.map(pixel => pixel.1).sorted())
  not pixels.is_empty()
    and [
      columns[0] - canvas.column(outline.left),
      columns[pixels.size - 1] + 1 - canvas.column(outline.right),
      rows[0] - canvas.row(outline.top),
      rows[pixels.size - 1] + 1 - canvas.row(outline.bottom),
    ].all(error => error.abs() <= 1)
}

// The player stays where he starts.
fn watching(best: run.Run?, ticks: Int) -> App {
  var game = routes.new_game(best)
  routes.follow(edit game, [(0, :jump)], until: ticks)
  game
}

test "the ghost is painted where it is and at its own size, and so is the player" {
  // The ghost is in the lobby, in the air over the trolley, and then further down the corridor.
  ticks = each(10, 32, 48)
  (alone, racing) = (watching(none, ticks), watching(routes.one_key_run(), ticks))
  (without, with_ghost) = (pixels_of(alone), pixels_of(racing))
  changed =
    with_ghost.keys().filter(at => without.has(at) and without.get(at) != with_ghost.get(at))
  rival = racing.rival else panic("there's a best run")
  expect rival.run.porter.body.x > racing.attempt.porter.body.x + 1500
  expect fills(changed, rival.run.porter.body.outline(), racing)

  // These are the colors of his coat and cap, and of his shoes.
  uniform = [terminal_color(0xf83c3c), terminal_color(0xc0c0d0)]
  player = with_ghost.keys().filter(at => uniform.any(color => with_ghost.get(at) == color))
  expect fills(player, racing.attempt.porter.body.outline(), racing)
}

test "the ghost's label is over its head" {
  racing = watching(routes.one_key_run(), 32)
  var frame = Frame(wide)
  draw_hotel(edit frame, racing)
  at = (racing.rival else panic("there's a best run")).run.porter.body
  canvas = Picture(wide.0, wide.1, racing.camera, scenery.stone)
  line = frame.text().lines()[canvas.row(at.y + at.height) / 2 - 1]
  expect line.char_list().find('G') == canvas.column(at.x)
}

test "a shelf that the player breaks is gone from the screen, and one that the ghost breaks isn't" {
  is_player = each(true, false)
  onto_shelf: routes.Script = [(0, :jump), (9, :left)]
  var game = routes.new_game(routes.played(:day, if is_player { [] } else { onto_shelf }))
  routes.follow(edit game, if is_player { onto_shelf } else { [(0, :jump)] }, until: 34)

  canvas = Picture(wide.0, wide.1, game.camera, scenery.stone)
  color = pixels_of(game).get((canvas.column(-3400), canvas.row(650)))
  expect color is not none and (color == terminal_color(0xe0c090)) != is_player
}

test "a ghost that's out of sight is pointed to" {
  var screen = Screen(routes.new_game(routes.one_key_run()))
  screen.play(" ", 150)
  expect screen.text.contains("G>")
}

// Each arrow that's drawn over the hotel, with its column and whether it's above his feet.
fn arrows_in(game: App) -> List<(Char, Int, Bool)> {
  var frame = Frame((80, 21)), arrows = List<(Char, Int, Bool)>()
  draw_hotel(edit frame, game)
  feet = Picture(80, 21, game.camera, scenery.stone).row(game.attempt.porter.body.y) / 2
  for row, line in frame.text().lines() {
    for column, glyph in line.char_list() {
      if glyph is '↑' | '↓' { arrows.push((glyph, column, row < feet)) }
    }
  }

  arrows
}

fn column_of(x: Int, game: App) -> Int { Picture(80, 21, game.camera, scenery.stone).column(x) }

test "standing in the lobby, he's shown a ↓ at the ladder beside him, until he pauses" {
  var screen = Screen()
  screen.follow([(0, :jump)], until: 40)
  expect screen.game.attempt.porter.is_standing
  expect screen.text.lines()[1..22].count(line => line.contains("↓")) == 1
  expect arrows_in(screen.game) == [('↓', column_of(-1300, screen.game), false)]
  screen.play("m", 0)
  expect arrows_in(screen.game) == []
}

test "over a whole round, an arrow is at a ladder exactly when its key would take him to it" {
  script: routes.Script =
    routes.every_key(hesitation: 5).moves.map(move => (move.tick, move.command))
  var game = routes.new_game(), seen = Set<(Int, Char)>()
  for tick in 1..run.time_limit by 3 {
    routes.follow(edit game, script, until: tick)
    if game.phase is :over { break }

    var expected = List<(Char, Int, Bool)>()
    for (command, arrow) in [(Command.up, '↑'), (Command.down, '↓')] {
      var walker = copy game.attempt.porter
      if walker.activity is not :free { continue }
      walker.obey(command)
      :approaching(climb) = walker.activity else continue
      expected.push((arrow, column_of(climb.ladder.x, game), command is :up))
      seen.add((climb.ladder.x, arrow))
    }

    expect arrows_in(game) == expected
  }

  // Each of the three places that has a ladder was offered both ways.
  expect seen.size == 6
}

test "the map lists the chosen shift's hints in full, in its own order" {
  shift = each(Shift.all)
  var screen = Screen(routes.new_game(shift: shift))
  if each(true, false) { screen.play(" m", 0) }
  listed = hints.order(shift).map(room => " {room.number()}  {hints.hint(shift, room)}")
  expect screen.text.lines()[17..22].join("\n") == listed.join("\n")
}

test "with the longest words, it all fits in 80 by 24, and the map has every room and the porter" {
  (delays, standing) = each(([400, 320, 240, 240], ": bronze"), ([880, 480, 400, 320], ": 4 keys"))
  bests = Shift.all.map(shift => {
    routes.played(shift, routes.delayed(routes.for_gold(shift), delays[Int(shift)]))
  })

  screen = Screen(routes.game_with(bests, each(Shift.all)))
  expect screen.shift_rows(1)[0].count(standing) == 4
  expect not screen.text.contains("…") and screen.text.lines()[23].contains("Q quit")
  map = screen.text.lines()[4..17].join("\n")
  expect ["1", "2", "3", "4", "5", "you"].all(label => map.count(label) == 1)
  expect not "<>^v".chars.any(arrow => map.contains("{arrow}"))
}

test "pointers at the same edge of the screen all show" {
  (shift, script, tick, pointers) = each<(Shift, routes.Script, Int, List<Text>)>(
    (:fussy_guests, routes.for_gold(:fussy_guests), 850, ["3>", "1>", "<5"]),
    (:night, [(0, :right)], 60, ["1>", "<2", "3>", "<4", "<5"]),
  )
  var screen = Screen(routes.new_game(shift: shift))
  screen.follow(script, until: tick)
  expect pointers.filter(pointer => screen.hotel().count(pointer) == 1) == pointers
}

test "the map has you, the ghost and every room, when he's with the ghost at room 1's door" {
  var screen = Screen(routes.new_game(routes.one_key_run()))
  screen.follow(routes.for_one_key, until: 156)
  screen.play("m", 93)
  names = ["you", "G", "1", "2", "3", "4", "5"]
  expect screen.game.camera == camera.whole_hotel
  expect names.filter(name => screen.hotel().count(name) == 1) == names[..]
}

// A label or a ladder's arrow, and the cell where it begins.
data Mark { text: Text, column: Int, row: Int }

// Only labels and arrows are bold. Two that touch are read as one word, as a player would read
// them.
fn marks_on(frame: Frame) -> List<Mark> {
  var marks = List<Mark>()
  for row, runs in frame.runs() {
    var column = 0, is_in_word = false
    for piece in runs {
      for glyph in piece.text.chars {
        is_marked = piece.style.bold and glyph != ' '
        if is_marked and not is_in_word { marks.push(Mark { text: "", column, row }) }
        if is_marked { marks[marks.size - 1].text.push_char(glyph) }
        (column, is_in_word) = (column + 1, is_marked)
      }
    }
  }

  marks
}

// Each label that's due, where it would be if it were the only one.
fn labels_due(game: App, canvas: Picture) -> List<Mark> {
  var places = List<(Text, (Int, Int))>()
  if game.phase is not :running { places.push(("you", head_of(game.attempt.porter))) }
  if game.phase is not :ready and game.rival is some(rival) {
    places.push(("G", head_of(rival.run.porter)))
  }

  for room in Room.all.filter(each => not game.attempt.has_delivered(each)) {
    places.push(("{room.number()}", (room.x, room.y + room.door_height)))
  }

  (columns, rows) = (canvas.width, canvas.height / 2)
  places.map(((name, (x, y))) => {
    (column, row) = (canvas.column(x), canvas.row(y).floor_div(2))
    if column < 0 {
      return Mark { text: "<{name}", column: 0, row: (row - 1).clamp(0, rows - 1) }
    }

    text = if column >= columns {
      "{name}>"
    } else if row < 0 {
      "^{name}"
    } else if row > rows {
      "v{name}"
    } else {
      name
    }

    Mark {
      text,
      column: (column - text.size / 2).clamp(0, columns - text.size),
      row: (row - 1).clamp(0, rows - 1),
    }
  })
}

// Each arrow that's due, with the space on each side of it.
fn arrows_due(game: App, canvas: Picture) -> List<Mark> {
  walker = game.attempt.porter
  if game.phase is not :running or walker.activity is not :free { return [] }
  [(Way.up, " ↑ ", -4), (Way.down, " ↓ ", 1)].filter_map(((way, text, rows_down)) => {
    column = canvas.column((try walker.climb_in_reach(way)).ladder.x) - 1
    Mark { text, column, row: canvas.row(walker.body.y) / 2 + rows_down }
  })
}

fn Mark.touches(self, other: Mark) -> Bool {
  @row == other.row
    and @column <= other.column + other.text.char_count()
    and other.column <= @column + @text.char_count()
}

// `size` is the whole screen's, of which the hotel gets what the other rows leave.
fn check_labels(game: App, size: (Int, Int)) {
  rows = size.1 - if game.phase is :running { 4 } else if game.phase is :paused { 9 } else { 11 }
  var frame = Frame((size.0, rows))
  draw_hotel(edit frame, game)
  canvas = Picture(size.0, rows, game.camera, scenery.stone)
  (due, arrows, marks) = (labels_due(game, canvas), arrows_due(game, canvas), marks_on(frame))

  expect marks.filter(mark => mark.text is "↑" | "↓")
    == arrows
      .map(arrow => Mark { text: arrow.text.trim(), column: arrow.column + 1, row: arrow.row })
      .filter(arrow => 0 <= arrow.column < size.0 and 0 <= arrow.row < rows)
  shown = marks.filter(mark => mark.text is not "↑" | "↓")
  expect shown.map(mark => mark.text).sorted() == due.map(mark => mark.text).sorted()

  for wanted in due {
    found = shown.first_where(mark => mark.text == wanted.text) else panic("it's shown")
    (across, down) = ((found.column - wanted.column).abs(), (found.row - wanted.row).abs())
    if not (due + arrows).any(other => other != wanted and other.touches(wanted)) {
      expect found == wanted
    }

    // It's close by, and a pointer keeps to its edge.
    expect across <= 12 and down <= 6
    if wanted.text.has('<') or wanted.text.has('>') { expect across == 0 }
    if wanted.text.has('^') or wanted.text.has('v') { expect down == 0 }
  }
}

// Pauses, and checks the screen as the camera glides out to the map.
fn check_map(start: App, size: (Int, Int)) {
  var game = copy start
  game.toggle_pause()
  for frame in 1..=60 {
    routes.next_frame(edit game)
    if frame <= 6 or frame % 10 == 0 { check_labels(game, size) }
  }
}

test "along each shift's gold run, every label shows whole, close to its place" {
  set_time_limit(120s)
  shift = each(Shift.all)
  route = routes.for_gold(shift)
  var game = routes.new_game(routes.played(shift, routes.delayed(route, each(0, 30))), shift)
  check_labels(game, (80, 24))
  for tick in 1..run.time_limit by 5 {
    routes.follow(edit game, route, until: tick)
    check_labels(game, (80, 24))
    if game.phase is :over { break }
    if tick % 200 == 1 { check_map(game, (80, 24)) }
  }

  check_map(game, (80, 24))
}

type Detour = List<(Command, Wait)> where it.size <= 6
type Wait = Int where 0 <= it < 40
type Spare = Int where 0 <= it <= 40

test "wherever he goes, at 80 by 24 or more, every label shows whole, close to its place" (
  shift: Shift,
  leaves_at: run.Tick,
  detour: Detour,
  spare: (Spare, Spare),
) {
  size = (80 + spare.0, 24 + spare.1 / 2)
  var game = routes.new_game(routes.gold_run(shift), shift)
  routes.follow(edit game, routes.for_gold(shift), until: leaves_at)
  for (command, wait) in detour {
    routes.follow(edit game, [(game.attempt.now, command)], until: game.attempt.now + 1 + wait)
    check_labels(game, size)
  }

  check_map(game, size)
}
