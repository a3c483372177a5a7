import ./geometry { Rect }
import ./picture { terminal_color }
import ./routes
import ./run
import ./screens { Screen }
import ./shifts { Shift }

// The picture of the hotel.

// Draws just the hotel and its labels.
pub fn hotel_frame(game: App, size: (Int, Int)) -> Frame {
  var frame = Frame(size)
  draw_hotel(edit frame, game)
  frame
}

// This is large enough for a pixel to be about 6 cm.
const wide = (240, 70)

// Draws the hotel, and returns the color of each pixel that no label covers, by (column, row).
fn pixels_of(game: App) -> Map<(Int, Int), tui.Color> {
  var pixels = Map<(Int, Int), tui.Color>()
  for row, runs in hotel_frame(game, wide).runs() {
    var column = 0
    for piece in runs {
      (ink, paper) = (piece.style.color, piece.style.background)
      for glyph in piece.text.chars {
        if not piece.style.bold {
          pixels[(column, 2 * row)] = if glyph == '▀' { ink } else { paper }
          pixels[(column, 2 * row + 1)] = if glyph == '▄' { ink } else { paper }
        }

        column += 1
      }
    }
  }

  pixels
}

// Whether the pixels reach each edge of the outline, to within one pixel, and go no further.
fn fills(pixels: [(Int, Int)], outline: Rect, game: App) -> Bool {
  canvas = Picture(wide.0, wide.1, game.camera, scenery.stone)
  (columns, rows) = (pixels.map(pixel => pixel.0).sorted(), pixels.map(pixel => pixel.1).sorted())
  not pixels.is_empty()
    and [
      columns[0] - canvas.column(outline.left),
      columns[pixels.size - 1] + 1 - canvas.column(outline.right),
      rows[0] - canvas.row(outline.top),
      rows[pixels.size - 1] + 1 - canvas.row(outline.bottom),
    ].all(error => error.abs() <= 1)
}

// The player stays where he starts.
fn watching(best: run.Run?, ticks: Int) -> App {
  var game = routes.new_game(best)
  routes.follow(edit game, [(0, :jump)], until: ticks)
  game
}

test "the ghost is painted where it is and at its own size, and so is the player" {
  // The ghost is in the lobby, in the air over the trolley, and then further down the corridor.
  ticks = each(10, 32, 48)
  (alone, racing) = (watching(none, ticks), watching(routes.one_key_run(), ticks))
  (without, with_ghost) = (pixels_of(alone), pixels_of(racing))
  changed =
    with_ghost.keys().filter(at => without.has(at) and without.get(at) != with_ghost.get(at))
  rival = racing.rival else panic("there's a best run")
  expect rival.run.porter.body.x > racing.attempt.porter.body.x + 1500
  expect fills(changed, rival.run.porter.body.outline(), racing)

  // These are the colors of his coat and cap, and of his shoes.
  uniform = [terminal_color(0xf83c3c), terminal_color(0xc0c0d0)]
  player = with_ghost.keys().filter(at => uniform.any(color => with_ghost.get(at) == color))
  expect fills(player, racing.attempt.porter.body.outline(), racing)
}

test "a shelf that the player breaks is gone from the screen, and one that the ghost breaks isn't" {
  is_player = each(true, false)
  onto_shelf: routes.Script = [(0, :jump), (9, :left)]
  var game = routes.new_game(routes.played(:day, if is_player { [] } else { onto_shelf }))
  routes.follow(edit game, if is_player { onto_shelf } else { [(0, :jump)] }, until: 34)

  canvas = Picture(wide.0, wide.1, game.camera, scenery.stone)
  color = pixels_of(game).get((canvas.column(-3400), canvas.row(650)))
  expect color is not none and (color == terminal_color(0xe0c090)) != is_player
}

// The screen as a whole.

test "a screen of any size can be drawn" {
  var screen = Screen(size: (each(0, 1, 7, 250), each(0, 1, 4, 9, 70)))
  screen.play("d ", 2)
  expect screen.game.attempt.now == 2
}

test "with the longest words, it all fits in 80 by 24, and the map has every room and the porter" {
  (delays, standing) = each(([400, 320, 240, 240], ": bronze"), ([880, 480, 400, 320], ": 4 keys"))
  bests = Shift.all.map(shift => {
    routes.played(shift, routes.delayed(routes.for_gold(shift), delays[Int(shift)]))
  })

  screen = Screen(routes.game_with(bests, each(Shift.all)))
  expect screen.shift_rows(1)[0].count(standing) == 4
  expect not screen.text.contains("…") and screen.text.lines()[23].contains("Q quit")
  map = screen.text.lines()[4..17].join("\n")
  expect ["1", "2", "3", "4", "5", "you"].all(label => map.count(label) == 1)
  expect not "<>^v".chars.any(arrow => map.contains("{arrow}"))
}

test "the map lists the chosen shift's hints in full, in its own order" {
  shift = each(Shift.all)
  var screen = Screen(routes.new_game(shift: shift))
  if each(true, false) { screen.play(" m", 0) }
  listed = hints.order(shift).map(room => " {room.number()}  {hints.hint(shift, room)}")
  expect screen.text.lines()[17..22].join("\n") == listed.join("\n")
}
