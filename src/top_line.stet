// The clock, the five rooms, and as much else as there's room for.
import extra/term_ui as ui
import extra/tui { Style }
import ./app { App }
import ./badges { badge, room_badge }
import ./rooms { Room }
import ./run { Run }
import ./words

const gap = 2
const red = 0xff6060

// The clock and the rooms are always shown, and always take this many columns.
const fixed_columns = " 60.00 ".size + gap + Room.all.size * " 1 ".size

// Something that's left out if the window is narrow. One that fills the row is at its far end.
data Part { text: Text, is_bold: Bool = true, width: ui.Length = :auto }

pub fn show(game: App) {
  ui.with_size(height: :auto, (columns, _) => ui.row(gap: gap, () => {
    show_clock(game.attempt)
    show_rooms(game.attempt)
    for part in those_that_fit(parts(game), columns - fixed_columns) {
      ui.label(part.text, style: Style { bold: part.is_bold }, align: :right, width: part.width)
    }
  }))
}

fn show_clock(attempt: Run) {
  ticks_left = run.time_limit - attempt.now
  color = if ticks_left < 10 * run.ticks_per_second { red } else { badges.white }
  ui.label(" {words.seconds(ticks_left).pad_start(5)} ", style: badge(color))
}

fn show_rooms(attempt: Run) {
  ui.row(
    () => for room in Room.all {
      mark = if attempt.has_delivered(room) { " ✓ " } else { " {room.number()} " }
      ui.label(mark, style: room_badge(attempt, room))
    }
  )
}

// The most important comes first.
fn parts(game: App) -> List<Part> {
  body = game.attempt.porter.body
  var all: List<Part> = [
    Part { text: words.height(body.height) },
    Part { text: words.weight(body.milligrams()) },
  ]
  if body.posture is :squeezing { all.push(Part { text: "squeezing", is_bold: false }) }
  all.push(Part { text: words.heading(game), width: :fill })
  all
}

// The first part that doesn't fit is left out whole, and so is all that follows it.
fn those_that_fit(take wanted: List<Part>, columns: Int) -> List<Part> {
  while not wanted.is_empty() and wanted.sum(part => gap + part.text.char_count()) > columns {
    _ = wanted.pop()
  }

  wanted
}
