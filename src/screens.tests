// The game on a screen with no terminal, for other tests to play and read.
import extra/term_ui as ui
import extra/tui { Frame }
import ./app { App }
import ./picture { Rgb, terminal_color }
import ./routes { Script }
import ./run
import ./view

pub type Screen {
  pub game: App,
  pub readonly text: Text = "",
  frame: Frame = Frame((0, 0)),
  session: ui.Session,
}

// The game may have just opened, or be partway through a run.
pub fn Screen.new(take game: App = routes.new_game(), size: (Int, Int) = (80, 24)) -> Screen {
  var screen = Screen { game, session: ui.Session.new(size) }
  screen.wait(screen.game.last_frame)
  screen
}

pub fn Screen.render(edit self) {
  @frame =
    @session.render((edit provider) => with ui.View = edit provider { view.show(edit @game) })
  @text = @frame.text()
}

// Draws the next frame after this long.
pub fn Screen.wait(edit self, time: Duration) {
  @session.advance(time)
  @render()
}

// Presses the keys, and then draws a frame at each tick.
pub fn Screen.play(edit self, keys: Str, ticks: Int) {
  @session.send_keys(keys)
  @render()
  for _ in 0..ticks { @wait(app.tick_time) }
}

// This is `routes.follow`. Only the last frame is drawn, to keep the tests quick.
pub fn Screen.follow(edit self, script: Script, until: Int = run.time_limit) {
  began = @game.last_frame
  routes.follow(edit @game, script, until)
  @wait(@game.last_frame - began)
}

pub fn Screen.has_quit(self) -> Bool { @session.has_quit() }

// The words of a row that are on this color.
pub fn Screen.words_on(self, color: Rgb, row: Int) -> List<Text> {
  pieces = @frame.runs()[row].filter(piece => piece.style.background == terminal_color(color))
  pieces.flat_map(piece => piece.text.words().map(word => "{word}"))
}

// The rest read the parts of the screen, from the top down.

pub fn Screen.top_line(self) -> Str { @text.lines()[0] }

pub fn Screen.clock(self) -> Str { @top_line().words().first() else panic("there's a clock") }

// The rows between the top line and the map, with single spaces between their words.
pub fn Screen.shift_rows(self, count: Int) -> List<Text> {
  @text.lines()[1..1 + count].map(line => line.words().list().join(" "))
}

// The rows between the shift's name and the map's hints or the bottom line, in a run or a pause.
pub fn Screen.hotel(self) -> Text {
  @text.lines()[2..if @game.phase is :running { 22 } else { 17 }].join("\n")
}

// The message, which is just above the line of keys.
pub fn Screen.bottom_line(self) -> Str {
  lines = @text.lines()
  lines[lines.size - 2].trim()
}
