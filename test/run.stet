// Types into the built program, PROGRAM, on a terminal of its own, and checks what it draws.
//
// Keep this to starting, a key or two and quitting. Test whole screens with a ui.Session.
import exec
import file_details
import io
import net
import tasks
import extra/tui

// Plays the program's output on `screen`, which is a terminal emulator, until that shows `text`.
fn wait_for(terminal: net.Conn, edit screen: tui.Pane, text: Str) {
  while not screen.frame(0).text().contains(text) {
    output = tasks.limit_waits(10s, () => terminal.next()) catch _ { none }
    _ = screen.push(output else panic("it didn't show {text}, but {screen.frame(0).text()}"))
  }
}

// Expects the game to open with `opening` on its bottom line, and then moves, pauses and quits.
fn play(arguments: [Text], opening: Str) {
  program = Env.get("PROGRAM") else panic("PROGRAM isn't set")
  command = exec.any_command(["{program}"] + arguments)
  options = exec.Start {
    input: :terminal,
    output: :terminal,
    rows: 24,
    columns: 80,
    // This keeps the game away from the real ghost of whoever runs the script.
    settings: [exec.EnvVar { name: "XDG_STATE_HOME", value: "state" }],
    input_permit: exec.any_input(),
  }

  :started(child) = exec.start(command, options) else panic("it didn't start")
  terminal = Exec.stream(child, :input) else panic("it has no terminal")
  var screen = tui.Pane.new(80, 24, 0)
  wait_for(terminal, edit screen, opening)
  terminal.add("d".bytes)
  wait_for(terminal, edit screen, "No room that way")
  terminal.add("\x1b".bytes)
  wait_for(terminal, edit screen, "Paused")
  terminal.add("q".bytes)

  // Read to the end, since it can't end while the terminal's buffer is full.
  while tasks.limit_waits(10s, () => terminal.next()) is not none {}
  if not exec.wait_for_end(child) is :exited(0) { panic("it didn't end cleanly") }
}

// Only the built program is held to the limits in package.stet, so this also checks that they let
// it find out whether it can save.
fn main() {
  play([], "The corridor shrinks you")

  io.make_folders("games")
  file_details.make_symlink("games/best.json", "sound.json")
  file_details.make_symlink("gone/best.json", "broken.json")
  play(["--ghost", "games/best.json"], "The corridor shrinks you")
  play(["--ghost", "sound.json"], "The corridor shrinks you")
  play(["--ghost", "broken.json"], "Records can't be saved")
  if io.list_names("games").size > 0 or io.exists("gone") { panic("it left a file behind") }
}
