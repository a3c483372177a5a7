// What each key on the keyboard does, and the line that lists them.
import extra/term_ui as ui
import extra/tui
import ./app { App }
import ./porter { Command }
import ./shifts

// Returns whether the key is one of the game's.
pub fn press(edit game: App, key: tui.Key) -> Bool {
  match key {
    :char('m' | 'M' | 'p' | 'P') | :escape => game.toggle_pause()
    :char('b' | 'B') => game.go_back()
    :char('r' | 'R') => game.restart()
    :char(digit) if digit is '1'..='4' => game.choose(shifts.numbered(Int(digit) - Int('0')))
    :char('q' | 'Q') => ui.quit()
    else => game.steer(command_for(key) else return false)
  }

  true
}

table command_for(key: tui.Key) -> Command? {
  :left or :char('a') or :char('A')  => :left
  :right or :char('d') or :char('D') => :right
  :up or :char('w') or :char('W')    => :up
  :down or :char('s') or :char('S')  => :down
  :char(' ')                         => :jump
  else                               => none
}

pub fn help(game: App) -> Text {
  other = if game.is_between_runs() { "1-4 shift" } else { "M map" }
  back = if game.phase is :ready { "" } else { "B back  " }
  "←→ run  Space jump  ↑ climb  ↓ stop/down  {other}  {back}R restart  Q quit"
}
