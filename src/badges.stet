// The style of whatever stands out on the screen, which is dark letters on a bright color.
import extra/tui { Style }
import ./picture { Rgb, terminal_color }
import ./rooms { Room }
import ./run { Run }
import ./scenery

pub const white = 0xffffff

pub fn badge(color: Rgb) -> Style {
  Style { color: terminal_color(scenery.stone), background: terminal_color(color), bold: true }
}

pub fn room_badge(attempt: Run, room: Room) -> Style {
  badge(if attempt.has_delivered(room) { scenery.green } else { scenery.gold })
}
