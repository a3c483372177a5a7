// Paints the porter or his ghost, stretched to fill his outline.
import ./picture { Picture, Rgb, blend }
import ./porter { Porter }

pub type Look = solid | ghostly

pub const ghost_color = 0xd8f0ff

// Each drawing faces right. Its last two rows are his feet in the two halves of a stride.
const large: List<Text> = [
  " rrr ",
  " ggg ",
  " hfe ",
  " fff ",
  "rrrgr",
  "rrrrr",
  "rrrgr",
  "wrrrw",
  " bbb ",
  " b b ",
  " b b ",
  " kkkk",
  "kk  k",
]

const medium: List<Text> = [" r ", " ff", "rrr", "rgw", "bb ", "bb ", "kk ", "k k"]
const small: List<Text> = ["ff", "rr", "rg", "b ", " b"]
const tiny: List<Text> = ["f", "r", "b", "w"]

table ink(letter: u8) -> Rgb? {
  'r'  => 0xf83c3c
  'g'  => 0xffd850
  'f'  => 0xffd0a8
  'h'  => 0x905830
  'e'  => 0xe8b090
  'w'  => 0xffffff
  'b'  => 0x6888e8
  'k'  => 0xc0c0d0
  else => none
}

pub fn paint(edit canvas: Picture, porter: Porter, now: Size, look: Look) {
  outline = porter.body.outline()
  width = max(canvas.length(outline.right - outline.left), 1)
  full_height = canvas.length(outline.top - outline.bottom)
  is_knocked_out = porter.activity is :knocked_out(_)
  height = max(if is_knocked_out { full_height / 3 } else { full_height }, 2)
  (left, top) = (canvas.column(porter.body.x) - width / 2, canvas.row(porter.body.y) - height)

  drawing = match width {
    1 => tiny
    2 => small
    3 | 4 => medium
    else => large
  }

  is_moving = porter.is_running or porter.activity is :approaching(_) | :climbing(_)
  feet = drawing.size - 2
  for row in 0..height {
    line = stretch(row, height, feet + 1)
    letters = drawing[if line == feet and is_moving { feet + now / 3 % 2 } else { line }]
    for column in 0..width {
      color = ink(letters[stretch(column, width, letters.size)]) else continue
      x = left + if porter.facing is :right { column } else { width - 1 - column }
      paint_pixel(edit canvas, x, top + row, color, look)
    }
  }

  if is_knocked_out {
    paint_pixel(edit canvas, left - 1 + now / 2 % (width + 2), top - 2, 0xffd850, look)
  }
}

// Returns the place in a drawing that's under the middle of a pixel.
fn stretch(pixel: Int, pixels: Int, drawn: Int) -> Int { (2 * pixel + 1) * drawn / (2 * pixels) }

fn paint_pixel(edit canvas: Picture, column: Int, row: Int, color: Rgb, look: Look) {
  behind = canvas.get(column, row) else return
  canvas.set(column, row, match look {
    :solid => color
    :ghostly => blend(behind, ghost_color, 60)
  })
}
