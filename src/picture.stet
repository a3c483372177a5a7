// A grid of square pixels, two to a terminal cell, that's painted in the hotel's coordinates.
import extra/tui { Frame, Style }
import ./camera { Camera }
import ./geometry { Rect }

// 0xRRGGBB.
pub type Rgb = Int where 0 <= it <= 0xffffff

// It's far outside any screen, and any part of the hotel.
const far = 1_000_000_000

pub type Picture {
  pub readonly width: Size,
  pub readonly height: Size,
  pixels: List<Rgb>,
  pixels_per_mm: F64,
  // The pixel at the hotel's (0, 0). It's whole, so that scenery doesn't shimmer as it scrolls.
  origin: (Int, Int),
}

fn nearest(number: F64) -> Int { (number + 0.5).floor().to_int_clamped(-far, far) }

pub fn Picture.new(columns: Size, rows: Size, camera: Camera, color: Rgb) -> Picture {
  (width, height) = (columns, rows * 2)
  scale = min(F64(width) / camera.width, F64(height) / camera.height)
  Picture {
    width,
    height,
    pixels: List.filled(width * height, color),
    pixels_per_mm: scale,
    origin: (width / 2 - nearest(camera.x * scale), height / 2 + nearest(camera.y * scale)),
  }
}

pub fn Picture.length(self, mm: Int) -> Int { nearest(F64(mm) * @pixels_per_mm) }
pub fn Picture.column(self, x: Int) -> Int { @origin.0 + @length(x) }
pub fn Picture.row(self, y: Int) -> Int { @origin.1 - @length(y) }

pub fn Picture.get(self, column: Int, row: Int) -> Rgb? {
  if 0 <= column < @width and 0 <= row < @height { @pixels[row * @width + column] } else { none }
}

pub fn Picture.set(edit self, column: Int, row: Int, color: Rgb) {
  if 0 <= column < @width and 0 <= row < @height { @pixels[row * @width + column] = color }
}

// Asks `color_at` about the middle of each pixel in the area. However thin the area is, it gets
// one.
pub fn Picture.paint(edit self, area: Rect, color_at: fn(Int, Int) -> Rgb) {
  (left, top) = (@column(area.left), @row(area.top))
  (right, bottom) = (max(@column(area.right), left + 1), max(@row(area.bottom), top + 1))
  for row in max(top, 0)..min(bottom, @height) {
    y = nearest((F64(@origin.1 - row) - 0.5) / @pixels_per_mm)
    for column in max(left, 0)..min(right, @width) {
      x = nearest((F64(column - @origin.0) + 0.5) / @pixels_per_mm)
      @set(column, row, color_at(x, y))
    }
  }
}

pub fn Picture.fill(edit self, area: Rect, color: Rgb) { @paint(area, (_, _) => color) }

// Repaints each pixel of `color` that's beside one of another color.
pub fn Picture.trim_edges(edit self, color: Rgb, trim: Rgb) {
  var edges = List<(Int, Int)>()
  for row in 0..@height {
    for column in 0..@width {
      if @get(column, row) != color { continue }
      neighbors = [(column - 1, row), (column + 1, row), (column, row - 1), (column, row + 1)]
      if neighbors.any(((x, y)) => @get(x, y) is some(other) and other != color) {
        edges.push((column, row))
      }
    }
  }

  for (column, row) in edges { @set(column, row, trim) }
}

fn channels(color: Rgb) -> (Int, Int, Int) { (color >> 16, (color >> 8) & 255, color & 255) }

pub fn blend(under: Rgb, over: Rgb, percent: Int) -> Rgb {
  require 0 <= percent <= 100

  (a, b) = (channels(under), channels(over))
  red = a.0 + (b.0 - a.0) * percent / 100
  green = a.1 + (b.1 - a.1) * percent / 100
  blue = a.2 + (b.2 - a.2) * percent / 100
  (red << 16) | (green << 8) | blue
}

fn brightness(color: Rgb) -> Int {
  (red, green, blue) = channels(color)
  max(red, max(green, blue))
}

pub fn terminal_color(color: Rgb) -> tui.Color {
  (red, green, blue) = channels(color)
  :rgb(u8(red), u8(green), u8(blue))
}

// The brighter pixel is always the ink, so a terminal without colors still shows a drawing.
fn cell(upper: Rgb, lower: Rgb) -> (Str, Rgb, Rgb) {
  if upper == lower {
    return (if brightness(upper) >= 140 { "█" } else { " " }, upper, upper)
  }

  if brightness(upper) >= brightness(lower) { ("▀", upper, lower) } else { ("▄", lower, upper) }
}

pub fn Picture.put_on(self, edit frame: Frame) {
  for row in 0..@height / 2 {
    for column in 0..@width {
      upper = 2 * row * @width + column
      (glyph, ink, paper) = cell(@pixels[upper], @pixels[upper + @width])
      frame.put(column, row, glyph, Style {
        color: terminal_color(ink),
        background: terminal_color(paper),
      })
    }
  }
}

expect blend(0x000000, 0xc86400, 50) == 0x643200

test "an area is clipped to the picture, and a thin one still shows" {
  var picture = Picture(4, 2, Camera { x: 0.0, y: 0.0, width: 400.0, height: 400.0 }, 0x000000)
  picture.fill(Rect(100, 9000, -9000, 100), 0xffffff)
  picture.fill(Rect(-200, 0, -1, 0), 0xffffff)
  var frame = Frame((4, 2))
  picture.put_on(edit frame)
  expect frame.text().lines() == ["   ▄", "▀▀ █"]
}
