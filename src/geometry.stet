// The hotel is seen from the side, and measured in whole millimeters. x grows toward the far end of
// the corridor, and y grows upward from its carpet.

// It includes its left and bottom edges and not the other two, so rectangles can touch without
// overlapping.
pub data Rect { left: Int, right: Int, bottom: Int, top: Int }

pub fn Rect.new(left: Int, right: Int, bottom: Int, top: Int) -> Rect {
  Rect { left, right, bottom, top }
}

pub fn Rect.has(self, x: Int, y: Int) -> Bool { @left <= x < @right and @bottom <= y < @top }

pub fn Rect.overlaps(self, other: Rect) -> Bool {
  @left < other.right and other.left < @right and @bottom < other.top and other.bottom < @top
}

expect Rect(0, 10, 0, 10).overlaps(Rect(9, 20, 9, 20))
expect not Rect(0, 10, 0, 10).overlaps(Rect(10, 20, 0, 10))
expect not Rect(0, 10, 0, 10).overlaps(Rect(0, 10, 10, 20))
