import ./body { body_at }
import ./camera
import ./run { Run }
import ./scenery

// Returns how many rows of an 80 by 21 view he shows in, with the camera on him.
fn rows_shown(height: body.Height, look: Look) -> Int {
  standing = Porter(body_at(-5500, 0, height))
  var empty = Picture(80, 21, camera.following(standing), scenery.stone)
  scenery.paint(edit empty, Run())
  var canvas = copy empty
  paint(edit canvas, standing, 0, look)

  var rows = Set<Int>()
  for row in 0..canvas.height {
    for column in 0..canvas.width {
      if canvas.get(column, row) != empty.get(column, row) { rows.add(row) }
    }
  }

  rows.size
}

test "he can be seen at any size, and looks larger when he is, despite the zoom" {
  look = each(Look.all)
  expect 2
    <= rows_shown(25, look)
    < rows_shown(450, look)
    < rows_shown(1800, look)
    < rows_shown(3600, look)
}
