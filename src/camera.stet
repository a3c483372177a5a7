// Chooses the part of the hotel that's on the screen.
import ./body
import ./hotel
import ./porter { Porter }

// The middle of the view, and the least that it has to show, in millimeters.
pub data Camera { x: F64, y: F64, width: F64, height: F64 }

pub const whole_hotel = Camera {
  x: F64(hotel.west_wall + hotel.east_wall) / 2.0,
  y: F64(hotel.vault_floor + hotel.roof) / 2.0,
  width: F64(hotel.east_wall - hotel.west_wall + 1500),
  height: F64(hotel.roof - hotel.vault_floor + 1400),
}

// It looks ahead of him, and zooms by less than he changes, so that he's still seen to shrink.
pub fn following(porter: Porter) -> Camera {
  size = F64(porter.body.height) / F64(body.usual_height)
  width = (15_000.0 * size.sqrt()).clamp(5600.0, 22_000.0)
  Camera {
    x: F64(porter.body.x) + F64(porter.facing.sign) * width * 0.2,
    y: F64(porter.body.y) + width * 0.11,
    width,
    height: width / 2.0,
  }
}

pub fn Camera.glide_toward(edit self, goal: Camera) {
  @x = approach(@x, goal.x, 0.14)
  @y = approach(@y, goal.y, 0.2)
  @width = approach(@width, goal.width, 0.16)
  @height = approach(@height, goal.height, 0.16)
}

fn approach(from: F64, to: F64, share: F64) -> F64 {
  if (to - from).abs() < 1.0 { to } else { from + (to - from) * share }
}
