// The ladders that join the corridor to the service passages. Each has a trapdoor at its top.
import ./body { Body }
import ./hotel

pub data Ladder { x: Int, bottom: Int, top: Int }

pub const layout = [
  Ladder { x: -1300, bottom: hotel.cellar_floor, top: 0 },
  Ladder { x: 12_000, bottom: hotel.cellar_floor, top: 0 },
  Ladder { x: 19_000, bottom: hotel.cellar_floor, top: 0 },
  Ladder { x: 19_000, bottom: 0, top: hotel.duct_floor },
]

pub fn Ladder.passes_through(self, body: Body) -> Bool {
  body.x == @x and @bottom <= body.y <= @top
}

pub type Way = up | down
pub data Climb { ladder: Ladder, way: Way }

pub fn Climb.goal(self) -> Int {
  match @way {
    :up => @ladder.top
    :down => @ladder.bottom
  }
}

// Finds a ladder that's no further to his side than `reach`, and leads that way from his level.
pub fn find_climb(body: Body, way: Way, reach: Int) -> Climb? {
  for ladder in layout {
    climb = Climb { ladder, way }
    is_near = (ladder.x - body.x).abs() <= reach and ladder.bottom <= body.y <= ladder.top
    if is_near and body.y != climb.goal() { return climb }
  }

  none
}
