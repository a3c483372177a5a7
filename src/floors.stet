// The thin floors: shelves, old boards and trapdoors. The porter passes them from below and from
// the side, and lands on them from above. So one that's put back can never hold him inside it.
import ./body { Body }
import ./geometry { Rect }
import ./hotel

const kilogram = 1_000_000

// Rooms open onto shelves, so shelves are mended, or breaking one could spoil a run for good.
pub table Material | max_milligrams: Int? | is_mended: Bool {
  shelf            | 20 * kilogram        | true
  boards           | 250 * kilogram       | false
  trapdoor         | none                 | false
}

pub data Floor { material: Material, left: Int, right: Int, y: Int }

pub const count = 11

pub const layout: [Floor; count] = [
  // The luggage rack in the lobby. Its top shelf reaches under the chute.
  Floor { material: :shelf, left: -4200, right: -2600, y: 650 },
  Floor { material: :shelf, left: -4200, right: -2600, y: 1300 },
  Floor { material: :shelf, left: -4200, right: -2600, y: 1950 },
  Floor { material: :shelf, left: -4200, right: -2600, y: 2600 },
  Floor { material: :shelf, left: -4200, right: -400, y: 3250 },
  // Beside the corridor's floor vent.
  Floor { material: :shelf, left: 9600, right: 11_200, y: 2100 },
  Floor { material: :boards, left: hotel.gap_left, right: hotel.gap_right, y: hotel.cellar_floor },
  Floor { material: :trapdoor, left: -2400, right: -200, y: 0 },
  Floor { material: :trapdoor, left: 11_540, right: 12_460, y: 0 },
  Floor { material: :trapdoor, left: 18_770, right: 19_230, y: 0 },
  Floor { material: :trapdoor, left: 18_770, right: 19_230, y: hotel.duct_floor },
]

// Four seconds.
pub const ticks_to_mend = 120

pub type Condition = whole | broken(ticks_ago: Int)

// The condition of each floor in `layout`.
pub type Floors { pub readonly conditions: [Condition; count] }

pub fn Floors.new() -> Floors { Floors { conditions: [:whole; count] } }

fn Floor.is_under(self, outline: Rect) -> Bool {
  @y <= outline.bottom and @left < outline.right and outline.left < @right
}

// Whether some of his width is over the floor, or under it.
pub spec fn is_in_line(floor: Floor, body: Body) -> Bool {
  body.outline().right > floor.left and body.outline().left < floor.right
}

// Whether he'd come to floor `i` if he went straight down.
pub spec fn would_meet(ground: Floors, i: Int, body: Body) -> Bool {
  0 <= i < count
    and ground.conditions[i] is :whole
    and layout[i].y <= body.y
    and is_in_line(layout[i], body)
}

// Returns how far he could drop before he met a whole floor, or none if there's none under him.
pub fn Floors.drop_below(self, body: Body) -> Int? {
  claim every i in 0..count {
    if would_meet(self, i, body) { result is some(drop) and drop <= body.y - layout[i].y }
  }

  claim if result is some(drop) {
    any i in 0..count { would_meet(self, i, body) and drop == body.y - layout[i].y }
  }

  var nearest: Int? = none
  for index, floor in layout {
    if @conditions[index] is :whole and floor.is_under(body.outline()) {
      drop = body.y - floor.y
      nearest = min(drop, nearest else drop)
    }
  }

  nearest
}

pub spec fn is_overloaded(floor: Floor, body: Body) -> Bool {
  body.y == floor.y and is_in_line(floor, body) and match floor.material {
    :shelf => body.milligrams() > 20_000_000
    :boards => body.milligrams() > 250_000_000
    :trapdoor => false
  }
}

fn Floor.gives_way(self, body: Body) -> Bool {
  claim result == is_overloaded(self, body)

  limit = @material.max_milligrams else return false
  @y == body.y and @is_under(body.outline()) and body.milligrams() > limit
}

// Breaks each floor that he stands on and is too heavy for. Returns what one of them was made of.
pub fn Floors.bear(edit self, body: Body) -> Material? {
  claim every i in 0..count {
    (@conditions[i] is :whole)
      == ((old @conditions)[i] is :whole and not is_overloaded(layout[i], body))
  }

  claim every i in 0..count {
    @conditions[i] == (old @conditions)[i]
      or ((old @conditions)[i] is :whole and @conditions[i] is :broken(0))
  }

  claim (result is none) == (@conditions == old @conditions)

  var broken: Material? = none
  for index in 0..count {
    if @conditions[index] is :whole and layout[index].gives_way(body) {
      @conditions[index] = :broken(0)
      broken = layout[index].material
    }
  }

  broken
}

pub fn Floors.tick(edit self) {
  // Time alone breaks nothing.
  claim every i in 0..count {
    if (old @conditions)[i] is :whole { @conditions[i] is :whole }
  }

  // A shelf is back after four seconds, and nothing else ever is.
  claim every i in 0..count {
    if (old @conditions)[i] is :broken(ticks) {
      if layout[i].material is :shelf and ticks >= 119 {
        @conditions[i] is :whole
      } else {
        @conditions[i] is :broken(later) and later == ticks + 1
      }
    }
  }

  for index in 0..count {
    :broken(ticks_ago) = @conditions[index] else continue
    is_due = layout[index].material.is_mended and ticks_ago + 1 >= ticks_to_mend
    @conditions[index] = if is_due { :whole } else { :broken(ticks_ago + 1) }
  }
}
