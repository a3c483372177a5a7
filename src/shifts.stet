// The four shifts. Saved ghosts depend on their starting heights and on what their doors refuse, so
// neither may ever change.
import ./body { Height }
import ./rooms { Room }

pub table Shift | title: Str     | starting_height: Height {
  day           | "Day"          | 1800
  night         | "Night"        | 550
  countdown     | "Countdown"    | 1800
  fussy_guests  | "Fussy guests" | 3600
}

// The key that chooses a shift, and what `--shift` calls it.
pub type Number = Int where 1 <= it <= 4

pub fn Shift.number(self) -> Number { Int(self) + 1 }

pub fn numbered(number: Number) -> Shift { Shift.all[number - 1] }

// Why a door won't take its key. The heights are in millimeters.
pub type Refusal = out_of_turn(next: Room) | too_tall(most: Int) | too_short(least: Int)

// Each shift's rule. `height` is his full height, and `has_key` says which rooms have their keys.
pub fn Shift.refusal(self, room: Room, height: Height, has_key: fn(Room) -> Bool) -> Refusal? {
  match self {
    :day | :night => none
    :countdown => {
      next = try Room.all.last_where(each => not has_key(each))
      if next.number() > room.number() { :out_of_turn(next) } else { none }
    }
    :fussy_guests => complaint(room, height)
  }
}

// What a fussy guest has against a porter of this height.
fn complaint(room: Room, height: Height) -> Refusal? {
  match room {
    :mouse_hole if height > 150 => :too_tall(150)
    :top_shelf if height < 800 => :too_short(800)
    :vault if height > 600 => :too_tall(600)
    else => none
  }
}
