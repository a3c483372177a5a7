// A way round each shift. Each hint takes up where the one before it left him, and fits in 80
// columns after its room's number.
import ./rooms { Room }
import ./shifts { Shift }

pub table order(shift: Shift) -> [Room; 5] {
  :day          => [:mouse_hole, :top_shelf, :perch, :balcony, :vault]
  :night        => [:perch, :mouse_hole, :top_shelf, :balcony, :vault]
  :countdown    => [:vault, :balcony, :perch, :top_shelf, :mouse_hole]
  :fussy_guests => [:balcony, :top_shelf, :perch, :mouse_hole, :vault]
}

pub fn hint(shift: Shift, room: Room) -> Str {
  match shift {
    :day => by_day(room)
    :night => by_night(room)
    :countdown => counting_down(room)
    :fussy_guests => for_fussy_guests(room)
  }
}

table by_day(room: Room) -> Str {
  :mouse_hole => "Run to the far end, and you'll be small enough to squeeze in."
  :top_shelf  => "Climb the far shaft while you're small, and ride the duct back."
  :perch      => "Enter the corridor small, and stop on the vent to ride its draft."
  :balcony    => "Go out by the cellar and back by the corridor. Leap the gap at 3 m."
  :vault      => "Drop down the gap when you weigh more than 250 kg."
}

table by_night(room: Room) -> Str {
  :perch      => "Run down the corridor, and stop on the vent to ride its draft."
  :mouse_hole => "Run on to the far end, and you'll be small enough to get in."
  :top_shelf  => "Run back. Grow by the cellar and the middle ladder. Jump up the shelves."
  :balcony    => "Out by the cellar, up the far ladder, and back to leap the gap."
  :vault      => "Drop down the gap when you weigh more than 250 kg."
}

table counting_down(room: Room) -> Str {
  :vault      => "Out by the cellar, up the middle ladder, and back to drop down the gap."
  :balcony    => "Jump out by the barrels, climb to the lobby, and leap the gap."
  :perch      => "Leap back. Shrink by the middle ladder, then the duct. Stop on the vent."
  :top_shelf  => "Run on, climb the far shaft, and ride the duct back."
  :mouse_hole => "Run to the far end, and you'll be small enough to get in."
}

// He'll never be heavy enough again, so both of the hints that a giant sees mention the boards.
table for_fussy_guests(room: Room) -> Str {
  :balcony    => "Leap the gap. Then drop down it, to break the boards as a giant."
  :top_shelf  => "Break the boards as a giant. Then climb the far shaft and run the duct."
  :perch      => "Go down the middle ladder, back by the cellar, and stop on the vent."
  :mouse_hole => "Run on to the far end, and you'll be under 15 cm."
  :vault      => "Run back, and drop through the broken boards at 60 cm or less."
}
