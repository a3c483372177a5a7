// The five rooms that are waiting for keys. Each is placed so that getting there takes a size.
import ./geometry { Rect }
import ./hotel

pub table Room | x: Int  | y: Int            | door_height: Int | hint: Str {
  mouse_hole   | 21_200  | 0                 | 600              | "Run to the far end, and you'll be small enough to squeeze in."
  top_shelf    | -3500   | 3250              | 1100             | "Climb the far shaft while you're small, and ride the duct back."
  perch        | 10_500  | 2100              | 550              | "Enter the corridor small, and stop on the vent to ride its draft."
  balcony      | -14_800 | 0                 | 4000             | "Go out by the cellar and back by the corridor. Leap the gap at 3 m."
  vault        | -11_000 | hotel.vault_floor | 2300             | "Drop down the gap when you weigh more than 250 kg."
}

pub fn Room.number(self) -> Int { Int(self) + 1 }

pub fn Room.door(self) -> Rect {
  half_width = @door_height * 3 / 10
  Rect(@x - half_width, @x + half_width, @y, @y + @door_height)
}
