// The five rooms that are waiting for keys. Each is placed so that getting there takes a size.
import ./geometry { Rect }
import ./hotel

pub table Room | x: Int  | y: Int            | door_height: Int {
  mouse_hole   | 21_200  | 0                 | 600
  top_shelf    | -3500   | 3250              | 1100
  perch        | 10_500  | 2100              | 550
  balcony      | -14_800 | 0                 | 4000
  vault        | -11_000 | hotel.vault_floor | 2300
}

pub fn Room.number(self) -> Int { Int(self) + 1 }

pub fn Room.door(self) -> Rect {
  half_width = @door_height * 3 / 10
  Rect(@x - half_width, @x + half_width, @y, @y + @door_height)
}
