import ./routes
import ./screens { Screen }

const white = 0xffffff
const red = 0xff6060
const green = 0x58c878
const gold = 0xffc83c

test "the clock turns red for the last ten seconds" {
  (tick, clock, color) = each((1500, "10.00", white), (1501, "9.97", red))
  var screen = Screen()
  screen.follow([(0, :jump)], until: tick)
  expect screen.clock() == clock and screen.words_on(color, row: 0) == [clock]
}

test "a first key is announced, and its room turns green on the top line and in the map's list" {
  var screen = Screen()
  screen.follow(routes.for_one_key, until: 170)
  expect screen.bottom_line() == "Room 1 has its key! Delivered at 5.37 s."
  expect screen.words_on(green, row: 0) == ["✓"]
  expect screen.words_on(gold, row: 0) == ["2", "3", "4", "5"]

  screen.play("m", 0)
  expect screen.text.lines()[17] == " 1  Delivered at 5.37 s"
  expect screen.words_on(green, row: 17) == ["1"] and screen.words_on(gold, row: 18) == ["2"]
}
