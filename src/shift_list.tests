import ./routes
import ./screens { Screen }

test "before a run, it lists the shifts, and the chosen one's rule, best run and medal times" {
  bronze = routes.played(:fussy_guests, routes.delayed(routes.for_gold(:fussy_guests), 240))
  bests = [routes.one_key_run(), routes.gold_run(:night), bronze]
  var screen = Screen(routes.game_with(bests, :night))
  (key, expected) = each<(Str, List<Text>)>(
    (
      "1",
      [
        "[1 Day: 1 key] 2 Night: gold 3 Countdown: - 4 Fussy guests: bronze",
        "Any order, any size. You start at 1.8 m.",
        "Best: 1 key in 5.37 s, no medal. Gold 35 s, silver 42 s, bronze for all keys.",
      ],
    ),
    (
      "2",
      [
        "1 Day: 1 key [2 Night: gold] 3 Countdown: - 4 Fussy guests: bronze",
        "Any order, any size. You start at 55 cm.",
        "Best: 5 keys in 44.70 s, gold. Gold 46 s, silver 53 s, bronze for all keys.",
      ],
    ),
    (
      "3",
      [
        "1 Day: 1 key 2 Night: gold [3 Countdown: -] 4 Fussy guests: bronze",
        "The keys go in the order 5, 4, 3, 2, 1.",
        "No best run yet. Gold 51 s, silver 56 s, bronze for all keys.",
      ],
    ),
    (
      "4",
      [
        "1 Day: 1 key 2 Night: gold 3 Countdown: - [4 Fussy guests: bronze]",
        "Be 15 cm or less at room 1, 80 cm or more at room 2, 60 cm or less at room 5.",
        "Best: 5 keys in 57.67 s, bronze. Gold 51 s, silver 56 s, bronze for all keys.",
      ],
    ),
  )
  screen.play(key, 0)
  expect screen.shift_rows(3) == expected and screen.text.contains("1-4 shift")
}

test "after a run, the list has the better of it and the old best, and the ghost is the old best" {
  (old_delay, delay, lead) =
    each((104, 103, "0.03 s ahead of the ghost"), (103, 104, "0.03 s behind the ghost"))
  route = routes.for_gold(:day)
  var screen = Screen(routes.new_game(routes.played(:day, routes.delayed(route, old_delay))))
  screen.follow(routes.delayed(route, delay))
  rows = screen.shift_rows(3)
  expect rows[0] == "[1 Day: gold] 2 Night: - 3 Countdown: - 4 Fussy guests: -"
  expect rows[2].starts_with("Best: 5 keys in 35.00 s, gold.") and screen.text.count(lead) == 5
}
