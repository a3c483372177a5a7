import ./body { body_at }
import ./routes

// A porter in a hotel of his own, and all that has gone wrong for him.
type Trial { porter: Porter, ground: Floors, now: Size = 0, mishaps: List<Mishap> = [] }

fn Trial.new(x: Int, y: Int, height: Height) -> Trial {
  Trial { porter: Porter(body_at(x, y, height)), ground: Floors() }
}

fn Trial.play(edit self, commands: [Command], ticks: Int) {
  for command in commands { @porter.obey(command) }
  for _ in 0..ticks {
    if @porter.tick(edit @ground, @now) is some(mishap) { @mishaps.push_unique(mishap) }
    @now += 1
  }
}

// Counts the ticks at which a running jump from the lobby would reach the balcony.
fn chances_to_clear_the_gap(height: Height) -> Int {
  var chances = 0
  for run_up in 0..40 {
    var trial = Trial(-5000, 0, height)
    trial.play([:left], run_up)
    trial.play([:jump], 60)
    if trial.porter.body.x < hotel.gap_left and trial.porter.body.y == 0 { chances += 1 }
  }

  chances
}

test "he runs until he's told to stop" {
  var trial = Trial(-6500, 0, 1800)
  trial.play([:right], 15)
  trial.play([:down], 15)
  expect trial.porter.body.x == -3500 and trial.porter.body.y == 0
}

test "only a large porter clears the gap, and he needn't be exact" {
  expect chances_to_clear_the_gap(each(450, 900, 1800)) == 0
  expect chances_to_clear_the_gap(3600) >= 12
}

test "the trolley blocks him until he jumps" {
  var trial = Trial(0, 0, 1800)
  trial.play([:right], 40)
  expect trial.mishaps == [:blocked] and trial.porter.body.x < hotel.trolley.left
  trial.play([:jump], 40)
  expect trial.porter.body.x > hotel.trolley.right
}

test "a jump that's asked for just before he lands counts, and one in midair doesn't" {
  (delay, jumps_again) = each((10, false), (19, true))
  var trial = Trial(-5500, 0, 1800)
  trial.play([:jump], delay)
  trial.play([:jump], 30 - delay)
  expect (trial.porter.body.y > 0) == jumps_again
}

test "a fall of over three meters knocks out all but a tiny porter" {
  (drop, height, is_hurt) = each(
    (5000, 600, false),
    (3001, 601, true),
    (3001, 1800, true),
    (3001, 4616, true),
    (3000, 1800, false),
    (3000, 4616, false),
  )
  var trial = Trial(-5500, drop, height)
  trial.play([], 60)
  expect trial.porter.body.y == 0 and trial.mishaps.has(:fell_hard) == is_hurt
}

// The gap is the longest fall that there is, from the lobby's ceiling to the vault's floor.
test "a fall of any length knocks him out exactly if it's over 3 m and he's over 60 cm" {
  height = each(25, 600, 601, 900, 1800, 2726, 3600, 4616)
  for drop in 500..=hotel.lobby_ceiling - hotel.vault_floor - height by 500 {
    var trial = Trial(-11_000, hotel.vault_floor + drop, height)
    _ = trial.ground.bear(body_at(-11_000, hotel.cellar_floor, 3600))
    while not trial.porter.is_standing { trial.play([], 1) }
    expect trial.porter.body.y == hotel.vault_floor
    expect (trial.porter.activity == :knocked_out(90)) == (drop > 3000 and height > 600)
  }
}

test "a floor that gives way breaks his fall, even at its edge" {
  // He falls 4.2 m down the side of the gap, and gets one foot over the cellar's floor.
  var trial = Trial(-8000, 1000, 3600)
  trial.play([], 12)
  trial.play([:right], 8)
  trial.play([:down], 30)
  expect trial.porter.body.y == hotel.cellar_floor and trial.mishaps == [:blocked, :broke(:boards)]
}

test "he lies still for three seconds, and then does what he was last told" {
  var trial = Trial(-5500, 4000, 1800)
  while trial.mishaps.is_empty() { trial.play([], 1) }
  trial.play([:right, :jump], 90)
  expect trial.porter.body.x == -5500 and trial.porter.body.y == 0
  trial.play([], 1)
  expect trial.porter.body.x > -5500
}

test "nobody is hurt by his own jump" {
  var trial = Trial(-6000, 0, each(601, 1800, 3600, 4500, 6000))
  trial.play([:jump], 60)
  expect trial.mishaps == []
}

test "a heavy porter crashes down through the rack, which breaks his fall" {
  var trial = Trial(-3400, 4000, 1800)
  trial.play([], 90)
  expect trial.porter.body.y == 0 and trial.mishaps == [:broke(:shelf)]
}

test "running doesn't save a shelf from a porter who's too heavy for it" {
  (height, holds) = each((1174, true), (1175, false))
  var trial = Trial(-4100, 650, height)
  trial.play([:right], 5)
  expect (trial.porter.body.y == 650) == holds and trial.mishaps.has(:broke(:shelf)) != holds
}

test "the boards catch everyone who's light enough, however small" {
  var trial = Trial(-10_000, -500, each(25, 450, 799, 1800, 2725))
  trial.play([], 60)
  expect trial.porter.body.y == hotel.cellar_floor and trial.porter.is_standing
  expect trial.ground == Floors()
}

test "the rack can be climbed only at a middling size" {
  (height, y) = each((450, 0), (900, 3250), (1800, 0))
  var trial = Trial(-3400, 0, height)
  for _ in 0..5 { trial.play([:jump], 30) }
  expect trial.porter.body.y == y
}

// The hatches let nobody grow past the last of these heights.
test "whoever is heavy enough to break into the vault can jump out again" {
  var trial = Trial(-10_000, 0, each(2726, 3600, 4616))
  trial.play([], 60)
  expect trial.porter.body.y == hotel.vault_floor and trial.mishaps == [:broke(:boards)]
  for _ in 0..3 { trial.play([:right, :jump], 40) }
  expect trial.porter.body.y == hotel.cellar_floor
}

test "a jump from the top shelf into the corridor starts in it, so walking back restores his size" {
  var trial = Trial(-1000, 3250, 450)
  trial.play([:right, :jump], 40)
  landed = trial.porter.body
  expect landed.x > 3000 and landed.y == 0 and landed.height == 450 * (24_000 - landed.x) / 24_000
  trial.play([:left], 40)
  expect trial.porter.body.x < 0 and trial.porter.body.height == 450
}

test "he runs over a trapdoor unless he's told to go down" {
  var trial = Trial(-3000, 0, 1000)
  trial.play([:right], 30)
  expect trial.porter.body.x > 0 and trial.porter.body.y == 0
}

test "he goes to a nearby ladder from either side, and waits at its end" {
  var trial = Trial(each(-3000, -1300, -100), 0, 1800)
  trial.play([:right, :down], 60)
  expect trial.porter.body.x == -1300 and trial.porter.body.y == hotel.cellar_floor
  trial.play([:up], 60)
  expect trial.porter.body.y == 0 and trial.porter.is_standing and trial.mishaps == []
}

test "a turn on a ladder is taken at its end" {
  var trial = Trial(-1300, 0, 1800)
  trial.play([:down], 5)
  trial.play([:right], 5)
  expect trial.porter.body.x == -1300
  trial.play([], 20)
  expect trial.porter.body.x > 0 and trial.porter.body.y == hotel.cellar_floor
}

test "he can turn back on a ladder" {
  var trial = Trial(19_000, 0, 1000)
  trial.play([:up], 10)
  trial.play([:down], 60)
  expect trial.porter.body.y == 0 and trial.mishaps == []
}

test "a hatch that's too narrow drops him off its ladder" {
  var trial = Trial(18_000, hotel.cellar_floor, 1800)
  trial.play([:up], 60)
  expect trial.porter.body.y == hotel.cellar_floor and trial.mishaps == [:too_large_to_climb]
}

test "however he's steered, he stays in the hotel and out of its walls" (
  moves: List<(Command, u8)>,
) {
  var trial = Trial(each(-5000, 12_000), 0, 900)
  for (command, ticks) in moves {
    trial.play([command], ticks % 64)
    now = trial.porter.body
    expect hotel.has_room_for(now.outline()) and now.height <= 4616
    expect hotel.west_wall < now.x < hotel.east_wall and hotel.vault_floor <= now.y < hotel.roof
  }
}

test "the vent lifts only a tiny porter to the shelf beside it" {
  (height, y) = each((60, 2100), (280, 2100), (450, 0), (1100, 0))
  var trial = Trial(9000, 0, height)
  trial.play([], 60)
  trial.play([:right], 10)
  trial.play([:left], 1)
  trial.play([:down], 30)
  expect trial.porter.body.y == y
}

test "the duct blows a small porter back to the lobby at the same size" {
  (height, is_blown) = each((450, true), (900, false))
  var trial = Trial(17_000, hotel.duct_floor, height)
  trial.play([], 150)
  expect trial.porter.body.height == height
  expect if is_blown { trial.porter.body.x < 0 } else { trial.porter.body.x == 17_000 }
}

test "the boiler blows a tiny porter to and fro, but he can get past it" {
  var trial = Trial(5000, hotel.cellar_floor, each(28, 450))
  trial.play([], 40)
  blown_to = trial.porter.body.x
  trial.play([], 40)
  expect blown_to > 5000 and trial.porter.body.x <= blown_to
  trial.play([:left], 150)
  expect trial.porter.body.x < 3000
  trial.play([:right], 300)
  expect trial.porter.body.x > 9000
}

test "no draft moves a large porter" {
  (x, y) = each((9000, 0), (9000, hotel.duct_floor), (5000, hotel.cellar_floor))
  var trial = Trial(x, y, each(900, 1800, if y == hotel.duct_floor { 2000 } else { 3000 }))
  start = trial.porter.body
  for _ in 0..80 {
    trial.play([], 1)
    expect trial.porter.body == start
  }
}

test "even the smallest porter can jump a crate" {
  var trial = Trial(14_000, hotel.cellar_floor, each(25, 450, 1800))
  trial.play([:right], 20)
  expect trial.mishaps == [:blocked]
  trial.play([:jump], 20)
  expect trial.porter.body.x > 15_600
}

test "at every size, he's stuck in the vault exactly when he can't jump out" {
  (x, y) = each((-11_000, hotel.vault_floor), (-8000, hotel.barrels.top))
  for height in body.min_height..=4616 {
    trial = Trial(x, y, height)
    expect trial.porter.is_stuck() == (height < 2220)
    if height % 20 is 0 | 19 {
      expect trial.porter.is_stuck() != routes.can_leave_the_vault(trial.porter, trial.ground)
    }
  }
}
