fn is_near(a: F64, b: F64) -> Bool { (a - b).abs() < 1e-9 }

test "at first, every wind is as likely on every night" {
  expect is_near(Hunch().chance(Night(each(1..=6)), each(Wind.all)), 1.0 / 6.0)
}

test "knowing one night rules its wind out of the others" {
  hunch = Hunch().given(3, :east_gale)
  expect hunch.chance(3, :east_gale) == 1.0
  expect hunch.chance(2, :east_gale) == 0.0
  expect is_near(hunch.chance(2, :west_gale), 1.0 / 5.0)
}

test "runs of winds begin with tonight, and stop at the end of the week" {
  hunch = Hunch().given(2, :west_gale).given(6, :east_breeze)
  expect hunch.wind_runs(2, 2).size == 4
  expect hunch.wind_runs(2, 2)
    .all((winds, chance) => winds[0] == :west_gale and is_near(chance, 0.25))
  expect hunch.wind_runs(6, 2).keys() == [[:east_breeze]]
  expect hunch.wind_runs(7, 2).keys() == [[]]
}

test "hints multiply, bear on other nights, and outlast a night that passes" {
  hint = Hunch().weighed(3, wind => if wind == :east_gale { 0.6 } else { 0.2 })
  expect is_near(hint.chance(3, :east_gale), 3.0 / 8.0)
  expect is_near(hint.side_chance(3, :east), 4.0 / 8.0)
  expect is_near(hint.chance(2, :east_gale), 1.0 / 8.0)
  expect is_near(hint.given(1, :west_gale).chance(3, :east_gale), 3.0 / 7.0)

  twice = hint.weighed(3, wind => if wind == :east_gale { 0.6 } else { 0.2 })
  expect is_near(twice.chance(3, :east_gale), 9.0 / 14.0)
  expect is_near(twice.wind_runs(3, 1).get([:east_gale]) else 0.0, 9.0 / 14.0)
}

// Only the two gales from the west and the east are left for night 5, and the west's has this
// share.
fn west_gale_at(share: F64) -> Hunch {
  var hunch = Hunch()
  for at, wind in [Wind.west_breeze, Wind.south_breeze, Wind.south_gale, Wind.east_breeze] {
    hunch = hunch.given(at + 1, wind)
  }

  hunch.weighed(5, wind => if wind == :west_gale { share } else { 1.0 - share })
}

test "a percentage is the nearest whole one, short of 0 and 100" {
  (share, west, east) = each((0.617, 62, 38), (0.014, 1, 99), (0.004, 1, 99), (1e-40, 1, 99))
  expect west_gale_at(share).percent(5, [:west_gale]) == west
  expect west_gale_at(share).side_percent(5, :east) == east
}

test "0% is for the impossible, and 100% for the certain" {
  hunch = west_gale_at(each(0.3, 1e-40))
  expect hunch.percent(5, []) == 0 and hunch.side_percent(5, :south) == 0
  expect hunch.percent(5, [:west_gale, :east_gale]) == 100 and hunch.side_percent(3, :south) == 100
}
