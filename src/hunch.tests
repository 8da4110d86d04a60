fn is_near(a: F64, b: F64) -> Bool { (a - b).abs() < 1e-9 }

test "at first, every wind is as likely on every night" {
  expect is_near(Hunch().chance(Night(each(1..=6)), each(Wind.all)), 1.0 / 6.0)
}

test "knowing one night rules its wind out of the others" {
  hunch = Hunch().given(3, :east_gale)
  expect hunch.chance(3, :east_gale) == 1.0
  expect hunch.chance(2, :east_gale) == 0.0
  expect is_near(hunch.chance(2, :west_gale), 1.0 / 5.0)
}

test "outlooks begin with tonight, and stop at the end of the week" {
  hunch = Hunch().given(2, :west_gale).given(6, :east_breeze)
  expect hunch.outlooks(2, 2).size == 4
  expect hunch.outlooks(2, 2)
    .all((winds, chance) => winds[0] == :west_gale and is_near(chance, 0.25))
  expect hunch.outlooks(6, 2).keys() == [[:east_breeze]]
  expect hunch.outlooks(7, 2).keys() == [[]]
}

test "hints multiply, bear on other nights, and outlast a night that passes" {
  hint = Hunch().weighed(3, wind => if wind == :east_gale { 0.6 } else { 0.2 })
  expect is_near(hint.chance(3, :east_gale), 3.0 / 8.0)
  expect is_near(hint.side_chance(3, :east), 4.0 / 8.0)
  expect is_near(hint.chance(2, :east_gale), 1.0 / 8.0)
  expect is_near(hint.given(1, :west_gale).chance(3, :east_gale), 3.0 / 7.0)

  twice = hint.weighed(3, wind => if wind == :east_gale { 0.6 } else { 0.2 })
  expect is_near(twice.chance(3, :east_gale), 9.0 / 14.0)
  expect is_near(twice.outlooks(3, 1).get([:east_gale]) else 0.0, 9.0 / 14.0)
}
