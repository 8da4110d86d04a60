expect Wind.west_breeze.melt(:west) == 3
expect Wind.south_gale.melt(:south) == 5
expect Wind.south_gale.melt(:east) == 1

test "each wind blows on exactly one night" (seed: Int) {
  var rng = random.new(seed)
  forecast = Forecast.draw(edit rng)
  for wind in Wind.all { expect forecast.winds.count(blown => blown == wind) == 1 }
}
