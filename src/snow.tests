import ./fixtures { even_snow }

test "a shovel moves three, or what's left" {
  var snow = even_snow(4)
  expect snow.shovel(:kirk_mill, :inn_mill) == 3
  expect snow.shovel(:kirk_mill, :inn_mill) == 1
  expect snow.is_bare(:kirk_mill) and snow.depth(:inn_mill) == 8
}

test "packing protects a road for one night" {
  var snow = even_snow(8)
  snow.pack(:kirk_mill)
  snow.melt(:west_gale)
  expect snow.depth(:kirk_mill) == 8 and snow.depth(:inn_mill) == 3
  snow.melt(:east_gale)
  expect snow.depth(:kirk_mill) == 7 and snow.depth(:inn_mill) == 2
  snow.melt(:west_breeze)
  expect snow.depth(:kirk_mill) == 4 and snow.is_bare(:inn_mill)
}

test "every woodlot starts with the same snow, and no one wind hits both its roads" (seed: Int) {
  var rng = random.new(seed)
  snow = Snow.fall(edit rng)
  for woodlot in [Place.aspen, Place.birch, Place.cedar, Place.elm] {
    roads = roads_at(woodlot)
    expect roads.map(road => snow.depth(road)).sorted() == [7, 9]
    expect snow.exposure(roads[0]) != snow.exposure(roads[1])
  }

  expect roads_at(:mill).all(road => snow.depth(road) == 9)
  expect not snow.packed.has(true)
  for side in Side.all {
    expect roads_at(:mill).any(road => snow.exposure(road) == side)
  }
}
