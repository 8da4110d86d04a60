import ./fixtures { even_snow, rest_through, rest_until_your_turn }

// Makes a move of yours, and has the others rest until your next turn or dusk.
fn Race.take_turn(edit self, move: Move) {
  _ = @play(move)
  rest_until_your_turn(edit self)
}

test "a load scores at the mill, and the sled is reloaded at home" {
  var race = Race(even_snow(5))
  race.take_turn(:haul(:aspen_kirk))
  expect race.sled(:you) == Sled { place: :kirk, logs: 5, delivered: 0 }
  expect race.leaders().size == 4
  race.take_turn(:haul(:kirk_mill))
  expect race.sled(:you) == Sled { place: :mill, logs: 0, delivered: 5 }
  expect race.leaders() == [:you]
  race.take_turn(:haul(:inn_mill))
  race.take_turn(:haul(:aspen_inn))
  expect race.sled(:you) == Sled { place: :aspen, logs: 5, delivered: 5 }
  expect race.is_dusk() and not race.is_over()
}

test "thin snow spills logs, and a rival's woodlot gives none" {
  var race = Race(even_snow(2))
  race.take_turn(:haul(:aspen_kirk))
  race.take_turn(:haul(:birch_kirk))
  expect race.sled(:you) == Sled { place: :birch, logs: 2, delivered: 0 }
}

test "a bare road is closed until snow is shoveled onto it" {
  var race = Race(even_snow(3))
  race.take_turn(:shovel(:aspen_kirk, :aspen_inn))
  expect race.play(:haul(:aspen_kirk)) fails :bare(:aspen_kirk)
  expect race.play(:pack(:aspen_kirk)) fails :bare(:aspen_kirk)
  expect race.play(:shovel(:aspen_kirk, :aspen_inn)) fails :bare(:aspen_kirk)
  race.take_turn(:shovel(:aspen_inn, :aspen_kirk))
  race.take_turn(:haul(:aspen_kirk))
  expect race.sled(:you).place == :kirk
}

test "a move needs roads within reach, and packed snow can't be dug" {
  var race = Race(even_snow(5))
  race.take_turn(:pack(:aspen_inn))
  expect race.play(:haul(:kirk_mill)) fails :out_of_reach(:kirk_mill)
  expect race.play(:shovel(:aspen_kirk, :kirk_mill)) fails :out_of_reach(:kirk_mill)
  expect race.play(:shovel(:aspen_kirk, :aspen_kirk)) fails :same_road
  expect race.play(:shovel(:aspen_inn, :aspen_kirk)) fails :packed(:aspen_inn)
  expect race.play(:pack(:aspen_inn)) fails :packed(:aspen_inn)
  expect race.legal_moves() == [
    :rest,
    :haul(:aspen_kirk),
    :pack(:aspen_kirk),
    :shovel(:aspen_kirk, :aspen_inn),
    :haul(:aspen_inn),
  ]
}

test "a packed road stays packed when snow is heaped onto it, and keeps it all overnight" {
  var race = Race(even_snow(5))
  race.take_turn(:pack(:aspen_inn))
  race.take_turn(:shovel(:aspen_kirk, :aspen_inn))
  expect Road.all.filter(road => race.snow.is_packed(road)) == [:aspen_inn]
  rest_through(edit race, [:west_gale])
  expect Road.all.filter(road => not race.snow.is_bare(road)) == [:aspen_inn]
  expect race.snow.depth(:aspen_inn) == 8 and not race.snow.is_packed(:aspen_inn)
}

test "everyone gets 28 turns, and the first move passes around" {
  var race = Race(even_snow(5)), movers = List<Carter>()
  while not race.is_over() {
    if race.is_dusk() { race.pass_night(:west_breeze) }
    movers.push(race.mover())
    _ = race.play(:rest)
  }

  for carter in Carter.all { expect movers.count(mover => mover == carter) == 28 }
  expect movers[..5] == [:you, :marit, :oskar, :rut, :you]
  expect movers[16..20] == [:marit, :oskar, :rut, :you]
}
