import ./fixtures { even_snow }
import ./race { Move }

test "a haul tells of detours, spills, deliveries and loading" {
  sled = Sled { place: :kirk, logs: 5, delivered: 0 }
  expect haul_line(:you, sled.haul(:kirk_mill, 4, :aspen), false)
    == "You haul to Mill, spilling 1 log on thin snow and delivering 4 logs."
  expect haul_line(:rut, sled.haul(:birch_kirk, 5, :elm), true) == "Rut takes a detour to Birch."
  expect haul_line(:marit, Sled { ..sled, logs: 0 }.haul(:birch_kirk, 1, :birch), false)
    == "Marit hauls to Birch, loading up."
}

test "work on a road names the wind that it lies open to" {
  expect turn(:oskar, :packed(:cedar_ford), false, even_snow(5)) == "Oskar packs Cedar-Ford (west)."
  expect turn(:you, :shoveled(:kirk_mill, :inn_mill, 2), false, even_snow(5))
    == "You shovel 2 from Kirk-Mill (west) onto Inn-Mill (west)."
}

test "a night tells what packing saved and what has just gone bare" {
  var dusk = even_snow(6)
  _ = dusk.shovel(:kirk_mill, :inn_mill)
  dusk.pack(:elm_inn)
  var dawn = copy dusk
  dawn.melt(:west_gale)
  expect night(2, :west_gale, dusk, dawn) == [
    "",
    "*** Night 2 brings a west gale. ***",
    "Packing saved Elm-Inn.",
    "Now bare: Kirk-Mill.",
    "",
  ]
}

test "a night says nothing of a packed road that was sheltered, or one that was bare already" {
  var dusk = even_snow(3)
  _ = dusk.shovel(:kirk_mill, :inn_mill)
  dusk.pack(:elm_inn)
  var dawn = copy dusk
  dawn.melt(:east_breeze)
  expect night(1, :east_breeze, dusk, dawn) == ["", "*** Night 1 brings an east breeze. ***", ""]
}

test "logs on a sled don't win, and a tie is shared" {
  var race = Race(even_snow(5))
  expect ending(race).last() == "You, Marit, Oskar and Rut share the win."
  moves: [Move; 6] = [:rest, :haul(:birch_kirk), :rest, :rest, :rest, :haul(:kirk_mill)]
  for move in moves { _ = race.play(move) }
  expect ending(race)[3..5]
    == ["Marit delivered 5 logs.", "You delivered 0 logs, and left 5 in the mud."]
  expect ending(race).last() == "Marit wins!"
}

expect rumor(Rumor { night: 4, side: :east, percent: 62 })
  == "  Heads turn. The talk is of an east wind on night 4 (62%)."
