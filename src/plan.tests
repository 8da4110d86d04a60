import ./weather { Side }

// Your road by Kirk lies open to the west, and every other road to the east.
fn race_with(depths: [(Road, Size)], day: Int, hour: Int) -> Race {
  var all_depths: Depths = [0; road_count], exposures = [Side.east; road_count]
  for (road, depth) in depths { all_depths[Int(road)] = depth + day - 1 }
  exposures[Int(Road.aspen_kirk)] = :west
  exposures[Int(Road.kirk_mill)] = :west

  var race = Race(Snow.of(all_depths, exposures))
  while race.day() < day or race.hour() < hour or race.is_dusk() or race.mover() != :you {
    if race.is_dusk() { race.pass_night(:south_breeze) } else { _ = race.play(:rest) }
  }

  race
}

fn best_move(race: Race, winds: [Wind]) -> Move {
  moves = race.legal_moves()
  moves[worths(race, moves, winds).find_max_by(worth => worth) else panic("there's always a move")]
}

test "a haul is worth the logs that will arrive, less a little for each hour" {
  race = race_with([(:aspen_kirk, 3), (:kirk_mill, 9)], day: 7, hour: 3)
  expect worths(race, [:haul(:aspen_kirk), :rest], []) == [3.0 * hourly_discount, 0.0]
}

test "a sled that has to stay out overnight takes the road that the wind will spare" {
  roads: List<(Road, Size)> = [(:aspen_kirk, 9), (:kirk_mill, 6), (:aspen_inn, 9), (:inn_mill, 6)]
  race = race_with(roads, day: 6, hour: 4)
  expect best_move(race, [:west_gale]) == :haul(:aspen_inn)
  expect best_move(race, [:east_gale]) == :haul(:aspen_kirk)
}

test "a bare road is opened with snow from one that leads nowhere" {
  race = race_with([(:aspen_inn, 3), (:kirk_mill, 5)], day: 7, hour: 2)
  expect best_move(race, []) == :shovel(:aspen_inn, :aspen_kirk)
}

test "packing saves a load from a gale that would bare its only road" {
  race = race_with([(:aspen_kirk, 5), (:kirk_mill, 20)], day: 6, hour: 4)
  expect worths(race, [:pack(:aspen_kirk)], [:west_gale])[0] > 4.0
  expect worths(race, [:rest], [:west_gale]) == [0.0]
}
