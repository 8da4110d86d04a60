import ./fixtures { rest_through, rest_until_your_turn, snow_with }

// Returns your turn in this hour, when the roads have these depths and the rest are bare. Your way
// by Kirk lies open to the west, and every other road to the east.
fn your_turn(depths: [(Road, Size)], day: Int, hour: Int) -> Race {
  nights = List.filled(day - 1, Wind.south_breeze)  // Each melts 1 from every road.
  fallen = depths.map(((road, depth)) => (road, Size(depth + nights.size)))
  var race = Race(snow_with(fallen, elsewhere: 0, open_to_west: [:aspen_kirk, :kirk_mill]))
  rest_through(edit race, nights)
  rest_until_your_turn(edit race, hour)
  race
}

fn best_move(race: Race, winds: [Wind]) -> Move {
  moves = race.legal_moves()
  moves[worths(race, moves, winds).find_max_by(worth => worth) else panic("there's always a move")]
}

test "a haul is worth the logs that will arrive, less a little for each hour" {
  race = your_turn([(:aspen_kirk, 3), (:kirk_mill, 9)], day: 7, hour: 3)
  expect worths(race, [:haul(:aspen_kirk), :rest], []) == [3.0 * hourly_discount, 0.0]
}

test "a sled that has to stay out overnight takes the road that the wind will spare" {
  roads: List<(Road, Size)> = [(:aspen_kirk, 9), (:kirk_mill, 6), (:aspen_inn, 9), (:inn_mill, 6)]
  race = your_turn(roads, day: 6, hour: 4)
  expect best_move(race, [:west_gale]) == :haul(:aspen_inn)
  expect best_move(race, [:east_gale]) == :haul(:aspen_kirk)
}

test "a bare road is opened with snow from one that leads nowhere" {
  race = your_turn([(:aspen_inn, 3), (:kirk_mill, 5)], day: 7, hour: 2)
  expect best_move(race, []) == :shovel(:aspen_inn, :aspen_kirk)
}

test "packing saves a load from a gale that would bare its only road" {
  race = your_turn([(:aspen_kirk, 5), (:kirk_mill, 20)], day: 6, hour: 4)
  expect worths(race, [:pack(:aspen_kirk)], [:west_gale])[0] > 4.0
  expect worths(race, [:rest], [:west_gale]) == [0.0]
}
