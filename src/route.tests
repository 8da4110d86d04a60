import ./valley { road_count }
import ./weather { Side }

// Every other road is 5 deep.
fn race_with(depths: [(Road, Size)]) -> Race {
  var all_depths: [Size; road_count] = [5; road_count]
  for (road, depth) in depths { all_depths[Int(road)] = depth }
  Race(Snow.of(all_depths, [Side.west; road_count]))
}

expect not is_detour(race_with([]), each(:aspen_kirk, :aspen_inn))

test "the way with thinner snow anywhere on it is a detour" {
  race = race_with([(:aspen_kirk, 9), (:kirk_mill, 4)])
  expect is_detour(race, :aspen_kirk) and not is_detour(race, :aspen_inn)
}

test "the long way round is a detour, unless the short ways are bare" {
  expect is_detour(race_with([(:kirk_mill, 0), (:inn_mill, 1)]), :aspen_kirk)
  expect not is_detour(race_with([(:kirk_mill, 0), (:inn_mill, 0)]), :aspen_kirk)
}

test "nothing is a detour when there's no way through" {
  race = race_with([(:kirk_mill, 0), (:inn_mill, 0), (:ford_mill, 0), (:tarn_mill, 0)])
  expect not is_detour(race, :aspen_kirk)
}
