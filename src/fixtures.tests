// Snow and races for the other tests to start from.
import ./race { Race }
import ./snow { Snow }
import ./valley { Road, road_count }
import ./weather { Side, Wind }

// The roads that aren't listed are as deep as `elsewhere`. Those that don't lie open to the west
// lie open to the east.
pub fn snow_with(depths: [(Road, Size)], elsewhere: Size, open_to_west: [Road] = Road.all) -> Snow {
  var all_depths: [Size; road_count] = [elsewhere; road_count], exposures = [Side.east; road_count]
  for (road, depth) in depths { all_depths[Int(road)] = depth }
  for road in open_to_west { exposures[Int(road)] = :west }
  Snow.of(all_depths, exposures)
}

pub fn even_snow(depth: Size, side: Side = :west) -> Snow {
  Snow.of([depth; road_count], [side; road_count])
}

// Has everyone rest until your turn in this hour or a later one, or else until dusk.
pub fn rest_until_your_turn(edit race: Race, hour: Int = 1) {
  while not race.is_dusk() and (race.hour() < hour or race.mover() != :you) { _ = race.play(:rest) }
}

// Has everyone rest until a night of each of these winds has passed.
pub fn rest_through(edit race: Race, winds: [Wind]) {
  for wind in winds {
    while not race.is_dusk() { _ = race.play(:rest) }
    race.pass_night(wind)
  }
}
