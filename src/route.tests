import random
import ./fixtures { snow_with }
import ./race { Move }
import ./valley { road_count }

fn race_with(depths: [(Road, Size)]) -> Race { Race(snow_with(depths, elsewhere: 5)) }

expect not is_detour(race_with([]), each(:aspen_kirk, :aspen_inn))

test "the way with thinner snow anywhere on it is a detour" {
  race = race_with([(:aspen_kirk, 9), (:kirk_mill, 4)])
  expect is_detour(race, :aspen_kirk) and not is_detour(race, :aspen_inn)
}

test "the long way round is a detour, unless the short ways are bare" {
  expect is_detour(race_with([(:kirk_mill, 0), (:inn_mill, 1)]), :aspen_kirk)
  expect not is_detour(race_with([(:kirk_mill, 0), (:inn_mill, 0)]), :aspen_kirk)
}

test "nothing is a detour when there's no way through" {
  race = race_with([(:kirk_mill, 0), (:inn_mill, 0), (:ford_mill, 0), (:tarn_mill, 0)])
  expect not is_detour(race, :aspen_kirk)
}

// A plain model, which spreads out from the road's far end an hour at a time. Returns the fewest
// hours to the goal without turning back through `start`, and the deepest snow that's as quick.
fn quickest(snow: Snow, start: Place, first: Road, goal: Place) -> (Int, Int)? {
  var thinnest = [0; Place.all.size]  // Of the best way to each place so far. 0 means there's none.
  thinnest[Int(first.beyond(start))] = snow.depth(first)
  for hours in 1..Place.all.size {
    if thinnest[Int(goal)] > 0 { return (hours, thinnest[Int(goal)]) }
    earlier = copy thinnest
    for road in Road.all {
      if road.touches(start) { continue }
      for (from, to) in [(road.one_end, road.other_end), (road.other_end, road.one_end)] {
        thinnest[Int(to)] = max(thinnest[Int(to)], min(earlier[Int(from)], snow.depth(road)))
      }
    }
  }

  none
}

fn is_detour_in_model(race: Race, taken: Road) -> Bool {
  sled = race.sled(race.mover())
  goal = if sled.logs == 0 { race.mover().woodlot } else { Place.mill }
  Road.all.filter(road => road.touches(sled.place)).any(other => {
    (hours, depth) = quickest(race.snow, sled.place, other, goal) else return false
    (own_hours, own_depth) = quickest(race.snow, sled.place, taken, goal) else return true
    hours < own_hours or (hours == own_hours and depth > own_depth)
  })
}

test "detours agree with a plain model, for every carter, loaded or not" (seed: Int) {
  // Few depths make for ties and bare roads.
  var rng = random.new(seed), race = race_with(Road.all.map(road => (road, Size(rng.below(4)))))
  while not race.is_dusk() {
    var hauls = List<Move>()
    for move in race.legal_moves() {
      :haul(road) = move else continue
      expect is_detour(race, road) == is_detour_in_model(race, road)
      hauls.push(move)
    }

    _ = race.play(rng.choice(hauls) else :rest)
  }
}

// A plain model, which gives each place a label and merges the labels at the ends of each open
// road.
fn islands(snow: Snow) -> List<Place> {
  var labels = Place.all.map(place => place)
  for road in Road.all.filter(road => snow.depth(road) > 0) {
    (kept, dropped) = (labels[Int(road.one_end)], labels[Int(road.other_end)])
    labels = labels.map(label => if label == dropped { kept } else { label })
  }

  labels
}

test "ways to Aspen and the mill agree with a plain model, whichever roads are bare" {
  for open in 0..1 << road_count {
    snow = race_with(Road.all.map(road => (road, Size((open >> Int(road)) & 1)))).snow
    labels = islands(snow)
    for from in Place.all {
      for goal in [Place.aspen, Place.mill] {
        expect has_way(snow, from, goal) == (labels[Int(from)] == labels[Int(goal)])
      }
    }
  }
}
