// Works out what each move is worth, supposing that the next winds are known.
//
// A move is worth the logs that its carter could deliver in the rest of the week by hauling alone,
// if nobody else touched the snow. Later logs count for less, since somebody probably will.
import ./race { Carter, Load, Move, Race, Sled, day_count, full_load, hours_per_day }
import ./snow { Snow }
import ./valley { Place, Road, road_count }
import ./weather { Wind }

const hourly_discount = 0.95

// A night whose wind isn't given melts this much from every road, which is the week's average.
const average_melt = 2

type Depths = [Size; road_count]

// The logs still to be delivered by a sled, for each place that it may be and each load.
type Prospects {
  logs: [[F64; full_load + 1]; Place.all.size] = [[0.0; full_load + 1]; Place.all.size],
}

fn Prospects.at(self, sled: Sled) -> F64 { @logs[Int(sled.place)][sled.logs] }

// Returns the worth of hauling along a road now, where `self` holds the prospects an hour later.
fn Prospects.after_haul(self, sled: Sled, road: Road, depth: Size, carter: Carter) -> F64 {
  haul = sled.haul(road, depth, carter.woodlot)
  F64(haul.unloaded) + hourly_discount * @at(haul.sled)
}

fn Prospects.after_staying(self, sled: Sled) -> F64 { hourly_discount * @at(sled) }

fn Prospects.an_hour_earlier(self, depths: Depths, carter: Carter) -> Prospects {
  var earlier = Prospects {}
  for logs in 0..=full_load {
    for place in Place.all {
      earlier.logs[Int(place)][logs] = @after_staying(Sled { place, logs, delivered: 0 })
    }

    for at, road in Road.all {
      if depths[at] == 0 { continue }
      for place in [road.one_end, road.other_end] {
        edit best = earlier.logs[Int(place)][logs]
        best = max(best, @after_haul(Sled { place, logs, delivered: 0 }, road, depths[at], carter))
      }
    }
  }

  earlier
}

// Returns the depths on each of the next `days` days, starting with today.
fn depths_ahead(today: Snow, winds: [Wind], days: Int) -> List<Depths> {
  var snow = today, depths = today.depths
  var ahead: List<Depths> = [depths]
  for night in 0..days - 1 {
    if winds.get(night) is some(wind) {
      snow.melt(wind)
      depths = snow.depths
    } else {
      for edit depth in depths { depth = max(depth - average_melt, 0) }
    }

    ahead.push(depths)
  }

  ahead
}

// Returns the mover's prospects once this hour is over, if the move leaves the roads with `snow`.
fn prospects_next_hour(race: Race, snow: Snow, winds: [Wind]) -> Prospects {
  carter = race.mover()
  var prospects = Prospects {}
  for days_off, depths in reverse depths_ahead(snow, winds, day_count - race.day() + 1) {
    hours = if days_off == 0 { hours_per_day - race.hour() } else { hours_per_day }
    for _ in 0..hours { prospects = prospects.an_hour_earlier(depths, carter) }
  }

  prospects
}

// Returns the worth of each of these legal moves, if `winds` blow from tonight on.
pub fn worths(race: Race, moves: [Move], winds: [Wind]) -> List<F64> {
  sled = race.sled(race.mover())
  untouched = prospects_next_hour(race, race.snow, winds)
  moves.map(move => {
    var snow = race.snow
    match move {
      :rest => return untouched.after_staying(sled)
      :haul(road) => return untouched.after_haul(sled, road, snow.depth(road), race.mover())
      :pack(road) => snow.pack(road)
      :shovel(from, onto) => _ = snow.shovel(from, onto)
    }

    prospects_next_hour(race, snow, winds).after_staying(sled)
  })
}
