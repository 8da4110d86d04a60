// Finds ways over the snow, and tells a detour from the plain way as an onlooker would: by the snow
// as it lies today.
import ./race { Race }
import ./snow { Snow }
import ./valley { Place, Road, roads_at }

// A route that's shorter, or as short and deeper at its thinnest point, sorts first.
type Route { hours: Int, thinnest: Size }

fn Route.rank(self) -> (Int, Int) { (@hours, -@thinnest) }

// Returns the best route over snow that begins with this road, and passes no place twice.
fn best_route(snow: Snow, passed: [Place], from: Place, road: Road, goal: Place) -> Route? {
  next = road.beyond(from)
  if snow.is_bare(road) or passed.has(next) { return none }
  if next == goal { return Route { hours: 1, thinnest: snow.depth(road) } }

  behind = passed + [from]
  onward = roads_at(next).filter_map(second => best_route(snow, behind, next, second, goal))
  rest = try onward.min_by(route => route.rank())
  Route { hours: rest.hours + 1, thinnest: min(rest.thinnest, snow.depth(road)) }
}

// Returns whether a sled could get from one place to the other over this snow, or is there already.
pub fn has_way(snow: Snow, from: Place, goal: Place) -> Bool {
  from == goal or roads_at(from).any(first => best_route(snow, [], from, first, goal) is not none)
}

// The mover's sled is bound for the mill if it has logs, and for home if it hasn't. Hauling along
// this road is a detour if another road would get it there sooner, or as soon over deeper snow.
pub fn is_detour(race: Race, road: Road) -> Bool {
  carter = race.mover()
  sled = race.sled(carter)
  goal = if sled.logs > 0 { Place.mill } else { carter.woodlot }
  routes =
    roads_at(sled.place).filter_map(first => best_route(race.snow, [], sled.place, first, goal))
  plain = routes.min_by(route => route.rank()) else return false
  best_route(race.snow, [], sled.place, road, goal) != plain
}
