// Works out what tonight may do to the roads, if nobody moves again today.
import ./hunch { Hunch, Percent }
import ./race { Carter, Race }
import ./route
import ./snow { Snow, has_melted }
import ./valley { Place }
import ./weather { Night, Wind }

// The snow that a wind would leave, and the chance of that wind.
pub data Morning { wind: Wind, percent: Percent, snow: Snow }

// The chance that your sled wakes with no way over snow to your woodlot, and to the mill.
pub data Risk { woodlot: Percent, mill: Percent }

pub fn melted(take snow: Snow, wind: Wind) -> Snow {
  claim has_melted(old snow, result, wind)

  snow.melt(wind)
  snow
}

// Returns a morning for each wind that the odds allow tonight. The last day has no night.
pub fn mornings(race: Race, odds: Hunch) -> List<Morning> {
  claim every wind: Wind {
    odds.may_blow(race.day(), wind) == any morning in result { morning.wind == wind }
  }

  claim every morning in result {
    morning.percent > 0 and has_melted(race.snow, morning.snow, morning.wind)
  }

  night = Night(race.day())
  Wind.all.filter(wind => odds.allows(night, wind)).map(wind => {
    Morning { wind, percent: odds.percent(night, [wind]), snow: melted(race.snow, wind) }
  })
}

fn chance_cut_off(race: Race, odds: Hunch, goal: Place) -> Percent {
  claim every wind: Wind {
    if odds.may_blow(race.day(), wind) {
      result
        != if route.has_way(melted(race.snow, wind), race.sled(:you).place, goal) { 100 } else { 0 }
    }
  }

  here = race.sled(:you).place
  cutting = Wind.all.filter(wind => not route.has_way(melted(race.snow, wind), here, goal))
  odds.percent(Night(race.day()), cutting)
}

pub fn risk(race: Race, odds: Hunch) -> Risk {
  Risk {
    woodlot: chance_cut_off(race, odds, Carter.you.woodlot),
    mill: chance_cut_off(race, odds, :mill),
  }
}
