// A belief about the week's weather: how likely each order of the winds is. The talk is the one
// that anyone could work out, and a carter's odds are the talk with that carter's secret added.
import ./game { View }
import ./weather { Forecast, Night, Side, Wind }

// Weights are positive, and only their ratios matter.
type Week { winds: List<Wind>, weight: F64 }
pub type Hunch { weeks: List<Week> }

pub type Percent = Int where 0 <= it <= 100

// The winds may blow in this order.
pub spec fn Hunch.admits(self, forecast: Forecast) -> Bool { has_week(@weeks, forecast.order()) }

spec fn has_week(weeks: [Week], winds: [Wind]) -> Bool {
  any week in weeks { week.winds == winds }
}

// Every order is equally likely.
pub fn Hunch.new() -> Hunch {
  claim every forecast: Forecast { result.admits(forecast) }

  var weeks: List<Week> = [Week { winds: [], weight: 1.0 }]
  for nights, _ in Wind.all {
    invariant every forecast: Forecast { has_week(weeks, forecast.order()[..nights]) }

    prove every forecast: Forecast {
      order = forecast.order()
      not order[..nights].has(order[nights])
        and order[..nights + 1] == order[..nights] + [order[nights]]
    }

    weeks = a_night_longer(weeks)
  }

  Hunch { weeks }
}

// Follows each week with each wind that it hasn't had.
fn a_night_longer(weeks: [Week]) -> List<Week> {
  claim every week in weeks {
    every wind in Wind.all {
      week.winds.has(wind) or has_week(result, week.winds + [wind])
    }
  }

  weeks.flat_map(week => {
    unused = Wind.all.filter(wind => not week.winds.has(wind))
    unused.map(wind => Week { ..week, winds: week.winds + [wind] })
  })
}

// Returns what to believe on learning a night's wind, which has to be one that's still possible.
pub fn Hunch.given(self, night: Night, wind: Wind) -> Hunch {
  claim every forecast: Forecast {
    result.admits(forecast) == (@admits(forecast) and forecast.order()[night - 1] == wind)
  }

  weeks = @weeks.filter(week => week.winds[night - 1] == wind)
  if weeks.is_empty() { panic("a wind that was ruled out can't blow") }
  Hunch { weeks }
}

// Given the talk, returns the odds of the carter who has this view.
pub fn Hunch.odds_for(self, view: View) -> Hunch { @given(view.secret.night, view.secret.wind) }

// Applies Bayes' rule to something that was seen. `likelihood` says how likely it was under each
// wind that may blow on this night, and has to be positive.
pub fn Hunch.weighed(self, night: Night, likelihood: fn(Wind) -> F64) -> Hunch {
  // A hint never rules anything out.
  claim every forecast: Forecast { result.admits(forecast) == @admits(forecast) }

  var weeks = copy @weeks
  for wind in Wind.all {
    if @chance(night, wind) == 0.0 { continue }
    factor = likelihood(wind)
    for edit week in weeks {
      if week.winds[night - 1] == wind { week.weight *= factor }
    }
  }

  Hunch { weeks }
}

pub fn Hunch.chance(self, night: Night, wind: Wind) -> F64 {
  @weeks.sum(week => if week.winds[night - 1] == wind { week.weight } else { 0.0 }) / @total()
}

pub fn Hunch.side_chance(self, night: Night, side: Side) -> F64 {
  Wind.all.sum(wind => if wind.side == side { @chance(night, wind) } else { 0.0 })
}

// Returns whether the wind may still blow on this night, however unlikely that is.
pub fn Hunch.allows(self, night: Night, wind: Wind) -> Bool {
  claim result == @may_blow(night, wind)

  @weeks.any(week => week.winds[night - 1] == wind)
}

// Some order that's still possible has this wind on this night.
pub spec fn Hunch.may_blow(self, night: Int, wind: Wind) -> Bool {
  any week in @weeks { week.winds.get(night - 1) == wind }
}

// Returns the chance that the night brings one of these winds, as the player is told it.
pub fn Hunch.percent(self, night: Night, winds: [Wind]) -> Percent {
  // 0% is for the impossible, and 100% for the certain.
  claim (result == 0) == every wind in winds { not @may_blow(night, wind) }
  claim (result == 100)
    == (result > 0 and every wind: Wind {
      if @may_blow(night, wind) { winds.has(wind) }
    })

  // A float can round a near certainty to 1, or a certainty to less, so it doesn't decide the ends.
  if not winds.any(wind => @allows(night, wind)) { return 0 }
  if Wind.all.all(wind => winds.has(wind) or not @allows(night, wind)) { return 100 }
  (100.0 * winds.sum(wind => @chance(night, wind))).round().to_int_clamped(1, 99)
}

pub fn Hunch.side_percent(self, night: Night, side: Side) -> Percent {
  @percent(night, Wind.all.filter(wind => wind.side == side))
}

// Returns the chance of each possible run of winds over the `nights` nights that follow the start
// of `day`. A run stops at the end of the week.
pub fn Hunch.wind_runs(self, day: Int, nights: Size) -> Map<List<Wind>, F64> {
  total = @total()
  var runs = Map<List<Wind>, F64>()
  for week in @weeks {
    runs.get_or_insert(week.winds[day - 1..].first_items(nights), 0.0) += week.weight / total
  }

  runs
}

fn Hunch.total(self) -> F64 { @weeks.sum(week => week.weight) }
