// The week's winds, and how much snow they melt.
import random

pub const night_count = 6

// Night 1 comes between day 1 and day 2.
pub type Night = Int where 1 <= it <= night_count

// Where a wind comes from, or which wind a road lies open to.
pub type Side = west | south | east

pub fn Side.article(self) -> Str {
  if self == :east { "an" } else { "a" }
}

pub table Wind | side: Side | is_gale: Bool {
  west_breeze  | :west      | false
  west_gale    | :west      | true
  south_breeze | :south     | false
  south_gale   | :south     | true
  east_breeze  | :east      | false
  east_gale    | :east      | true
}

pub fn Wind.strength(self) -> Str {
  if @is_gale { "gale" } else { "breeze" }
}

pub fn Wind.title(self) -> Text { "{@side} {@strength()}" }

pub const gale_melt = 5
pub const breeze_melt = 3
pub const sheltered_melt = 1

// Returns how much snow a night of this wind melts from a road that lies open to `exposure`.
pub fn Wind.melt(self, exposure: Side) -> Size {
  if @side != exposure { sheltered_melt } else if @is_gale { gale_melt } else { breeze_melt }
}

// The wind of every night. Nothing can change one once it's drawn.
pub type Forecast { winds: [Wind; night_count] }
  // Each wind blows once.
  claim every wind in Wind.all { @winds.count_of(wind) == 1 }

pub fn Forecast.of(winds: [Wind; night_count]) -> Forecast {
  require Wind.all.all(wind => winds.has(wind))

  claim result.winds == winds

  Forecast { winds }
}

// Each wind blows on exactly one night, so knowing one night says something about the others.
pub fn Forecast.draw(edit rng: random.Rng) -> Forecast {
  var winds = Wind.all
  rng.shuffle(edit winds)
  Forecast.of(winds)
}

pub fn Forecast.wind(self, night: Night) -> Wind { @winds[night - 1] }

// The winds from night 1 on, for proofs to speak of.
pub spec fn Forecast.order(self) -> [Wind; night_count] { @winds }

// No wind blows on two nights, so each of the six blows on one.
pub proof fn no_wind_blows_twice(forecast: Forecast, a: Night, b: Night) {
  claim (forecast.wind(a) == forecast.wind(b)) == (a == b)
}

// The last night has the one wind that's left, so it's no secret once the others have blown.
pub proof fn last_wind_is_the_one_left(a: Forecast, b: Forecast) {
  claim if every at in 0..5 { a.order()[at] == b.order()[at] } { a.order()[5] == b.order()[5] }
}
