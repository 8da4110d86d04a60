// The week's winds, and how much snow they melt.
import random

pub const night_count = 6

// Night 1 comes between day 1 and day 2.
pub type Night = Int where 1 <= it <= night_count

// Where a wind comes from, or which wind a road lies open to.
pub type Side = west | south | east

pub table Wind | side: Side | bite: Size | title: Str {
  west_breeze  | :west      | 3          | "west breeze"
  west_gale    | :west      | 5          | "west gale"
  south_breeze | :south     | 3          | "south breeze"
  south_gale   | :south     | 5          | "south gale"
  east_breeze  | :east      | 3          | "east breeze"
  east_gale    | :east      | 5          | "east gale"
}

pub const sheltered_melt = 1

// Returns how much snow a night of this wind melts from a road that lies open to `exposure`.
pub fn Wind.melt(self, exposure: Side) -> Size {
  if @side == exposure { @bite } else { sheltered_melt }
}

// The wind of every night. Nothing can change one once it's drawn.
pub type Forecast { winds: [Wind; night_count] }

// Each wind blows on exactly one night, so knowing one night says something about the others.
pub fn Forecast.draw(edit rng: random.Rng) -> Forecast {
  var winds = Wind.all
  rng.shuffle(edit winds)
  Forecast { winds }
}

pub fn Forecast.wind(self, night: Night) -> Wind { @winds[night - 1] }
