// A race together with its hidden forecast. The forecast only leaves this module a night at a time:
// as one carter's secret, or once that night has passed.
import random
import ./race {
  Carter, Move, Outcome, Race, carter_count, has_played, is_allowed, has_traveled_fairly,
  is_true_report,
}
import ./snow { Snow, has_melted }
import ./valley { road_count }
import ./weather { Forecast, Night, Wind }

pub data Secret { night: Night, wind: Wind }

// All that one carter knows.
pub data View { race: Race, secret: Secret }

pub type Game {
  pub readonly race: Race,
  pub readonly secret_nights: [Night; carter_count],  // Everyone knows who knows which night.
  forecast: Forecast,
}
  // Every night so far had the wind that was forecast.
  claim every at, wind in @race.past_winds { wind == @forecast.wind(at + 1) }

  // The forecast is fixed at the start.
  claim every method {
    @forecast == old @forecast and @secret_nights == old @secret_nights
  }

  // Nothing creates snow, and no sled crosses a bare road or scores without a delivery.
  claim every method { @race.snow.depths.sum() <= (old @race.snow.depths).sum() }
  claim every method {
    every at in 0..carter_count {
      has_traveled_fairly(old @race.sleds[at], @race.sleds[at], old @race.snow)
    }
  }

  // Whatever anyone does, a packed road keeps all its snow, and stays packed until a night passes.
  claim every method {
    every at in 0..road_count {
      if old @race.snow.packed[at] {
        @race.snow.depths[at] >= old @race.snow.depths[at]
          and (@race.snow.packed[at] or @race.past_winds.size > old @race.past_winds.size)
      }
    }
  }

pub fn Game.new(snow: Snow, forecast: Forecast, secret_nights: [Night; carter_count]) -> Game {
  claim result.race == Race(snow)
  claim result.forecast == forecast and result.secret_nights == secret_nights

  Game { race: Race(snow), secret_nights, forecast }
}

pub fn Game.deal(seed: Int) -> Game {
  var rng = random.new(seed)
  snow = Snow.fall(edit rng)
  forecast = Forecast.draw(edit rng)

  // Night 1 finds every road deep, and night 6 gets whichever wind is left, so neither is worth
  // knowing as much as these.
  var secret_nights: [Night; carter_count] = [2, 3, 4, 5]
  rng.shuffle(edit secret_nights)
  Game(snow, forecast, secret_nights)
}

// The two have the same forecast, and the same carters were told the same nights.
pub spec fn Game.is_same_week(self, other: Game) -> Bool {
  @forecast == other.forecast and @secret_nights == other.secret_nights
}

// The forecast, for proofs to speak of.
pub spec fn Game.week(self) -> Forecast { @forecast }

pub fn Game.secret_night(self, carter: Carter) -> Night { @secret_nights[Int(carter)] }

pub fn Game.view(self, carter: Carter) -> View {
  claim result.race == @race
  claim result.secret.night == @secret_nights[Int(carter)]
  claim result.secret.wind == @forecast.wind(result.secret.night)

  night = @secret_night(carter)
  View { race: @race, secret: Secret { night, wind: @forecast.wind(night) } }
}

// A carter can't tell two games apart if they differ only in winds that the carter wasn't told.
pub proof fn other_nights_are_hidden(a: Game, b: Game, carter: Carter) {
  require a.race == b.race and a.secret_nights == b.secret_nights
  require a.forecast.wind(a.secret_night(carter)) == b.forecast.wind(b.secret_night(carter))

  claim a.view(carter) == b.view(carter)
}

pub fn Game.play(edit self, move: Move) -> Outcome {
  require not @race.is_dusk()

  claim succeeds == is_allowed(old @race, move)
  claim if fails { self == old self } else { has_played(old @race, @race, move) }
  claim if succeeds { is_true_report(result, old @race, @race, move) }
  claim @race.snow.depths.sum() == (old @race.snow.depths).sum()

  @race.play(move)
}

// Returns the wind that blew.
pub fn Game.pass_night(edit self) -> Wind {
  require @race.is_dusk() and not @race.is_over()

  claim result == @forecast.wind((old @race).day())
  claim has_melted(old @race.snow, @race.snow, result)
  claim @race.sleds == old @race.sleds and @race.past_winds == old @race.past_winds + [result]
  claim @race.turns_today == 0

  wind = @forecast.wind(@race.day())
  @race.pass_night(wind)
  wind
}
