import ./game { Game, Secret }
import ./snow { Snow }
import ./valley { Road, road_count }
import ./weather { Side }

const first_winds: [Wind; 4] = [:south_breeze, :south_gale, :east_breeze, :west_breeze]

// It's your last hour on day 5, and only the two gales from the west and the east are left. Your
// road by Kirk lies open to the west, and your road by Inn, which is a little deeper, to the east.
fn fork_at_dusk() -> (Race, Hunch) {
  var depths: [Size; road_count] = [0; road_count], exposures = [Side.east; road_count]
  for road in [Road.aspen_kirk, Road.kirk_mill] {
    depths[Int(road)] = 6 + 5
    exposures[Int(road)] = :west
  }

  for road in [Road.aspen_inn, Road.inn_mill] { depths[Int(road)] = 6 + 6 }

  var race = Race(Snow.of(depths, exposures)), talk = Hunch()
  while race.day() < 5 or race.hour() < 4 {
    if race.is_dusk() {
      wind = first_winds[race.day() - 1]
      talk = talk.given(race.day(), wind)
      race.pass_night(wind)
    }

    _ = race.play(:rest)
  }

  (race, talk)
}

test "a carter steers by their own secret" {
  (race, talk) = fork_at_dusk()
  expect choose(View { race, secret: Secret { night: 5, wind: :west_gale } }, talk)
    == :haul(:aspen_inn)
  expect choose(View { race, secret: Secret { night: 5, wind: :east_gale } }, talk)
    == :haul(:aspen_kirk)
}

test "computer carters play a whole week legally, and all deliver timber" {
  var game = Game.deal(each(1..=3)), talk = Hunch()
  while not game.race.is_over() {
    if game.race.is_dusk() {
      night = game.race.day()
      talk = talk.given(night, game.pass_night())
    }

    _ = game.play(choose(game.view(game.race.mover()), talk))
  }

  expect game.race.sleds.all(sled => sled.delivered >= 10)
}
