import ./game { Game, Secret }
import ./snow { Snow }
import ./valley { Road, road_count }
import ./weather { Side }

const first_winds: [Wind; 4] = [:south_breeze, :south_gale, :east_breeze, :west_breeze]

// It's your last hour on day 5, and only the two gales from the west and the east are left. Your
// road by Kirk lies open to the west, and your road by Inn, which is a little deeper, to the east.
fn fork_at_dusk(by_kirk: Size = 5) -> (Race, Hunch) {
  var depths: [Size; road_count] = [0; road_count], exposures = [Side.east; road_count]
  for road in [Road.aspen_kirk, Road.kirk_mill] {
    depths[Int(road)] = by_kirk + 6  // The first four nights melt 6.
    exposures[Int(road)] = :west
  }

  for road in [Road.aspen_inn, Road.inn_mill] { depths[Int(road)] = by_kirk + 7 }

  var race = Race(Snow.of(depths, exposures)), talk = Hunch()
  while race.day() < 5 or race.hour() < 4 {
    if race.is_dusk() {
      wind = first_winds[race.day() - 1]
      talk = talk.given(race.day(), wind)
      race.pass_night(wind)
    }

    _ = race.play(:rest)
  }

  (race, talk)
}

test "a carter steers by their own secret" {
  (race, talk) = fork_at_dusk()
  expect choose(View { race, secret: Secret { night: 5, wind: :west_gale } }, talk)
    == :haul(:aspen_inn)
  expect choose(View { race, secret: Secret { night: 5, wind: :east_gale } }, talk)
    == :haul(:aspen_kirk)
}

test "a detour hints at the wind that it avoids" {
  (race, talk) = fork_at_dusk()
  expect route.is_detour(race, :aspen_kirk) and not route.is_detour(race, :aspen_inn)
  expect talk.chance(5, :east_gale) == 0.5
  expect 0.8 < read_move(talk, race, 5, :haul(:aspen_kirk)).chance(5, :east_gale) < 1.0
}

test "a whole week of the same bluff doesn't rule out the wind that will blow" {
  (race, first_talk) = fork_at_dusk()
  move = each(race.legal_moves())
  var talk = first_talk
  for _ in 0..28 { talk = read_move(talk, race, 5, move) }
  expect talk.chance(5, :west_gale) > 0.0 and talk.chance(5, :east_gale) > 0.0
}

test "only a move that shifts the odds starts a rumor" {
  (race, talk) = fork_at_dusk()
  expect rumor(talk, read_move(talk, race, 5, :haul(:aspen_kirk)), 5)?.side == :east
  expect rumor(talk, read_move(talk, race, 5, :rest), 5) is none
}

test "a detour says nothing once its carter's night has passed" {
  (race, talk) = fork_at_dusk()
  expect read_move(talk, race, 4, :haul(:aspen_kirk)) == talk
}

test "a carter who doesn't know tonight's wind follows a hint" {
  (race, talk) = fork_at_dusk()
  after_detour = read_move(talk, race, 5, :haul(:aspen_kirk))
  after_plain_way = read_move(talk, race, 5, :haul(:aspen_inn))
  secret = Secret { night: 2, wind: :south_gale }

  (deep_race, _) = fork_at_dusk(by_kirk: 8)
  expect choose(View { race: deep_race, secret }, after_detour) == :haul(:aspen_kirk)
  expect choose(View { race: deep_race, secret }, after_plain_way) == :haul(:aspen_inn)

  // Where a wrong guess would strand the sled, a hint isn't enough to leave home on.
  expect choose(View { race, secret }, after_detour) == :rest
}

test "computer carters play a whole week legally, and all deliver timber" {
  var game = Game.deal(each(1..=3)), talk = Hunch()
  while not game.race.is_over() {
    if game.race.is_dusk() {
      night = game.race.day()
      talk = talk.given(night, game.pass_night())
    }

    _ = game.play(choose(game.view(game.race.mover()), talk))
  }

  expect game.race.sleds.all(sled => sled.delivered >= 10)
}
