import random
import ./fixtures { rest_through, rest_until_your_turn, snow_with }
import ./game { Game, Secret }
import ./race { Carter }
import ./session { after, rests, round_trips, score, type_lines }
import ./snow { Snow }
import ./valley { Place, Road, road_count, roads_at }
import ./weather { Forecast }

const first_winds: [Wind; 4] = [:south_breeze, :south_gale, :east_breeze, :west_breeze]

// It's your last hour on day 5, and only the two gales from the west and the east are left. Your
// road by Kirk lies open to the west, and your road by Inn, which is a little deeper, to the east.
pub fn fork_at_dusk(by_kirk: Size = 5) -> (Race, Hunch) {
  kirk = Size(by_kirk + 6)  // The first four nights melt 6.
  inn = Size(kirk + 1)
  snow = snow_with(
    [(:aspen_kirk, kirk), (:kirk_mill, kirk), (:aspen_inn, inn), (:inn_mill, inn)],
    elsewhere: 0,
    open_to_west: [:aspen_kirk, :kirk_mill],
  )
  var race = Race(snow), talk = Hunch()
  rest_through(edit race, first_winds)
  rest_until_your_turn(edit race, hour: 4)
  for at, wind in first_winds { talk = talk.given(at + 1, wind) }
  (race, talk)
}

// Returns the move of a carter who isn't in a breakout.
fn fresh_move(race: Race, secret: Secret, talk: Hunch) -> Move {
  var rivals = Rivals()
  rivals.choose(View { race, secret }, talk)
}

test "a carter steers by their own secret" {
  (race, talk) = fork_at_dusk()
  expect fresh_move(race, Secret { night: 5, wind: :west_gale }, talk) == :haul(:aspen_inn)
  expect fresh_move(race, Secret { night: 5, wind: :east_gale }, talk) == :haul(:aspen_kirk)
}

test "a detour hints at the wind that it avoids" {
  (race, talk) = fork_at_dusk()
  expect route.is_detour(race, :aspen_kirk) and not route.is_detour(race, :aspen_inn)
  expect talk.chance(5, :east_gale) == 0.5
  expect 0.8 < read_move(talk, race, 5, :haul(:aspen_kirk)).chance(5, :east_gale) < 1.0
}

test "a whole week of the same bluff doesn't rule out the wind that will blow" {
  (race, first_talk) = fork_at_dusk()
  move = each(race.legal_moves())
  var talk = first_talk
  for _ in 0..28 { talk = read_move(talk, race, 5, move) }
  expect talk.chance(5, :west_gale) > 0.0 and talk.chance(5, :east_gale) > 0.0
}

test "a detour says nothing once its carter's night has passed" {
  (race, talk) = fork_at_dusk()
  expect read_move(talk, race, 4, :haul(:aspen_kirk)) == talk
}

test "a carter who doesn't know tonight's wind follows a hint" {
  (race, talk) = fork_at_dusk()
  after_detour = read_move(talk, race, 5, :haul(:aspen_kirk))
  after_plain_way = read_move(talk, race, 5, :haul(:aspen_inn))
  secret = Secret { night: 2, wind: :south_gale }

  (deep_race, _) = fork_at_dusk(by_kirk: 8)
  expect fresh_move(deep_race, secret, after_detour) == :haul(:aspen_kirk)
  expect fresh_move(deep_race, secret, after_plain_way) == :haul(:aspen_inn)

  // Where a wrong guess would strand the sled, a hint isn't enough to leave home on.
  expect fresh_move(race, secret, after_detour) == :rest
}

test "computer carters play a whole week legally, and all deliver timber" {
  var game = Game.deal(each(1..=3)), talk = Hunch(), rivals = Rivals()
  while not game.race.is_over() {
    if game.race.is_dusk() {
      night = game.race.day()
      talk = talk.given(night, game.pass_night())
    }

    _ = game.play(rivals.choose(game.view(game.race.mover()), talk))
  }

  expect game.race.sleds.all(sled => sled.delivered >= 10)
}

// Breakouts

// Returns the lines among these that tell of the carter's moves.
fn moves_of(carter: Carter, printed: [Text]) -> List<Text> {
  printed.filter(line => line.starts_with("{carter.title} ") and not line.contains("knows"))
}

test "a rival who's cut off from the mill digs a way through" {
  var session = after(250, round_trips(3))
  hers = moves_of(:marit, type_lines(edit session, rests(4)).join([]))
  expect hers[0] == "Marit hauls to Kirk, spilling 1 log on thin snow."
  expect hers[1..3].all(line => line.ends_with("onto Kirk-Mill (east)."))
  expect hers[3] == "Marit hauls to Mill, delivering 4 logs."
  expect score(session, :marit) == 17
}

// On day 6 Oskar could dig through by Tarn in three hours or by Ford in four, for one log.
test "a rival takes the quicker of two breakouts that bring as many logs" {
  var session = after(7, rests(19))
  printed = type_lines(edit session, rests(2)).join([])
  dawn = printed.find_where(line => line.starts_with("*** Night 5")) else panic("it passed")
  dusk = printed.find_where(line => line.starts_with("*** Night 6")) else panic("it passed")
  expect moves_of(:oskar, printed[dawn..dusk]) == [
    "Oskar hauls to Tarn, spilling 4 logs on thin snow.",
    "Oskar shovels 1 from Cedar-Tarn (south) onto Tarn-Mill (south).",
    "Oskar hauls to Mill, delivering 1 log.",
    "Oskar rests.",
  ]
}

// A plain model of a sled that has the roads to itself. Returns the most logs that hauling and
// shoveling could bring to the mill in these hours.
fn most_logs(snow: Snow, place: Place, logs: Int, home: Place, hours: Int) -> Int {
  if hours == 0 { return 0 }
  var most = 0
  for road in roads_at(place).filter(road => snow.depth(road) > 0) {
    next = road.beyond(place)
    borne = min(logs, snow.depth(road))
    most = max(
      most,
      if next == :mill {
        borne + most_logs(snow, next, 0, home, hours - 1)
      } else {
        most_logs(snow, next, if next == home { 5 } else { borne }, home, hours - 1)
      },
    )

    for onto in roads_at(place).filter(onto => onto != road and not snow.is_packed(road)) {
      var dug = copy snow
      _ = dug.shovel(road, onto)
      most = max(most, most_logs(dug, place, logs, home, hours - 1))
    }
  }

  most
}

// Returns the highest score that the carter could have by dusk, with this many moves left.
fn best_by_dusk(race: Race, carter: Carter, hours: Int) -> Int {
  sled = race.sled(carter)
  sled.delivered + most_logs(race.snow, sled.place, sled.logs, carter.woodlot, hours)
}

// The mill's roads are thin or bare, so that sleds are often cut off, loaded or not.
fn thin_week(edit rng: random.Rng) -> (Game, Hunch) {
  var depths: [Size; road_count] = [0; road_count], talk = Hunch()
  for at, road in Road.all {
    depths[at] = rng.below(if road.touches(:mill) { 3 } else { 9 })
  }

  snow = Snow.of(depths, Snow.fall(edit rng).exposures)
  forecast = Forecast.draw(edit rng)

  // With the winds known, there's less to think through.
  for night in 1..=6 { talk = talk.given(night, forecast.wind(night)) }
  (Game(snow, forecast, [2, 3, 4, 5]), talk)
}

test "a carter who'd rest while cut off brings in all that the day allows, and others go by worth" {
  var rng = random.new(each(1..=4)), deliveries = 0
  for _ in 0..60 {
    (first_game, talk) = thin_week(edit rng)
    var game = first_game, rivals = Rivals(), is_in_breakout = [false; 4]
    while game.race.day() <= 3 {
      race = copy game.race
      carter = race.mover()
      sled = race.sled(carter)
      hours = 5 - race.hour()
      best = best_by_dusk(race, carter, hours)
      by_worth = Options(race, talk).best(talk)
      would_give_up = by_worth == :rest and not route.has_way(race.snow, sled.place, :mill)

      var move = rivals.choose(game.view(carter), talk)
      if (would_give_up or is_in_breakout[Int(carter)]) and best > sled.delivered {
        _ = game.play(move)
        expect move is :haul(_) | :shovel(_, _)
        expect best_by_dusk(game.race, carter, hours - 1) == best
        is_in_breakout[Int(carter)] = game.race.sled(carter).delivered < best
        if not is_in_breakout[Int(carter)] { deliveries += 1 }
      } else {
        expect move == by_worth
        is_in_breakout[Int(carter)] = false

        // Stray moves scatter the sleds, and spoil the others' breakouts.
        if rng.below(2) == 0 {
          move = rng.choice(race.legal_moves()) else panic("there's rest")
        }

        _ = game.play(move)
      }

      expect rivals.is_in_breakout == is_in_breakout
      if game.race.is_dusk() { _ = game.pass_night() }
    }
  }

  expect deliveries >= 10
}
