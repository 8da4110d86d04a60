// Tests of being stranded: where the game stops, what works there, and what foretells it.
import random
import ./fixtures { snow_with }

// Returns a board's first line and its last.
fn heading_and_prompt(lines: [Text]) -> (Text, Text) {
  heading = lines.first_where(line => line.starts_with("Day ")) else panic("a board is shown")
  (heading, lines[lines.size - 1])
}

fn stranded_at(place: Str) -> Text { "You're stranded at {place}, where every road is bare." }

// With seed 482 you lead on day 5, and night 5 is yours. The last `a` should have been `p a`.
fn before_slip() -> Session { after(482, round_trips(4) + "i, m, i") }

test "a slip that strands you stops the game, and can be taken back" {
  var session = before_slip()
  var lines = session.answer("a")
  expect not session.is_finished()
  expect heading_and_prompt(lines)
    == ("Day 6 of 7, hour 1 of 4", "{stranded_at("Aspen")} Your move?")
  expect session.answer("i") == ["Aspen-Inn is bare. It's no use until snow is shoveled onto it."]
  shown = session.answer("look")
  expect lines.last_items(shown.size) == shown

  lines = session.answer("u")
  expect lines == taken_back(before_slip().look()) and lines[2] == "Day 5 of 7, hour 4 of 4"
  expect session.game.race.sled(:you).place == :inn

  type_lines(edit session, "p a, a, p i, i, m, i, a, i")
  expect session.answer("m").last() == "You win!"
  expect score(session, :you) == 28
  expect score(session, :rut) == 25
}

test "once you've rested where you're stranded, your turns pass by themselves" {
  var session = before_slip()
  type_lines(edit session, "a")
  expect not session.is_finished()

  lines = session.answer("r")
  expect lines[0] == "You rest." and lines.count(line => line == stranded_at("Aspen")) == 7
  expect session.is_finished()
  expect session.game.race.sleds.map(sled => sled.delivered) == [22, 21, 16, 25]
}

test "the game stops again if you're stranded again after a road has opened" {
  var session = after(4, "i, e, " + rests(11))
  stop = "{stranded_at("Elm")} Your move?"
  expect heading_and_prompt(session.answer("r")) == ("Day 4 of 7, hour 3 of 4", stop)

  reopened = session.answer("r")
  expect reopened.count(line => line == stranded_at("Elm")) == 2
  expect reopened.any(line => line.starts_with("Rut shovels") and line.contains("onto Elm-Tarn"))
  expect heading_and_prompt(reopened)
    == ("Day 5 of 7, hour 2 of 4", "You're at Elm with 5 logs, next to Tarn, Inn. Your move?")

  type_lines(edit session, "r, r")
  expect heading_and_prompt(session.answer("r")) == ("Day 6 of 7, hour 1 of 4", stop)
  expect session.answer("u")[2] == "Day 5 of 7, hour 4 of 4"
}

// Marit waits at Kirk until the last day, when your road there is the only one left. In the third
// hour she digs it up to reach the mill.
test "the game stops for a stranding even on your last turn" {
  snow = snow_with([(:aspen_kirk, 15), (:birch_kirk, 5)], elsewhere: 0)  // The week melts 12.
  game = Game(snow, Forecast.of(Wind.all), [2, 3, 4, 5])
  var session = Session { game, talk: Hunch() }
  for move in [Move.rest, :haul(:birch_kirk)] { _ = session.game.play(move) }
  while session.game.race.day() < 7 or session.game.race.turns_today < 10 {
    if session.game.race.is_dusk() {
      _ = session.pass_night()
    } else {
      _ = session.game.play(:rest)
    }
  }

  expect heading_and_prompt(session.answer("r"))
    == ("Day 7 of 7, hour 4 of 4", "{stranded_at("Aspen")} Your move?")
  expect session.answer("r").last() == "Marit wins!"
}

test "the game stops at the first turn of each stranding, and passes just the others" {
  seed = each(1..=8)
  var session = Session(seed), rng = random.new(seed), turns = 0, was_stranded = false
  while not session.is_finished() {
    moves = typed_moves(session.game.race)
    is_stranded = moves == ["rest"]
    expect session.look().last()?.starts_with("You're stranded") == is_stranded
    expect not (is_stranded and was_stranded)

    lines = session.answer(rng.choice(moves) else panic("resting is always legal"))
    passed = lines.count(line => line.ends_with("where every road is bare."))
    expect is_stranded or passed == 0
    turns += 1 + passed
    was_stranded = is_stranded
  }

  expect turns == 28
}

test "weather and dawn work as usual while you're stranded" {
  var session = after(482, round_trips(5))
  expect heading_and_prompt(session.look())
    == ("Day 6 of 7, hour 1 of 4", "{stranded_at("Aspen")} Your move?")
  expect session.answer("w").join("\n") == """
                         West          South          East
    Night  Told to  breeze  gale  breeze  gale  breeze  gale
        6  nobody       0%    0%      0%  100%      0%    0%
    """
  expect session.answer("d p k")
    == ["Aspen-Kirk is bare. It's no use until snow is shoveled onto it."]
  expect session.answer(each("d", "d r")).join("\n") == """
                      south
                       gale
    Road        Now    100%
    Birch-Kirk    5       0
    Elm-Inn       6       1
    Kirk-Mill     3       0
    Tarn-Mill     1       0
    Inn-Mill      4       3
    Chance of waking cut off: from Aspen 0%, from the Mill 100%.
    """
}

test "a move stands if you're stranded by a wind that you didn't know" {
  var session = after(3, rests(11))
  lines = session.answer("r")
  expect not session.is_finished()
  expect heading_and_prompt(lines)
    == ("Day 4 of 7, hour 1 of 4", "{stranded_at("Aspen")} Your move?")
  expect session.answer("u") == move_stands
}

// In these weeks you wait at a rival's woodlot, are stranded, and have a road shoveled open again.
// You know night 3, 4, 5, 3 and 5 of them.
test "turns that passed by themselves go with the rest before, unless any of their winds was new" {
  (seed, way, hours, nights, stands) = each(
    (314, "k, b", 18, 0, false),
    (82, "k, b", 13, 1, false),       // Night 4 passes.
    (355, "k, b", 17, 2, false),      // Nights 5 and 6 do.
    (135, "k, m, f, c", 7, 2, true),  // Nights 3 and 4 do.
    (128, "k, b", 11, 3, true),       // Nights 4 to 6 do.
  )
  var session = after(seed, "{way}, {rests(hours)}")
  before = copy session
  until_stop = session.answer("r")
  stop = copy session
  passed = session.answer("r")
  expect passed.any(line => line.starts_with("You're stranded") and line.ends_with("bare."))
  expect (until_stop + passed).count(line => line.starts_with("*** Night")) == nights

  reopened = copy session
  if stands {
    expect session.answer("u") == move_stands and session.is_like(reopened)
  } else {
    expect session.answer("u") == taken_back(stop.look()) and session.is_like(stop)
    expect session.answer("u") == taken_back(before.look()) and session.is_like(before)
  }
}

test "a rival may strand you after dawn gave 0%, and your move can then be taken back" {
  var session = after(22, "k, m, k, a, k, m, i, a, k, m, i")
  expect session.answer("d a").last() == cut_off(0, 0)

  lines = session.answer("a")
  expect lines.any(line => line.starts_with("Rut shovels") and line.contains("from Aspen-Inn"))
  expect heading_and_prompt(lines)
    == ("Day 4 of 7, hour 1 of 4", "{stranded_at("Aspen")} Your move?")
  expect session.answer("u")[2] == "Day 3 of 7, hour 4 of 4"
}

// Plays at random until you're stranded. Returns what dawn gave for your last move, and its answer.
fn Session.play_until_stranded(edit self, edit rng: random.Rng) -> (Text, List<Text>)? {
  while not @is_finished() {
    line = rng.choice(typed_moves(@game.race)) else panic("resting is always legal")
    risk = @answer("dawn {line}").last() else panic("dawn answers")
    lines = @answer(line)
    if not @is_finished() and @game.race.is_stranded(:you) { return (risk, lines) }
  }

  none
}

test "whatever strands you was foretold, by dawn or else by the rules" {
  seed = each(1..=24)
  var session = Session(seed), rng = random.new(seed)
  (risk, lines) = session.play_until_stranded(edit rng) else return
  if risk.starts_with("Chance") and risk != cut_off(0, 0) { return }

  roads = valley.roads_at(session.game.race.sled(:you).place).map(road => road.title())
  expect lines.any(line => roads.any(road => line.contains("from {road}")))
  expect story.rules().any(line => line.contains("rival may dig up your last road"))
}
