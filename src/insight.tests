// Tests of what's worked out from moves: the talk, your odds and the rivals' hints.
import random
import ./game { Secret }
import ./weather { Side }

// The talk

test "you're told when your rivals read something into your move" {
  var session = Session(1)
  expect session.answer("shovel inn kirk")[..2] == [
    "You shovel 3 from Aspen-Inn (east) onto Aspen-Kirk (south).",
    "  Heads turn. The talk is of a south wind on night 5 (54%).",
  ]
}

test "talk that's nearly sure isn't called certain" {
  var session = after(285, round_trips(1))
  expect session.answer("i")[1] == "  Heads turn. The talk is of a west wind on night 2 (99%)."
}

test "a bluff takes hold, and changes what a rival does" {
  var session = Session(5)
  expect session.game.view(:you).secret == Secret { night: 3, wind: :west_breeze }

  // This is what Oskar would do after the same moves, if he had missed yours.
  var game = copy session.game, rivals = Rivals()
  _ = game.play(:pack(:aspen_kirk))
  marits_move = Move.shovel(:birch_ford, :birch_kirk)
  talk = rival.read_move(Hunch(), game.race, game.secret_night(:marit), marits_move)
  _ = game.play(marits_move)
  expect rivals.choose(game.view(:oskar), talk) == :pack(:cedar_ford)

  expect session.answer("p k")[..4] == [
    "You pack Aspen-Kirk (south).",
    "  Heads turn. The talk is of an east wind on night 3 (61%).",
    "Marit shovels 3 from Birch-Ford (east) onto Birch-Kirk (south).",
    "Oskar shovels 3 from Cedar-Ford (east) onto Cedar-Tarn (south).",
  ]
}

// Plays a week with a computer carter in your seat too. Returns how much likelier than by chance
// the talk made each secret wind, on the eve of its night.
fn insights(seed: Int) -> List<F64> {
  var session = Session(seed), stand_in = Rivals(), ratios = List<F64>()
  while session.game.race.day() <= 5 {
    if session.game.race.is_dusk() {
      night = Night(session.game.race.day())
      talk = copy session.talk
      _ = session.pass_night()
      wind = session.game.race.past_winds[night - 1]
      if night >= 2 { ratios.push(talk.chance(night, wind) * F64(7 - night)) }
    }

    _ = session.play(
      if session.game.race.mover() == :you {
        :yours(stand_in.choose(session.game.view(:you), session.talk))
      } else {
        :theirs
      }
    )
  }

  ratios
}

test "watching moves makes the true wind at least twice as likely as a blind guess, on average" {
  set_time_limit(120s)
  ratios = [1, 2, 3, 4].flat_map(seed => insights(seed))
  expect ratios.sum() / F64(ratios.size) > 2.0
}

// Your odds, as `weather` shows them

test "weather gives your odds for each night, and the talk of your own" {
  var session = Session(5)
  expect session.answer("w").join("\n") == """
                         West          South          East
    Night  Told to  breeze  gale  breeze  gale  breeze  gale
        1  nobody       0%   20%     20%   20%     20%   20%
        2  Marit        0%   20%     20%   20%     20%   20%
        3  You        100%    0%      0%    0%      0%    0%
        4  Rut          0%   20%     20%   20%     20%   20%
        5  Oskar        0%   20%     20%   20%     20%   20%
        6  nobody       0%   20%     20%   20%     20%   20%
    The talk of your night 3: west 33%, south 33%, east 33%.
    Marit has given no hint.
    Oskar has given no hint.
    Rut has given no hint.
    """
}

test "your odds, the talk and the hints follow everyone's moves" {
  lines = after(5, "i, m").weather()
  expect lines[3] == "    2  Marit        0%    9%     23%   61%      4%    2%"
  expect lines[8..] == [
    "The talk of your night 3: west 12%, south 24%, east 64%.",
    "Marit's last hint, on day 1 at hour 2, was of a south wind:",
    "Marit packs Birch-Kirk (south).",
    "Oskar's last hint, on day 1 at hour 1, was of a south wind:",
    "Oskar packs Cedar-Ford (east).",
    "Rut's last hint, on day 1 at hour 1, was of an east wind:",
    "Rut shovels 3 from Elm-Inn (south) onto Elm-Tarn (east).",
  ]
}

test "weather shows a faint chance as 1%, and a near certainty as 99%" {
  lines = after(285, round_trips(1) + "i").weather()
  expect lines[5].words().list()[2..] == ["6%", "0%", "10%", "84%", "0%", "1%"]
  expect lines[7] == "The talk of your night 2: west 99%, south 1%, east 1%."
}

test "weather drops each night that has passed, and then the talk of yours" {
  on_your_day = after(5, round_trips(2)).weather()
  expect on_your_day[2..6].map(line => line.trim()[..1]) == ["3", "4", "5", "6"]
  expect on_your_day[6].starts_with("The talk of your night 3: ")
  expect not after(5, round_trips(3)).weather().any(line => line.starts_with("The talk"))
}

test "after your night, weather has just the nights and the hint that are left" {
  var session = after(5, round_trips(4))
  expect session.answer("w").join("\n") == """
                         West          South          East
    Night  Told to  breeze  gale  breeze  gale  breeze  gale
        5  Oskar        0%   78%      0%    0%     22%    0%
        6  nobody       0%   22%      0%    0%     78%    0%
    Oskar's last hint, on day 4 at hour 1, was of a west wind:
    Oskar hauls to Ford.
    """
}

// The rivals' hints

test "a rival's hint is shown up to that rival's night, and no longer" {
  (days, rivals) = each((1, "Marit Oskar Rut"), (2, "Oskar Rut"), (3, "Oskar Rut"), (4, "Oskar"))
  hints = after(5, round_trips(days)).weather().filter(line => line.contains(" hint"))
  expect hints.map(line => line.cut(' ').0.trim_suffix("'s")).join(" ") == rivals
}

test "weather marks a hint that your odds rule out, and not one that's only unlikely" {
  var session = after(154, round_trips(1))
  expect session.answer("w").last_items(5) == [
    "Marit has given no hint.",
    "Oskar's last hint, on day 1 at hour 4, was of a south wind:",
    "Oskar shovels 3 from Kirk-Mill (west) onto Tarn-Mill (east).",
    "Rut's last hint, on day 2 at hour 1, was of a west wind, which is ruled out:",
    "Rut hauls to Mill, delivering 5 logs.",
  ]

  lines = after(5, round_trips(1)).weather()
  expect squeezed(lines)
    .any(line => line.starts_with("5 Oskar") and line.words().list()[4..6] == ["0%", "1%"])
  expect lines.any(line => line.starts_with("Oskar's last") and line.ends_with("a south wind:"))
}

// A plain model of the test for "Heads turn". Returns the side that's talked of.
fn side_talked_of(before: Hunch, now: Hunch, night: Night) -> Side? {
  side = try Side.all.first_where(side => {
    Side.all.all(other => now.side_chance(night, side) >= now.side_chance(night, other))
  })

  if now.side_chance(night, side) - before.side_chance(night, side) >= 0.08 { side } else { none }
}

// Reads a printed weather as the player would: has the carter's row 0% for both of the side's
// winds?
fn is_ruled_out_in(weather: [Text], carter: Carter, side: Side) -> Bool {
  row = weather.map(line => line.words().list()).first_where(cells => cells[1] == carter.title)
    else panic("that night is still to come")
  row[2 + 2 * Int(side)..].first_items(2) == ["0%", "0%"]
}

test "weather ends with each rival's last move that turned heads, marked if its table rules it out" {
  seed = each(1..=12)
  var session = Session(seed), rng = random.new(seed), hints = Map<Carter, Hint>()
  for day in 1..=5 {
    for turn in 0..16 {
      carter = session.game.race.mover()
      before = copy session.talk
      line = session.play_any(edit rng)
      if side_talked_of(before, session.talk, session.game.secret_night(carter)) is some(side) {
        hints[carter] = Hint { day, hour: turn / 4 + 1, side, line }
      }

      weather = session.weather()
      rivals = Carter.all[1..].filter(other => session.game.secret_night(other) >= day)
      above = 2 + (7 - day) + if session.game.secret_night(:you) >= day { 1 } else { 0 }
      expect weather[above..] == rivals.flat_map(other => {
        hint = hints.get(other) else return ["{other.title} has given no hint."]
        when = "on day {hint.day} at hour {hint.hour}"
        wind = if hint.side == :east { "an east wind" } else { "a {hint.side} wind" }
        mark = if is_ruled_out_in(weather, other, hint.side) { ", which is ruled out" } else { "" }
        ["{other.title}'s last hint, {when}, was of {wind}{mark}:", hint.line]
      })

      expect weather.all(printed => printed.size <= 80)
    }

    _ = session.pass_night()
  }
}
