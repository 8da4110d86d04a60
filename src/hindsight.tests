// Tests of `undo`. Those with a stranded player are in stranding.tests.
import random

const no_move: List<Text> = ["There's no move to take back."]

test "there's no move to take back on the first board" {
  var session = Session(5)
  expect session.answer("undo") == no_move
  expect session.answer("look") == Session(5).look()
}

test "undo shows the board on which the move was made" {
  var session = after(5, "i")
  expect session.answer("u").join("\n") == """
    You take back your last move.

    Day 1 of 7, hour 1 of 4

     Aspen[Y] -- 7s ---- Kirk ---- 9s -- Birch[M]           Delivered  Sled  Knows
         |                 |                 |       You            0     5  night 3
        9e                9e                7e       Marit          0     5  night 2
         |                 |                 |       Oskar          0     5  night 5
        Inn ---- 9w ---- Mill ---- 9s ---- Ford      Rut            0     5  night 4
         |                 |                 |
        9s                9e                9e
         |                 |                 |
      Elm[R] --- 7e ---- Tarn ---- 7s -- Cedar[O]

    Gales to come: west, south, east. Breezes to come: west, south, east.
    Your secret: west breeze on night 3, after day 3.
    You're at Aspen with 5 logs, next to Kirk, Inn. Your move?
    """
}

test "each undo takes back one more move, and its delivery" {
  var session = after(5, "i, m")
  expect score(session, :you) == 5

  lines = session.answer("UND")
  expect lines == taken_back(after(5, "i").look()) and lines[2] == "Day 1 of 7, hour 2 of 4"
  expect session.game.race.sled(:you) == race.Sled { place: :inn, logs: 5, delivered: 0 }
  expect session.answer("u") == taken_back(Session(5).look())
  expect session.answer("u") == no_move
}

test "undo passes over lines that weren't moves" {
  var session = after(5, "s k i, w, d r, look, xyz, m, help, s i i")
  expect session.answer("u") == taken_back(Session(5).look())
  snow = session.game.race.snow
  expect snow.depth(:aspen_kirk) == 7 and snow.depth(:aspen_inn) == 9
}

test "moves that were taken back leave no trace in the talk" {
  var session = after(5, "k, u, p i, u, r, u"), fresh = Session(5)
  answers = type_lines(edit session, round_trips(1))
  expect answers == type_lines(edit fresh, round_trips(1))
  expect answers[0][..2]
    == ["You haul to Inn.", "  Heads turn. The talk is of an east wind on night 3 (54%)."]
}

test "undo unpacks a road, and brings back the board's warning" {
  var session = after(5, round_trips(3) + "i")
  shown = session.look()
  type_lines(edit session, "p m")
  expect session.answer("u") == taken_back(shown)
  expect shown[0] == "Day 4 of 7, hour 2 of 4" and above_prompt(shown) == cut_off(0, 11)
  snow = session.game.race.snow
  expect snow.depth(:inn_mill) == 4 and not snow.is_packed(:inn_mill)
}

test "undo takes back the start of a rival's breakout, and only as far as the move goes" {
  var session = after(250, round_trips(3))
  morning = copy session
  answers = type_lines(edit session, "r, r, r")
  type_lines(edit session, "u, u")
  expect type_lines(edit session, "r, r") == answers[1..]
  expect session.answer("r")[1] == "Marit hauls to Mill, delivering 4 logs."

  session = after(250, round_trips(3) + "r, u")
  expect session.is_like(morning)
}

test "a mistyped undo takes nothing back" {
  var session = after(5, "i")
  expect session.answer("undo 2") == ["Write it as: undo"]
  expect session.answer("d u") == ["Write it as: dawn [MOVE]"]
  expect session.answer("undone")
    == ["Try haul, pack, shovel, rest, undo, weather, dawn, look, help or quit."]
  expect session.answer("look") == after(5, "i").look()
}

// With seed 5, nobody was told night 1, and nights 2 and 4 are Marit's and Rut's.
test "undo goes back to the morning, but not over a wind that you didn't know" {
  var session = after(5, round_trips(each(1, 2, 4)))
  first_hour = copy session
  type_lines(edit session, "i")
  expect session.answer("u") == taken_back(first_hour.look())
  for _ in 0..2 {
    expect session.answer("u") == move_stands and session.is_like(first_hour)
  }
}

test "undo goes back over your own night, as far as the night before" {
  var session = after(5, round_trips(3))
  for hour in reverse 1..=4 {
    expect session.answer("u")[2] == "Day 3 of 7, hour {hour} of 4"
  }

  expect session.answer("u") == move_stands and session.is_like(after(5, round_trips(2)))
}

test "undo goes back over night 6, whose wind was the only one left, but not over Oskar's night 5" {
  var session = after(5, round_trips(4) + "i, m, " + rests(6))
  expect session.game.race.day() == 7
  for hour in reverse 1..=4 {
    expect session.answer("u")[2] == "Day 6 of 7, hour {hour} of 4"
  }

  expect session.answer("u") == move_stands
}

// A move that hasn't been taken back, with what was printed before it and in answer to it.
data Made { line: Text, board: List<Text>, weather: List<Text>, answer: List<Text> }

// Reads what was printed as the player would: did a wind blow that `weather` hadn't given as 100%?
fn Made.showed_new_wind(self) -> Bool {
  @answer.filter_map(line => line.strip_prefix("*** Night ")).any(news => {
    not @weather.any(row => row.trim().starts_with(news[..1]) and row.contains("100%"))
  })
}

test "a race with undo is the race of the moves that stand, and no new wind is taken back" {
  set_time_limit(120s)
  seed = each(1..=6)
  var session = Session(seed), rng = random.new(seed), standing = List<Made>(), undone = 0
  while not session.is_finished() {
    if rng.below(3) > 0 {
      line = rng.choice(typed_moves(session.game.race)) else panic("resting is always legal")
      (board, weather) = (session.look(), session.weather())
      standing.push(Made { line, board, weather, answer: session.answer(line) })
      continue
    }

    answer = session.answer("u")
    if standing.last()?.showed_new_wind() == true {
      expect answer == move_stands
    } else if standing.pop() is some(last) {
      expect answer == taken_back(last.board)
      undone += 1
    } else {
      expect answer == no_move
    }
  }

  var fresh = Session(seed)
  for made in standing {
    expect fresh.look() == made.board and fresh.weather() == made.weather
    expect fresh.answer(made.line) == made.answer
  }

  expect fresh.is_like(session) and undone > 0
}
