// Tests of `dawn`, and of the board's warning.
import random
import ./valley { Road }

const first_dawn = """
                     west   south   south    east    east
                     gale  breeze    gale  breeze    gale
  Road        Now     20%     20%     20%     20%     20%
  Aspen-Kirk    7       6       4       2       6       6
  Aspen-Inn     9       8       8       8       6       4
  Birch-Kirk    9       8       6       4       8       8
  Birch-Ford    7       6       6       6       4       2
  Cedar-Ford    9       8       8       8       6       4
  Cedar-Tarn    7       6       4       2       6       6
  Elm-Tarn      7       6       6       6       4       2
  Elm-Inn       9       8       6       4       8       8
  Kirk-Mill     9       8       8       8       6       4
  Ford-Mill     9       8       6       4       8       8
  Tarn-Mill     9       8       8       8       6       4
  Inn-Mill      9       4       8       8       8       8
  Chance of waking cut off: from Aspen 0%, from the Mill 0%.
  """

test "dawn gives each road's depth after each wind that may blow" {
  var session = Session(5)
  expect session.answer("d").join("\n") == first_dawn
}

test "on your own night dawn has one column, marks packed roads and leaves out bare ones" {
  var session = after(5, round_trips(2))
  lines = squeezed(session.answer("d"))
  expect lines[..3] == ["west", "breeze", "Road Now 100%"] and lines.size == 3 + 8 + 1
  expect lines.has("Aspen-Inn 7 6") and lines.has("Inn-Mill 7 4")
  expect lines.has("Cedar-Ford 9 9 packed")
}

test "dawn gives the chance of the winds that would cut you off" {
  var session = after(5, round_trips(3) + "i")
  lines = squeezed(session.answer("d"))
  expect lines[..3] == ["west east east", "gale breeze gale", "Road Now 11% 22% 66%"]
  expect lines.has("Inn-Mill 4 0 3 3") and lines.last() == cut_off(0, 11)
}

test "a way that's already lost counts, but you aren't cut off from where you stand" {
  var session = after(5, round_trips(4) + "i, m, r, r")
  expect session.game.race.day() == 6 and session.answer("d").last() == cut_off(100, 0)
}

test "dawn with a move shows what it would do, and doesn't make it" {
  var session = Session(5), expected = squeezed(session.answer("d"))
  first_board = session.look()
  expected[3] = "Aspen-Kirk 4 3 1 0 3 3"
  expected[4] = "Aspen-Inn 12 11 11 11 9 7"
  expect squeezed(session.answer("dawn shovel kirk inn")) == expected
  expect session.answer("look") == first_board
}

test "dawn with a move that can't be made says why" {
  var session = after(5, round_trips(2))
  (line, reply) = each(
    ("d k", "Aspen-Kirk is bare. It's no use until snow is shoveled onto it."),
    ("d m", "No road runs from Aspen to Mill."),
    ("d quit", "Write it as: dawn [MOVE]"),
  )
  expect session.answer(line) == [reply] and not session.is_finished()
}

test "dawn with a move gives the chance of being cut off where that move leaves you" {
  var session = after(5, round_trips(3) + "i")
  expect session.answer("d p m").last() == cut_off(0, 0)
  expect session.answer("d m").last() == cut_off(11, 0)
  expect session.answer("d s a m").last() == cut_off(89, 0)

  session = after(5, round_trips(4))
  expect session.answer("d p i").last() == cut_off(0, 78)
  expect session.answer("d i").last() == cut_off(100, 78)
}

test "a board warns just above the prompt, if there's any chance of being cut off" {
  expect not Session(5).look().any(line => line.starts_with("Chance"))

  var session = after(5, round_trips(3))
  expect above_prompt(session.answer("i")) == cut_off(0, 11)
  expect above_prompt(session.answer("look")) == cut_off(0, 11)

  session = after(5, round_trips(4))
  expect above_prompt(session.look()) == cut_off(0, 100)
  type_lines(edit session, "i, m, r")
  expect above_prompt(session.answer("r")) == cut_off(100, 0)
}

// Reads a printed dawn as the player would, and compares it with the morning that came.
fn expect_came_true(dawn: [Text], morning: Race) {
  cells = dawn.map(line => line.words().list())
  wind = morning.past_winds.last() else panic("a night has passed")
  titles = List.filled_by(cells[0].size, at => "{cells[0][at]} {cells[1][at]}")
  column = 2 + (titles.find(wind.title()) else panic("the wind that blew was left out"))
  expect cells[2][column] != "0%"
  for road in Road.all {
    shown = if cells.first_where(row => row[0] == road.title()) is some(row) {
      row[column]
    } else {
      "0"
    }

    expect shown == "{morning.snow.depth(road)}"
  }

  for (goal, name) in [(Place.aspen, "from Aspen"), (Place.mill, "from the Mill")] {
    is_cut_off = not route.has_way(morning.snow, morning.sled(:you).place, goal)
    expect not dawn[dawn.size - 1].contains(if is_cut_off { "{name} 0%" } else { "{name} 100%" })
  }
}

test "the morning is as dawn gave it, and the board warns just when dawn sees a risk" {
  seed = each(1..=8)
  var session = Session(seed), rng = random.new(seed)
  while session.game.race.day() < 7 {
    var asked = List<(Race, List<Text>)>()
    while not session.game.race.is_dusk() {
      _ = session.play_any(edit rng)
      dawn = session.dawn(none)
      risk = dawn[dawn.size - 1]
      expect session.look().filter(line => line.starts_with("Chance"))
        == [risk].filter(line => line != cut_off(0, 0))
      asked.push((session.game.race, dawn))
    }

    dusk = copy session.game.race
    _ = session.pass_night()
    for (race, dawn) in asked {
      if race.snow == dusk.snow and race.sled(:you) == dusk.sled(:you) {
        expect_came_true(dawn, session.game.race)
      }
    }
  }
}
