// The helpers that tests of a session share, and then tests of lines and moves in general. Each
// other subject is tested beside its part: foresight, hindsight, insight, secrecy or stranding.
import random
import ./fixtures { snow_with }
import ./valley { Road }

// Types these lines, which have commas between them. Returns the answer to each.
pub fn type_lines(edit session: Session, lines: Str) -> ignorable List<List<Text>> {
  lines.split(',').filter(line => not line.is_blank()).map(line => session.answer(line))
}

// Returns the session with this seed, once these lines have been typed.
pub fn after(seed: Int, lines: Str) -> Session {
  var session = Session(seed)
  type_lines(edit session, lines)
  session
}

// The lines for some days of hauling to the mill and back by Inn. More lines may be added to them.
pub fn round_trips(days: Size) -> Text { "i, m, i, a, ".repeat(days) }

pub fn rests(hours: Size) -> Text { "r, ".repeat(hours) }

pub fn score(session: Session, carter: Carter) -> Int { session.game.race.sled(carter).delivered }

// Returns each legal move as it's typed.
fn typed_moves(race: Race) -> List<Text> {
  here = race.sled(:you).place
  race.legal_moves().map(move => match move {
    :haul(road) => "haul {road.beyond(here).name}"
    :pack(road) => "pack {road.beyond(here).name}"
    :shovel(from, onto) => "shovel {from.beyond(here).name} {onto.beyond(here).name}"
    :rest => "rest"
  })
}

// Plays the mover's turn, at random if it's yours. Returns the line that tells of it.
fn Session.play_any(edit self, edit rng: random.Rng) -> Text {
  if @game.race.mover() != :you { return @play(:theirs)[0] }
  move = rng.choice(@game.race.legal_moves()) else panic("resting is always legal")

  // What dawn says of a move is what it says once the move is made, and everyone has read it.
  supposed = @dawn(move)
  lines = @play(:yours(move))
  expect @dawn(none) == supposed
  lines[0]
}

fn Session.is_like(self, other: Session) -> Bool {
  @game == other.game
    and @talk == other.talk
    and @last_hints == other.last_hints
    and @rivals == other.rivals
    and @has_quit == other.has_quit
}

// Leaves one space between a table's cells.
fn squeezed(lines: [Text]) -> List<Text> { lines.map(line => line.words().list().join(" ")) }

fn above_prompt(lines: [Text]) -> Text { lines[lines.size - 2] }

fn cut_off(aspen: Int, mill: Int) -> Text {
  "Chance of waking cut off: from Aspen {aspen}%, from the Mill {mill}%."
}

const move_stands: List<Text> = [
  "You can't take back that move, since you've seen a wind that you didn't know.",
]

fn taken_back(board: [Text]) -> List<Text> { ["You take back your last move.", ""] + board }

// Lines that aren't moves

test "a line that isn't a legal move costs nothing" {
  var session = after(1, "pack kirk")
  before = copy session
  line = each(
    "",
    "look",
    "help",
    "dance",
    "q",
    "haul mill",
    "shovel inn inn",
    "pack kirk",
    "s k i",
    "w",
    "d",
    "d i",
    "d p k",
  )
  expect not session.answer(line).is_empty()
  expect session.game == before.game and session.talk == before.talk and not session.has_quit
}

test "a line that isn't a legal move is told why" {
  var session = after(1, "pack kirk")
  (line, reply) = each(
    ("dance", "Try haul, pack, shovel, rest, undo, weather, dawn, look, help or quit."),
    ("shovel kirk", "Write it as: shovel FROM ONTO"),
    ("w 3", "Write it as: weather"),
    ("haul oslo", "The places are Aspen, Kirk, Birch, Inn, Mill, Ford, Elm, Tarn, Cedar."),
    ("aspen", "You're at Aspen. Name a road by its far end."),
    ("mill", "No road runs from Aspen to Mill."),
    ("s i i", "Shovel from one road onto a different one."),
    ("s k i", "Aspen-Kirk is already packed hard until morning."),
  )
  expect session.answer(line) == [reply]
}

test "help gives the rules, and look gives the board" {
  var session = Session(1)
  expect session.answer("help")[0] == "LAST SLEDS BEFORE THE THAW"
  expect session.answer("look")[0] == "Day 1 of 7, hour 1 of 4"
}

test "help tells of every command" {
  var session = Session(1)
  commands = session.answer("help").filter(line => line.starts_with("  "))
  for verb in command.Verb.all { expect commands.any(line => line.contains(verb.name)) }
}

test "asking changes nothing else that's printed, and the last day has nothing to tell" {
  seed = each(5, 285)
  var quiet = Session(seed), curious = Session(seed), last_day_turns = 0
  while not quiet.is_finished() {
    answers = type_lines(edit curious, "w, d, d r")
    expect answers.all(lines => lines.all(line => line.size <= 80))
    if quiet.game.race.day() == 7 {
      last_day_turns += 1
      expect answers.all(lines => lines == ["Tonight the thaw takes every road."])
      expect above_prompt(curious.look()) == "Tonight the thaw takes every road."
      expect curious.answer("d dance") == quiet.answer("dance")
      expect type_lines(edit curious, "d s k k, d s i i") == type_lines(edit quiet, "s k k, s i i")
    }

    // A sled at the mill keeps an open road, so it stays there from day 4.
    route: List<Text> = ["i", "m", "i", "a"]
    race = copy quiet.game.race
    is_staying = race.day() >= 4 and race.sled(:you).place == :mill
    line = if is_staying { "r" } else { route[race.hour() - 1] }
    lines = quiet.answer(line)
    expect lines[0].starts_with("You ") and curious.answer(line) == lines
  }

  expect last_day_turns == 4
}

// Moves, nights and whole races

test "a move is followed by each rival's, and then the board" {
  var session = Session(1)
  lines = session.answer("rest")
  expect lines[..4].map(line => line.cut(' ').0) == ["You", "Marit", "Oskar", "Rut"]
  expect lines.has("Day 1 of 7, hour 2 of 4")
}

test "the prompt tells of an empty sled, and of each place next to it" {
  var session = after(5, "i")
  expect session.answer("m").last()
    == "You're at Mill with an empty sled, next to Kirk, Ford, Tarn, Inn. Your move?"
}

test "a haul is called a detour by where the sled was, and where it's bound" {
  // The road by Kirk is 7 deep, and the others here are 9.
  var session = Session(5)
  told = type_lines(edit session, "kirk, mill, kirk, aspen").map(answer => copy answer[0])
  expect told == [
    "You take a detour to Kirk.",
    "You haul to Mill, delivering 5 logs.",
    "You take a detour to Kirk.",
    "You haul to Aspen, loading up.",
  ]
}

test "a night is told with its wind, and what it did to the roads" {
  yours = [Road.aspen_kirk, Road.aspen_inn]
  snow = snow_with(yours.map(road => (road, Size(5))), elsewhere: 40, open_to_west: yours)
  var winds = Wind.all
  winds.swap(0, 1)
  game = Game(snow, Forecast.of(winds), [2, 3, 4, 5])
  var session = Session { game, talk: Hunch() }
  type_lines(edit session, "pack kirk, rest, rest")
  expect session.answer("rest").join("\n").contains("""
    *** Night 1 brings a west gale. ***
    Packing saved Aspen-Kirk.
    Now bare: Aspen-Inn.
    """)
  expect session.answer("inn") == ["Aspen-Inn is bare. It's no use until snow is shoveled onto it."]
}

test "a player who types at random reaches the end, on lines that fit a terminal" {
  seed = each(1..=4)
  var session = Session(seed), rng = random.new(seed)
  while not session.is_finished() {
    places = rng.sample(Place.all, 2).map(place => place.name)
    typed = [places[0], "pack {places[0]}", "shovel {places[0]} {places[1]}", "help"][rng.below(4)]
    for line in session.answer(typed) { expect line.size <= 80 }
    expect session.is_finished() or session.game.race.mover() == :you
  }

  expect session.game.race.is_over()
}

// Players replay weeks by their seeds, so these scores mustn't drift. The lines are typed blindly,
// with a rest at each stop for being stranded.
test "a seed and its moves give the race that they always have" {
  (seed, scores) = each((5, [16, 26, 28, 23]), (285, [15, 27, 9, 29]), (1, [9, 28, 30, 30]))
  var session = Session(seed)
  for line in "i, m, p i, i, a, r,".repeat(28).split(',') {
    if not session.is_finished() and session.game.race.is_stranded(:you) { _ = session.answer("r") }
    if not session.is_finished() { _ = session.answer(line) }
  }

  expect session.is_finished() and session.game.race.sleds.map(sled => sled.delivered) == scores
}
