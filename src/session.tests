import random
import ./valley { Place }

test "a line that isn't a legal move costs nothing" {
  var session = Session(1)
  _ = session.answer("pack kirk")
  before = copy session
  line = each("", "look", "help", "dance", "haul mill", "shovel inn inn", "pack kirk", "s k i")
  expect not session.answer(line).is_empty()
  expect session == before
}

test "a move is followed by each rival's, and then the board" {
  var session = Session(1)
  lines = session.answer("rest")
  expect lines[..4].map(line => line.cut(' ').0) == ["You", "Marit", "Oskar", "Rut"]
  expect lines.has("Day 1 of 7, hour 2 of 4")
}

test "a stranded player's turns pass by themselves" {
  var session = Session(1), lines = List<Text>(), asked = 0
  while not session.is_finished() {
    lines.append(session.answer("rest"))
    asked += 1
  }

  stranded = lines.count(line => line == "You're stranded at Aspen, where every road is bare.")
  expect stranded > 0 and asked + stranded == 28
}

test "a player who types at random reaches the end, on lines that fit a terminal" {
  seed = each(1..=4)
  var session = Session(seed), rng = random.new(seed)
  while not session.is_finished() {
    places = rng.sample(Place.all, 2).map(place => place.name)
    typed = [places[0], "pack {places[0]}", "shovel {places[0]} {places[1]}", "help"][rng.below(4)]
    for line in session.answer(typed) { expect line.size <= 80 }
    expect session.is_finished() or session.game.race.mover() == :you
  }

  expect session.game.race.is_over()
}

test "you're told when your rivals read something into your move" {
  var session = Session(1)
  expect session.answer("shovel inn kirk")[..2] == [
    "You shovel 3 from Aspen-Inn (east) onto Aspen-Kirk (south).",
    "  Heads turn. The talk is of a south wind on night 5 (54%).",
  ]
}
