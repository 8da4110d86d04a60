// Reads a line that the player typed.
import ./race { Move }
import ./valley { Place, Road, road_between }

pub type Command = play(Move) | undo | weather | dawn(Move?) | look | help | quit

pub type Mistake =
  | not_a_command
  | wrong_places(Verb)
  | not_a_place
  | no_road_to(Place)
  | partial_quit

// Where two begin with the same letters, the earlier one wins.
pub table Verb | usage: Str         | is_move: Bool {
  haul         | "haul PLACE"       | true
  pack         | "pack PLACE"       | true
  shovel       | "shovel FROM ONTO" | true
  rest         | "rest"             | true
  undo         | "undo"             | false
  weather      | "weather"          | false
  dawn         | "dawn [MOVE]"      | false
  look         | "look"             | false
  help         | "help"             | false
  quit         | "quit"             | false
}

fn verb_named(word: Str) -> Verb? { Verb.all.first_where(verb => verb.name.starts_with(word)) }

fn place_named(word: Str) -> Place? { Place.all.first_where(place => place.name.starts_with(word)) }

// A road is named by the place at its far end.
fn road_named(word: Str, here: Place) -> Road {
  place = place_named(word) else fail Mistake.not_a_place
  road_between(here, place) else fail Mistake.no_road_to(place)
}

// `here` is where the player's sled is. Any word but `quit` may be cut short, and a place alone
// means a haul.
pub fn parse(line: Str, here: Place) -> Command {
  // Quitting can't be undone, so no slip may do it.
  claim (succeeds and result == :quit) == (line.lower_ascii().words().list() is ["quit"])

  lower = line.lower_ascii()
  parse_words(lower.words().list(), here)
}

fn parse_words(words: [Str], here: Place) -> Command {
  first = words.first() else return :look
  if words is ["?"] | ["h"] { return :help }  // With a place after it, h is for haul.
  if words.size == 1 and place_named(first) is not none {
    return :play(:haul(road_named(first, here)))
  }

  verb = verb_named(first) else fail Mistake.not_a_command
  match (verb, words[1..]) {
    (:haul, [to]) => :play(:haul(road_named(to, here)))
    (:pack, [to]) => :play(:pack(road_named(to, here)))
    (:shovel, [from, onto]) => :play(:shovel(road_named(from, here), road_named(onto, here)))
    (:rest, []) => :play(:rest)
    (:undo, []) => :undo
    (:weather, []) => :weather
    (:dawn, []) => :dawn(none)
    (:dawn, move) => :dawn(move_after_dawn(move, here))
    (:look, []) => :look
    (:help, []) => :help
    (:quit, []) if first == "quit" => :quit
    (:quit, []) => fail Mistake.partial_quit
    else => fail Mistake.wrong_places(verb)
  }
}

fn move_after_dawn(words: [Str], here: Place) -> Move {
  // Another command's own words aren't read, so a long line of dawns can't run out of stack.
  if verb_named(words[0]) is some(verb) and not verb.is_move { fail Mistake.wrong_places(:dawn) }
  :play(move) = parse_words(words, here) else fail Mistake.wrong_places(:dawn)
  move
}
