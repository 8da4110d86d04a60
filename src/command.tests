expect parse(each("haul kirk", "h k", "kirk", "k", "  HAUL\tKirk "), :aspen)
  == :play(:haul(:aspen_kirk))

expect parse(each("pack mill", "p m"), :tarn) == :play(:pack(:tarn_mill))
expect parse(each("shovel ford inn", "s f i"), :mill) == :play(:shovel(:ford_mill, :inn_mill))
expect parse(each("rest", "r"), :mill) == :play(:rest)
expect parse(each("undo", "u", "UND"), :mill) == :undo
expect parse(each("weather", "w", "WEA"), :mill) == :weather
expect parse(each("dawn", "d", "DA"), :mill) == :dawn(none)
expect parse(each("look", "l", "", "  "), :mill) == :look
expect parse(each("help", "h", "he", "?"), :mill) == :help
expect parse(each("quit", "QUIT", " Quit\t"), :mill) == :quit

expect parse(each("dance", "undone", "kirk inn", "é"), :aspen) fails :not_a_command
expect parse("haul oslo", :aspen) fails :not_a_place
expect parse(each("haul mill", "mill"), :aspen) fails :no_road_to(:mill)
expect parse("pack aspen", :aspen) fails :no_road_to(:aspen)
expect parse(each("shovel kirk", "shovel kirk inn kirk"), :aspen) fails :wrong_places(:shovel)
expect parse("haul", :aspen) fails :wrong_places(:haul)
expect parse(each("undo 2", "u k"), :aspen) fails :wrong_places(:undo)
expect parse(each("quit now", "q now"), :aspen) fails :wrong_places(:quit)
expect parse(each("q", "QU", " qui "), :aspen) fails :partial_quit

expect parse(each("dawn haul kirk", "d h k", "d k", " DAWN\tKirk"), :aspen)
  == :dawn(Move.haul(:aspen_kirk))

expect parse(
  "d {each("quit", "l", "h", "he k", "?", "w", "w 3", "d", "d k", "quit now", "undo", "u 2")}",
  :aspen,
) fails :wrong_places(:dawn)

fn mistake_in(line: Str) -> Mistake? {
  _ = parse(line, :aspen) catch mistake { return mistake }
  none
}

test "a move after dawn is read as it would be alone, and so is a mistake in one" {
  first = each("haul", "ha", "p", "shovel", "r", "k", "mill", "dance")
  line = first + each("", " k", " aspen", " oslo", " k i", " k k", " k i k")
  alone = parse(line, :aspen) catch mistake {
    expect mistake_in("dawn {line}") == mistake
    return
  }

  :play(move) = alone else panic("none of these lines is another command")
  expect parse("dawn {line}", :aspen) == :dawn(move)
}

test "one letter is enough for any place, and is never a verb's" {
  place = each(Place.all)
  expect place_named(place.name[..1]) == place
  expect verb_named(place.name[..1]) is none
}

test "any line is a command or a mistake, and names only roads within reach" (
  line: Text,
  here: Place,
) {
  command = parse(line, here) catch _ { return }
  if command is :play(:haul(road)) { expect road.touches(here) }
}
