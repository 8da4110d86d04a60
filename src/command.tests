expect parse(each("haul kirk", "h k", "kirk", "k", "  HAUL\tKirk "), :aspen)
  == :play(:haul(:aspen_kirk))

expect parse(each("pack mill", "p m"), :tarn) == :play(:pack(:tarn_mill))
expect parse(each("shovel ford inn", "s f i"), :mill) == :play(:shovel(:ford_mill, :inn_mill))
expect parse(each("rest", "r"), :mill) == :play(:rest)
expect parse(each("weather", "w", "WEA"), :mill) == :weather
expect parse(each("dawn", "d", "DA"), :mill) == :dawn
expect parse(each("look", "l", "", "  "), :mill) == :look
expect parse(each("help", "h", "he", "?"), :mill) == :help
expect parse(each("quit", "q"), :mill) == :quit

expect parse(each("dance", "kirk inn", "é"), :aspen) fails :not_a_command
expect parse("haul oslo", :aspen) fails :not_a_place
expect parse(each("haul mill", "mill"), :aspen) fails :no_road_to(:mill)
expect parse("pack aspen", :aspen) fails :no_road_to(:aspen)
expect parse(each("shovel kirk", "shovel kirk inn kirk"), :aspen) fails :wrong_places(:shovel)
expect parse("haul", :aspen) fails :wrong_places(:haul)
expect parse("quit now", :aspen) fails :wrong_places(:quit)

test "one letter is enough for any place, and is never a verb's" {
  place = each(Place.all)
  expect place_named(place.name[..1]) == place
  expect verb_named(place.name[..1]) is none
}

test "any line is a command or a mistake, and names only roads within reach" (
  line: Text,
  here: Place,
) {
  command = parse(line, here) catch _ { return }
  if command is :play(:haul(road)) { expect road.touches(here) }
}
