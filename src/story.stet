// Puts what happens into words.
import unicode/wrapping
import ./command { Mistake }
import ./hint { Rumor }
import ./race { Carter, Haul, Outcome, Race, Refusal, Sled, full_load }
import ./snow { Snow, shovelful }
import ./valley { Place, Road, roads_at }
import ./weather { Wind, breeze_melt, gale_melt, sheltered_melt }

const line_width = 80.0

// The last day has this in place of anything about the nights ahead.
pub const thaw_line = "Tonight the thaw takes every road."

pub fn rules() -> List<Text> {
  text = """
    LAST SLEDS BEFORE THE THAW

    You have one week to haul logs from your woodlot at Aspen to the Mill. Whoever
    delivers the most wins. Your sled takes on {full_load} logs whenever it comes home.

    A road marked 7w has snow 7 deep, and lies open to the west. Snow bears one log
    for each unit of depth and spills the rest. No sled can cross a bare road, so
    take care where you spend the night.
    A rival may dig up your last road, and the board can't warn you of that.

    Each night's wind melts {breeze_melt} (a breeze) or {gale_melt} (a gale) from the roads that lie open
    to it, and {sheltered_melt} from the others. Each of the six winds blows once. Every carter has
    been told one night's wind, so watch your rivals. They're watching you.

    A move takes an hour. Name a road by the place at its far end.
      haul kirk        drive to Kirk (or just: k)
      pack kirk        that road won't melt tonight, and can't be dug (p k)
      shovel inn kirk  move up to {shovelful} snow from the first onto the second (s i k)
      rest             let the hour pass (r)

    These take no time.
      undo             take back a move, but not past a wind you didn't know (u)
      weather          your odds of each night's wind, and your rivals' hints (w)
      dawn             tomorrow's roads, and your chance of waking cut off (d)
      dawn pack kirk   the same, as if you had made that move (d p k)
      look, help, quit
    """
  text.lines().map(line => copy line)
}

fn logs(count: Int) -> Text { count.with_noun("log", "logs") }

// Gives "a", "a and b" or "a, b and c".
fn listed(items: [Text]) -> Text {
  if items.size < 2 { return items.join("") }
  "{items[..items.size - 1].join(", ")} and {items[items.size - 1]}"
}

// Gives "You haul" or "Marit hauls".
fn does(carter: Carter, verb: Str) -> Text {
  "{carter.title} {verb}{if carter == :you { "" } else { "s" }}"
}

fn exposed(road: Road, snow: Snow) -> Text { "{road.title()} ({snow.exposure(road)})" }

fn haul_line(carter: Carter, haul: Haul, is_detour: Bool) -> Text {
  var deeds: List<Text> = []
  if haul.spilled > 0 { deeds.push("spilling {logs(haul.spilled)} on thin snow") }
  if haul.unloaded > 0 { deeds.push("delivering {logs(haul.unloaded)}") }
  if haul.is_reloaded { deeds.push("loading up") }

  way = if is_detour { "{does(carter, "take")} a detour" } else { does(carter, "haul") }
  "{way} to {haul.sled.place.title}{if deeds.is_empty() { "" } else { ", " }}{listed(deeds)}."
}

pub fn turn(carter: Carter, outcome: Outcome, is_detour: Bool, snow: Snow) -> Text {
  match outcome {
    :hauled(haul) => haul_line(carter, haul, is_detour)
    :packed(road) => "{does(carter, "pack")} {exposed(road, snow)}."
    :shoveled(from, onto, moved) =>
      "{does(carter, "shovel")} {moved} from {exposed(from, snow)} onto {exposed(onto, snow)}."
    :rested => "{does(carter, "rest")}."
  }
}

pub fn rumor(rumor: Rumor) -> Text {
  wind = "{rumor.side.article()} {rumor.side} wind on night {rumor.night}"
  "  Heads turn. The talk is of {wind} ({rumor.percent}%)."
}

pub fn stranded(place: Place) -> Text {
  "You're stranded at {place.title}, where every road is bare."
}

pub fn night(number: Int, wind: Wind, dusk: Snow, dawn: Snow) -> List<Text> {
  held = Road.all.filter(road => dusk.is_packed(road) and dusk.exposure(road) == wind.side)
  bared = Road.all.filter(road => dawn.is_bare(road) and not dusk.is_bare(road))
  lines: List<Text> = ["", "*** Night {number} brings {wind.side.article()} {wind.title()}. ***"]
  lines + road_news("Packing saved", held) + road_news("Now bare:", bared) + [""]
}

fn road_news(opening: Str, roads: [Road]) -> List<Text> {
  if roads.is_empty() { return [] }
  news = "{opening} {listed(roads.map(road => road.title()))}."
  wrapping.at_spaces(news, line_width, word => F64(word.size))
}

pub fn prompt(race: Race) -> Text {
  sled = race.sled(:you)
  if race.is_stranded(:you) { return stranded(sled.place) + " Your move?" }

  cargo = if sled.logs == 0 { "an empty sled" } else { logs(sled.logs) }
  neighbors = roads_at(sled.place).map(road => road.beyond(sled.place).title)
  "You're at {sled.place.title} with {cargo}, next to {neighbors.join(", ")}. Your move?"
}

pub fn mistake(mistake: Mistake, here: Place) -> Text {
  match mistake {
    :not_a_command => "Try haul, pack, shovel, rest, undo, weather, dawn, look, help or quit."
    :wrong_places(verb) => "Write it as: {verb.usage}"
    :not_a_place => "The places are {Place.all.map(place => place.title).join(", ")}."
    :no_road_to(place) if place == here => "You're at {here.title}. Name a road by its far end."
    :no_road_to(place) => "No road runs from {here.title} to {place.title}."
    :partial_quit => "To give up the race, type quit in full."
  }
}

pub fn refusal(refusal: Refusal) -> Text {
  match refusal {
    :out_of_reach(road) => "You aren't at either end of {road.title()}."
    :bare(road) => "{road.title()} is bare. It's no use until snow is shoveled onto it."
    :packed(road) => "{road.title()} is already packed hard until morning."
    :same_road => "Shovel from one road onto a different one."
  }
}

pub fn ending(race: Race) -> List<Text> {
  var lines: List<Text> = [
    "",
    "*** The thaw has come, and the last snow runs into the river. ***",
    "",
  ]
  for carter in Carter.all.sorted_by(carter => -race.sled(carter).delivered) {
    sled = race.sled(carter)
    left = if sled.logs > 0 { ", and left {sled.logs} in the mud" } else { "" }
    lines.push("{carter.title} delivered {logs(sled.delivered)}{left}.")
  }

  verdict = match race.leaders()[..] {
    [winner] => "{does(winner, "win")}!"
    winners => "{listed(winners.map(winner => copy winner.title))} share the win."
  }

  lines + ["", verdict]
}
