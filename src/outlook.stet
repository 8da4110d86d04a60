// Tells you what you can work out about the nights ahead. It's given your View and what everyone
// saw, so it can't show anyone's secret but yours.
import ./game { View }
import ./hint { Hint }
import ./hunch { Hunch }
import ./morning { Morning, Risk }
import ./race { Carter }
import ./snow { Snow }
import ./story
import ./valley { Road }
import ./weather { Night, Side, Wind, night_count }

const weather_heading: List<Text> = [
  "                     West          South          East",
  "Night  Told to  breeze  gale  breeze  gale  breeze  gale",
]

fn weather_row(night: Night, secret_nights: [Night], odds: Hunch) -> Text {
  told = if secret_nights.find(night) is some(at) { Carter.all[at].title } else { "nobody" }
  cells = Wind.all.map(
    wind => "{odds.percent(night, [wind])}%".pad_start(if wind.is_gale { 6 } else { 8 })
  )
  "{night}".pad_start(5) + "  {told.pad_end(7)}{cells.join("")}"
}

fn talk_line(talk: Hunch, night: Night) -> Text {
  sides = Side.all.map(side => "{side} {talk.side_percent(night, side)}%")
  "The talk of your night {night}: {sides.join(", ")}."
}

// `night` is the one that the carter knows.
fn hint_lines(carter: Carter, last: Hint?, night: Night, odds: Hunch) -> List<Text> {
  hint = last else return ["{carter.title} has given no hint."]
  when = "on day {hint.day} at hour {hint.hour}"
  wind = "{hint.side.article()} {hint.side} wind"
  mark = if odds.side_percent(night, hint.side) == 0 { ", which is ruled out" } else { "" }
  ["{carter.title}'s last hint, {when}, was of {wind}{mark}:", hint.line]
}

// `secret_nights` and `last_hints` have an item for each carter.
pub fn weather(view: View, secret_nights: [Night], talk: Hunch, last_hints: [Hint?]) -> List<Text> {
  if view.race.is_last_day() { return [story.thaw_line] }

  day = view.race.day()
  odds = talk.odds_for(view)
  var lines = weather_heading
  for night in day..=night_count { lines.push(weather_row(night, secret_nights, odds)) }
  if view.secret.night >= day { lines.push(talk_line(talk, view.secret.night)) }
  for at, carter in Carter.all {
    if carter != :you and secret_nights[at] >= day {
      lines.append(hint_lines(carter, last_hints[at], secret_nights[at], odds))
    }
  }

  lines
}

fn dawn_row(title: Str, now: Str, cells: [Text]) -> Text {
  title.pad_end(10) + now.pad_start(5) + cells.map(cell => cell.pad_start(8)).join("")
}

fn dawn_table(snow: Snow, mornings: [Morning]) -> List<Text> {
  var lines: List<Text> = [
    dawn_row("", "", mornings.map(each => "{each.wind.side}")),
    dawn_row("", "", mornings.map(each => copy each.wind.strength())),
    dawn_row("Road", "Now", mornings.map(each => "{each.percent}%")),
  ]
  for road in Road.all.filter(road => not snow.is_bare(road)) {
    depths = mornings.map(each => "{each.snow.depth(road)}")
    mark = if snow.is_packed(road) { "  packed" } else { "" }
    lines.push(dawn_row(road.title(), "{snow.depth(road)}", depths) + mark)
  }

  lines
}

fn risk_line(risk: Risk) -> Text {
  "Chance of waking cut off: from Aspen {risk.woodlot}%, from the Mill {risk.mill}%."
}

pub fn dawn(view: View, talk: Hunch) -> List<Text> {
  race = view.race
  if race.is_last_day() { return [story.thaw_line] }

  odds = talk.odds_for(view)
  dawn_table(race.snow, morning.mornings(race, odds)) + [risk_line(morning.risk(race, odds))]
}

// Returns the last line of `dawn`, if there's any chance of being cut off.
pub fn warning(view: View, talk: Hunch) -> List<Text> {
  if view.race.is_last_day() { return [] }

  risk = morning.risk(view.race, talk.odds_for(view))
  if risk.woodlot > 0 or risk.mill > 0 { [risk_line(risk)] } else { [] }
}
