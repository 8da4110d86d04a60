// Draws what you can see before a move. It's drawn from your View, so it can't show anyone's secret
// but yours.
import ./game { Secret, View }
import ./race { Carter, Race, day_count, hours_per_day }
import ./snow { Snow }
import ./story
import ./valley { Place, Road }
import ./weather { Night, Wind }

const map_width = 49
const map_height = 9

type Canvas { rows: List<List<u8>> }

fn Canvas.write_centered(edit self, row: Int, column: Int, text: Str) {
  for at, byte in text.bytes { @rows[row][column - text.size / 2 + at] = byte }
}

fn row_of(place: Place) -> Int { Int(place) / 3 * 4 }
fn column_of(place: Place) -> Int { 5 + Int(place) % 3 * 18 }

table Surface | across: Str | down: Str {
  loose       | "-"         | "|"
  packed      | "="         | "#"
  bare        | "."         | ":"
}

fn surface(snow: Snow, road: Road) -> Surface {
  if snow.is_bare(road) { :bare } else if snow.is_packed(road) { :packed } else { :loose }
}

fn Canvas.draw_road(edit self, snow: Snow, road: Road) {
  row = (row_of(road.one_end) + row_of(road.other_end)) / 2
  column = (column_of(road.one_end) + column_of(road.other_end)) / 2
  if row == row_of(road.one_end) {
    @write_centered(row, column, surface(snow, road).across.repeat(15))
  } else {
    @write_centered(row - 1, column, surface(snow, road).down)
    @write_centered(row + 1, column, surface(snow, road).down)
  }

  @write_centered(row, column, " {snow.depth(road)}{snow.exposure(road).name[..1]} ")
}

fn Canvas.draw_place(edit self, race: Race, place: Place) {
  here = Carter.all.filter(carter => race.sled(carter).place == place)
  initials = here.map(carter => carter.title[..1]).join("")
  label = if here.is_empty() { " {place.title} " } else { " {place.title}[{initials}] " }

  // A crowd at the left edge pushes its label to the right.
  @write_centered(row_of(place), max(column_of(place), label.size / 2), label)
}

fn map_lines(race: Race) -> List<Text> {
  var canvas = Canvas { rows: List.filled(map_height, List.filled(map_width, u8(' '))) }
  for road in Road.all { canvas.draw_road(race.snow, road) }
  for place in Place.all { canvas.draw_place(race, place) }
  canvas.rows.map(row => row.utf8_lossy())
}

fn standings_lines(race: Race, secret_nights: [Night]) -> List<Text> {
  var lines: List<Text> = ["       Delivered  Sled  Knows"]
  for at, carter in Carter.all {
    sled = race.sled(carter)
    counts = "{sled.delivered}".pad_start(11) + "{sled.logs}".pad_start(6)
    lines.push("{carter.title.pad_end(5)}{counts}  night {secret_nights[at]}")
  }

  lines
}

fn sides(winds: [Wind]) -> Text {
  if winds.is_empty() { "none" } else { winds.map(wind => wind.side.name).join(", ") }
}

fn forecast_lines(view: View, secret_nights: [Night]) -> List<Text> {
  if view.race.is_last_day() { return [story.thaw_line] }

  day = view.race.day()
  Secret { night, wind } = view.secret
  to_come = Wind.all.filter(other => not view.race.past_winds.has(other))
  gales = sides(to_come.filter(other => other.is_gale))
  breezes = sides(to_come.filter(other => not other.is_gale))
  var lines: List<Text> = ["Gales to come: {gales}. Breezes to come: {breezes}."]
  if night == day {
    lines.push("Only you were told tonight's wind: {wind.title()}.")
  } else if secret_nights.find(Night(day)) is some(at) {
    lines.push("{Carter.all[at].title} knows tonight's wind.")
  }

  if night > day {
    lines.push("Your secret: {wind.title()} on night {night}, after day {night}.")
  }

  lines
}

// `secret_nights` has the night that each carter knows.
pub fn draw(view: View, secret_nights: [Night]) -> List<Text> {
  race = view.race
  var lines: List<Text> = [
    "Day {race.day()} of {day_count}, hour {race.hour()} of {hours_per_day}",
    "",
  ]
  standings = standings_lines(race, secret_nights)
  for at, line in map_lines(race) {
    lines.push(if standings.get(at) is some(beside) { line + beside } else { line.trim_end() })
  }

  lines + [""] + forecast_lines(view, secret_nights)
}
