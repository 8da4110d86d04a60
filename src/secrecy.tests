// Tests that what's printed gives away no secret.
import random
import ./snow { Snow }

type Player = resting | busy

// Returns a legal move as it's typed. A busy player takes the kinds of move in turn, and which one
// of a kind depends only on what everyone can see.
fn Player.next_line(self, race: Race) -> Text {
  if self == :resting { return "rest" }
  verb = ["pack", "haul", "shovel"][(race.day() + race.hour()) % 3]
  of_kind = typed_moves(race).filter(line => line.starts_with(verb))
  if of_kind.is_empty() { "rest" } else { of_kind[race.day() % of_kind.size] }
}

// Returns what's printed up to a night, in a week with these winds. `questions` are typed before
// each move.
fn Player.lines_before(
  self,
  night: Night,
  snow: Snow,
  winds: [Wind; 6],
  nights: [Night; 4],
  questions: Str,
) -> List<Text> {
  var session = Session { game: Game(snow, Forecast.of(winds), nights), talk: Hunch() }
  var lines = session.look()
  while session.game.race.day() <= night {
    // These take no time, and mustn't tell anything either.
    free = "help, look, dance, pack oslo, shovel inn inn, shovel kirk kirk, {questions}"
    lines.append(type_lines(edit session, free).join([]))

    // Nor must undo, whether it's refused or not.
    var regretful = copy session
    lines.append(regretful.answer("undo"))

    lines.append(session.answer(@next_line(session.game.race)))
  }

  lines[..lines.find_where(line => line.starts_with("*** Night {night}")) else panic("it passed")]
}

// The board's warning goes too, since its chances are by your odds, which have your secret in them.
fn without_secret_or_warning(lines: [Text]) -> List<Text> {
  openings = ["Your secret", "Only you", "Chance of waking"]
  lines.filter(line => not openings.any(opening => line.starts_with(opening)))
}

// Nobody knows night 6, so swapping its wind with a carter's changes what only that carter knows.
test "a secret shows in nothing but its own carter's moves, until it blows" {
  set_time_limit(120s)
  player = each(Player.all)
  var rng = random.new(each(1, 2)), winds = Wind.all
  snow = Snow.fall(edit rng)
  rng.shuffle(edit winds)
  nights: [Night; 4] = [4, 2, 5, 3]
  carter = each(Carter.all)
  night = nights[Int(carter)]
  var swapped = copy winds
  swapped.swap(night - 1, 5)

  // The answers to these rightly change with your own secret.
  questions = if carter == :you { "" } else { "w, d, d r, d k, d p i" }
  one = player.lines_before(night, snow, winds, nights, questions)
  other = player.lines_before(night, snow, swapped, nights, questions)
  if player == :busy {
    for deed in ["You pack", "You shovel", "You haul|You take"] {
      expect one.any(line => deed.split('|').any(opening => line.starts_with(opening)))
    }
  }

  if carter == :you {
    expect one != other
    expect without_secret_or_warning(one) == without_secret_or_warning(other)
  } else {
    var same = 0
    while one.get(same) is some(line) and other.get(same) == line { same += 1 }

    // A carter may well make the same moves under both winds.
    expect one == other
      or (one[same].starts_with("{carter.title} ") and not one[same].contains("hint"))
  }
}
