// How a computer carter chooses a move, and reads the moves of others. Nothing here is ever given a
// Game, so nothing here can look at the forecast.
import ./breakout
import ./game { View }
import ./hunch { Hunch }
import ./plan
import ./race { Move, Race, carter_count, is_allowed }
import ./route
import ./weather { Night, Wind }

// A carter thinks through every wind that may blow on this many nights.
const nights_ahead = 2

// Carters keep to the plain way unless a detour gains this many logs, so a detour has a reason.
const force_of_habit = 0.1

// A move that's worth this many logs less than another is thought e times less likely to be played.
const carelessness = 0.4

// The share of moves that are put down to bluffs and blunders. It keeps any wind from being ruled
// out.
const bluff_share = 0.1

// The legal moves, and what they're worth under each run of winds that may come.
type Options {
  day: Int,
  moves: List<Move>,
  reluctance: List<F64>,
  worths: Map<List<Wind>, List<F64>>,
}

fn reluctance(race: Race, move: Move) -> F64 {
  if move is :haul(road) and route.is_detour(race, road) { force_of_habit } else { 0.0 }
}

fn Options.new(race: Race, hunch: Hunch) -> Options {
  moves = race.legal_moves()
  runs = hunch.wind_runs(race.day(), nights_ahead).keys()
  Options {
    day: race.day(),
    moves,
    reluctance: moves.map(move => reluctance(race, move)),
    worths: Map.of(runs, winds => (winds, plan.worths(race, moves, winds))),
  }
}

// Returns each move's expected worth. The hunch may allow no wind that the first one ruled out.
fn Options.expected(self, hunch: Hunch) -> List<F64> {
  var expected = @reluctance.map(logs => -logs)
  for winds, chance in hunch.wind_runs(@day, nights_ahead) {
    worths = @worths.get(winds) else panic("a hunch only narrows")
    for at, worth in worths { expected[at] += chance * worth }
  }

  expected
}

// Ties go to the earliest move, so a carter with nothing to gain rests.
fn Options.best(self, hunch: Hunch) -> Move {
  @moves[@expected(hunch).find_max_by(worth => worth) else panic("resting is always legal")]
}

// A move, and whether it leaves its carter partway through a breakout.
data Choice { move: Move, is_in_breakout: Bool = false }

// Returns the next move of the breakout that brings the most logs, or none if none brings any. Ties
// go to the move that's worth most, then to the quickest breakout, and then to the earliest move.
fn Options.best_breakout(self, race: Race, hunch: Hunch) -> Choice? {
  breakouts = @moves.map(move => breakout.best_from(race, move))
  expected = @expected(hunch)
  ranks =
    List.filled_by(@moves.size, at => (breakouts[at].logs, expected[at], -breakouts[at].hours))
  best = try ranks.find_max_by(rank => rank)
  if breakouts[best].logs == 0 { return none }
  Choice { move: @moves[best], is_in_breakout: breakouts[best].hours > 1 }
}

// Returns how likely a carter who had this hunch would be to play the move.
fn Options.likelihood(self, move: Move, hunch: Hunch) -> F64 {
  at = @moves.find(move) else panic("only legal moves are read")
  expected = @expected(hunch)
  in_earnest = 1.0 / expected.sum(worth => ((worth - expected[at]) / carelessness).exp())
  (1.0 - bluff_share) * in_earnest + bluff_share / F64(@moves.size)
}

// Chooses a move from the mover's own view, and `talk`, which is what anyone could have worked out.
fn choice_for(view: View, talk: Hunch, is_in_breakout: Bool) -> Choice {
  claim is_allowed(view.race, result.move)

  race = view.race
  hunch = talk.odds_for(view)
  options = Options(race, hunch)
  best = options.best(hunch)

  // A move's worth counts on no later shoveling, so it can miss a breakout. A carter who has begun
  // one keeps to it, since going by worth again could put off the delivery.
  is_giving_up =
    best == :rest and not route.has_way(race.snow, race.sled(race.mover()).place, :mill)
  if is_in_breakout or is_giving_up {
    if options.best_breakout(race, hunch) is some(choice) { return choice }
  }

  Choice { move: best }
}

// All that the rivals remember from one turn to the next, apart from the talk.
pub type Rivals { is_in_breakout: [Bool; carter_count] }

pub fn Rivals.new() -> Rivals {
  claim result.remember_nothing()

  Rivals { is_in_breakout: [false; carter_count] }
}

pub spec fn Rivals.remember_nothing(self) -> Bool { not @is_in_breakout.has(true) }

// Returns the move of the rival whose turn it is, and whose view this is.
pub fn Rivals.choose(edit self, view: View, talk: Hunch) -> Move {
  claim is_allowed(view.race, result)
  claim has_chosen(old self, self, view, talk, result)

  mover = Int(view.race.mover())
  choice = choice_for(view, talk, @is_in_breakout[mover])
  @is_in_breakout[mover] = choice.is_in_breakout
  choice.move
}

// The move, and what its rival remembers of it, come only from the view, the talk and that rival's
// own memory. No other rival's memory is read or changed.
pub spec fn has_chosen(before: Rivals, after: Rivals, view: View, talk: Hunch, move: Move) -> Bool {
  mover = Int(view.race.mover())
  Choice { move, is_in_breakout: after.is_in_breakout[mover] }
      == choice_for(view, talk, before.is_in_breakout[mover])
    and every at in 0..carter_count {
      at == mover or after.is_in_breakout[at] == before.is_in_breakout[at]
    }
}

// Returns what anyone should believe on seeing the mover, who knows `night`, play this move. Each
// wind gains or loses by how much sense the move would make to someone who knew that it was coming.
pub fn read_move(talk: Hunch, race: Race, night: Night, move: Move) -> Hunch {
  if night < race.day() { return talk }  // That secret has already blown.
  options = Options(race, talk)
  talk.weighed(night, wind => options.likelihood(move, talk.given(night, wind)))
}
