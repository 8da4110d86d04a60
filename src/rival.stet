// How a computer carter chooses a move. Nothing here is ever given a Game, so nothing here can look
// at the forecast.
import ./game { View }
import ./hunch { Hunch }
import ./plan
import ./race { Move, Race }
import ./weather { Wind }

// A carter thinks through every wind that may blow on this many nights.
const nights_ahead = 2

// The legal moves, and what they're worth under each run of winds that may come.
type Options { day: Int, moves: List<Move>, worths: Map<List<Wind>, List<F64>> }

fn Options.new(race: Race, hunch: Hunch) -> Options {
  moves = race.legal_moves()
  runs = hunch.outlooks(race.day(), nights_ahead).keys()
  Options {
    day: race.day(),
    moves,
    worths: Map.of(runs, winds => (winds, plan.worths(race, moves, winds))),
  }
}

// Returns each move's expected worth. The hunch may allow no wind that the first one ruled out.
fn Options.expected(self, hunch: Hunch) -> List<F64> {
  var expected = List.filled(@moves.size, 0.0)
  for winds, chance in hunch.outlooks(@day, nights_ahead) {
    worths = @worths.get(winds) else panic("a hunch only narrows")
    for at, worth in worths { expected[at] += chance * worth }
  }

  expected
}

// Ties go to the earliest move, so a carter with nothing to gain rests.
fn Options.best(self, hunch: Hunch) -> Move {
  @moves[@expected(hunch).find_max_by(worth => worth) else panic("resting is always legal")]
}

// Chooses a move from the mover's own view, and `talk`, which is what anyone could have worked out.
pub fn choose(view: View, talk: Hunch) -> Move {
  hunch = talk.given(view.secret.night, view.secret.wind)
  Options(view.race, hunch).best(hunch)
}
