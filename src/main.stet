// sleds [--seed N]
//
// Plays Last Sleds Before the Thaw on standard input and output, a line at a time.
import cli
import io
import ./session { Session }
import ./story

// Last Sleds Before the Thaw: a hauling race over melting roads.
data Options {
  seed: Int?,  // replay the valley and the weather that have this number
}

Options is cli.Cli { seed as "--seed N" }

// With few seeds, a player could try them all against the board, and so learn the forecast.
const fresh_seeds = Int.max_value()

fn print_lines(lines: [Text]) {
  for line in lines { Console.print(line) }
}

fn main() -> u8 {
  options = cli.read<Options>("sleds") catch e { return cli.report(e) }
  seed = options.seed else Random.below(fresh_seeds)
  var session = Session(seed), input = io.stdin()
  print_lines(story.rules() + [""] + session.look())
  while not session.is_finished() {
    line = input.read_line() catch e { return io.report(1, "sleds: {e}") }
    print_lines(session.answer(if line is some(bytes) { bytes.utf8_lossy() } else { "quit" }))
  }

  // The seed gives away the forecast, so it isn't shown until now.
  Console.print("To race this week again, use --seed {seed}")
  0
}
