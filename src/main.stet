// Reads the user's commands from standard input, a line at a time, and prints the replies.
import cli
import io
import ./career { Career }
import ./session

// Manage a struggling tennis professional whose ranking points expire after a year.
data Options {
  seed: u64?,  // the same seed gives the same tour
}

Options is cli.Cli { seed as "--seed N" }

fn play(options: Options) {
  var career = Career.new(options.seed else u64(Random.below(1_000_000)))
  io.write_stdout(session.welcome(career))
  var input = io.stdin()
  while input.read_line() is some(line) {
    reply = session.respond(edit career, line.utf8_lossy())
    io.write_stdout(reply.text)
    if reply.is_last { return }
  }
}

fn main() -> u8 {
  options = cli.read<Options>("points") catch e { return cli.report(e) }
  play(options) catch e { return io.report(1, "points: {e}") }
  0
}
