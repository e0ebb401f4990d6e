// Reads the user's commands from standard input, a line at a time, and prints the replies.
import cli
import io
import ./career { Career }
import ./saving
import ./session
import ./welcome { welcome }

// Manage a struggling tennis professional whose ranking points expire after a year.
data Options {
  file: cli.File?,  // save the career here as you play, and resume it if it's there
  seed: u64?,       // the same seed gives the same tour
}

Options is cli.Cli { file as "FILE", seed as "--seed N" }

fn play(options: Options) {
  var file = if options.file is some(named) { saving.open(named.path()) } else { none }
  resumed = if file is some(opened) { opened.load(options.seed) } else { none }
  var career = resumed else Career.new(options.seed else u64(Random.below(1_000_000)))
  var reply = session.Reply { text: welcome(career, is_saved: file is not none) }
  var input = io.stdin()
  loop {
    // Saving comes first, so that the user never sees a week that could be lost.
    if edit file is some(opened) { opened.save(career) }
    io.write_stdout(reply.text)
    if reply.is_last { return }

    // The end of the input counts as `quit`, so that it too brings back a missing save.
    line = input.read_line()?.utf8_lossy() else "quit"
    reply = session.respond(edit career, line)
  }
}

fn main() -> u8 {
  options = cli.read<Options>("points") catch e { return cli.report(e) }
  play(options) catch e {
    return match e {
      saving.Problem(problem) => io.report(1, "points: {problem.message}")
      io.Error(error) if error.reason is :closed => 141  // The reader has gone, as after `| head`.
      io.Error(error) => io.report(1, "points: {error}")
    }
  }

  0
}
