import cli
import io
import system
import ./cover/cover { Desk, Policy, Problem }
import ./event_file
import ./replay { Replay }
import ./wording

// Replays a file of events, and prints who covers what and which absences went unfilled.
data Options {
  file: cli.FileOrDash,  // one JSON event on each line, or - for standard input
}

Options is cli.Cli { file as "FILE" }

type BadLine { number: Int, why: Text }

fn replay_file(options: Options) -> Desk {
  var run = Replay(Policy {}), number = 0
  io.reader_or_stdin(options.file.path()).each_line(line => {
    number += 1
    if line.trim().is_empty() { return }
    (at, event) = event_file.parse(line) catch e {
      // The JSON reader sees one line at a time, so its own line number would mislead.
      fail BadLine { number, why: "{e}".trim_prefix("line 1: ") }
    }

    run.feed(at, event) catch e { fail BadLine { number, why: "{e}" } }
  })

  run.finish() catch e {
    panic("replies that are in order of time are never refused: {e}")
  }
}

fn main() -> u8 {
  options = cli.read<Options>("cover") catch e { return cli.report(e) }
  desk = replay_file(options) catch e {
    return match e {
      BadLine(bad) => io.report(1, "cover: line {bad.number}: {system.unquoted_line(bad.why)}")
      io.Error(error) => io.report(2, "cover: {error}")
    }
  }

  Console.print(wording.summary(desk))
  0
}
