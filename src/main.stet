import cli
import io
import system
import ./cover/cover { Desk, GroupSize, Message, Policy, WaveTime }
import ./event_file
import ./replay { Replay }
import ./wording

// Replays a file of events, and prints who covers what and which absences went unfilled.
data Options {
  file: cli.FileOrDash,  // one JSON event on each line, or - for standard input
  messages: Bool,  // also print each message that would be sent
  wave_time: WaveTime = Policy {}.wave_time,  // how long each wave gets
  groups: List<GroupSize>,  // add a wave of N people, in place of those of 5 and 20
}

Options is cli.Cli {
  file as "FILE", messages as "-m --messages", groups as "--group N"
}

type BadLine { number: Int, why: Text }

fn Options.policy(self) -> Policy {
  Policy {
    wave_time: @wave_time,
    groups: if @groups.is_empty() { Policy {}.groups } else { @groups },
  }
}

fn replay_file(options: Options, send: fn(Moment, Message)) -> Desk {
  var run = Replay(options.policy()), number = 0
  io.reader_or_stdin(options.file.path()).each_line(line => {
    number += 1
    if line.trim().is_empty() { return }
    (at, event) = event_file.parse(line) catch e {
      // The JSON reader sees one line at a time, so its own line number would mislead.
      fail BadLine { number, why: "{e}".replace("line 1: ", "") }
    }

    run.feed(at, event, send) catch e { fail BadLine { number, why: "{e}" } }
  })

  run.finish(send) catch e {
    panic("replies that are in order of time are never refused: {e}")
  }
}

fn main() -> u8 {
  options = cli.read<Options>("cover") catch e { return cli.report(e) }
  desk = replay_file(options, (at, message) => {
    if options.messages { Console.print(wording.message_line(at, message)) }
  }) catch e {
    return match e {
      BadLine(bad) => io.report(1, "cover: line {bad.number}: {system.unquoted_line(bad.why)}")
      io.Error(error) => io.report(2, "cover: {error}")
    }
  }

  if options.messages { Console.print("") }
  Console.print(wording.summary(desk))
  0
}
