// The `tape` command. Only this module reads and writes anything.
import cli
import io
import system
import ./keys { Stroke }
import ./printer
import ./tape
import ./typing

// An adding machine with a tape. Put the key after the amount, as in: tape run 12.50+ 3- T
type Command =
  | run(keys: List<Text>)  // print a tape without keeping it

Command is cli.Cli

// Reads standard input if the command line has no keys.
fn read_keys(words: [Text]) -> List<Stroke> {
  if words.is_empty() {
    typed = io.read_stdin().into_text() else fail Refusal { message: "the keys aren't UTF-8 text" }
    return typing.read(typed) catch e { fail Refusal { message: "line {e.line}: {e.message}" } }
  }

  // A note ends with its argument.
  typed = words.map(word => if word.has('#') { "{word}\n" } else { "{word} " }).join("")
  typing.read(typed) catch e { fail Refusal { message: e.message } }
}

data Refusal { message: Text }

fn run(strokes: [Stroke]) -> tape.Tape {
  tape.run(strokes) catch jam {
    key = typing.key_text(jam.stroke.key)
    fail Refusal { message: "tape line {jam.line} ({key}): {jam.fault.message}" }
  }
}

fn perform(command: Command) -> Text {
  match command {
    :run(words) => printer.print(run(read_keys(words)))
  }
}

fn main() -> u8 {
  command = cli.read<Command>("tape") catch e { return cli.report(e) }
  output = perform(command) catch e {
    return match e {
      Refusal(refusal) => io.report(2, "tape: {system.unquoted_line(refusal.message)}")
      io.Error(error) => io.report(2, "tape: {error}")
    }
  }

  io.write_stdout(output) catch e { return io.report(3, "tape: done, but not printed: {e}") }
  0
}
