// The `tape` command. Only this module reads and writes anything.
import cli
import io
import system
import ./correction { Correction }
import ./keys { Stroke }
import ./printer
import ./tape { Tape }
import ./typing

// An adding machine with a tape. Put the key after the amount, as in: tape run 12.50+ 3- T
type Command =
  | run(keys: List<Text>)                                 // print a tape without keeping it
  | add(file: cli.File, keys: List<Text>)                 // start a tape, or go on with one
  | show(file: cli.File)                                  // print a tape
  | correct(file: cli.File, line: Int, keys: List<Text>)  // key a line again, and rerun the rest
  // put keys above a line, and rerun the rest
  | insert(file: cli.File, line: Int, keys: List<Text>)
  | remove(file: cli.File, line: Int)  // take a line out, and rerun the rest

Command is cli.Cli

data Refusal { message: Text }

// Reads standard input if the command line has no keys.
fn read_keys(words: [Text]) -> List<Stroke> {
  if words.is_empty() { return parse("standard input", io.read_stdin()) }

  // A note ends with its argument.
  typed = words.map(word => if word.has('#') { "{word}\n" } else { "{word} " }).join("")
  typing.read(typed) catch e { fail Refusal { message: e.message } }
}

fn parse(source: Str, contents: [u8]) -> List<Stroke> {
  text = contents.utf8() else fail Refusal { message: "{source} isn't UTF-8 text" }
  typing.read(text) catch e {
    fail Refusal { message: "{source}, line {e.line}: {e.message}" }
  }
}

fn run(name: Str, strokes: [Stroke]) -> Tape {
  tape.run(strokes) catch jam {
    key = typing.key_text(jam.stroke.key)
    fail Refusal { message: "{name} stops at line {jam.line} ({key}): {jam.fault.message}" }
  }
}

fn load(file: cli.File) -> Tape { run(file.text(), parse(file.text(), io.read(file.path()))) }

fn add(file: cli.File, added: [Stroke]) -> Text {
  var printed = ""
  io.update(file.path(), contents => {
    earlier = parse(file.text(), contents else [])
    strokes = earlier + added
    printed = printer.print(run("not saved: {file.text()}", strokes), earlier.size)
    typing.write(strokes).into_bytes()
  })

  printed
}

fn correct(file: cli.File, correction: Correction) -> Text {
  if correction.change is :replace([]) | :insert([]) {
    fail Refusal { message: "no keys were given" }
  }

  var printed = ""
  io.update(file.path(), contents => {
    earlier = parse(file.text(), contents else fail io.error(file.path(), :missing))
    strokes = correction.apply(earlier) catch _ {
      size = earlier.size.with_noun("line", "lines")
      fail Refusal { message: "there's no line {correction.line}: {file.text()} has {size}" }
    }

    printed = printer.print_rerun(run("not saved: {file.text()}", strokes), correction, earlier)
    typing.write(strokes).into_bytes()
  })

  printed
}

fn perform(command: Command) -> Text {
  match command {
    :run(words) => printer.print(run("the tape", read_keys(words)))
    :add(file, words) => add(file, read_keys(words))
    :show(file) => printer.print(load(file))
    :correct(file, line, words) =>
      correct(file, Correction { line, change: :replace(read_keys(words)) })
    :insert(file, line, words) =>
      correct(file, Correction { line, change: :insert(read_keys(words)) })
    :remove(file, line) => correct(file, Correction { line, change: :remove })
  }
}

fn main() -> u8 {
  command = cli.read<Command>("tape") catch e { return cli.report(e) }
  output = perform(command) catch e {
    return match e {
      Refusal(refusal) => io.report(2, "tape: {system.unquoted_line(refusal.message)}")
      io.Error(error) => io.report(2, "tape: {error}")
    }
  }

  io.write_stdout(output) catch e { return io.report(3, "tape: done, but not printed: {e}") }
  0
}
