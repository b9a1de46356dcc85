// The `tape` command. Only this module reads and writes anything.
import cli
import io
import system
import ./amount { Keyed }
import ./comparison { Comparison }
import ./correction { Correction }
import ./keys { Stroke }
import ./picking { Pick }
import ./printer
import ./report { Listing }
import ./settling { Obstacle }
import ./tape { Tape }
import ./typing

// An adding machine with a tape. Put the key after the amount, as in: tape run 12.50+ 3- T
// Keys: + - add and subtract, x / % = calculate, S subtotal, T total, M+ M- MR MC memory,
// HALF EVEN UP CUT rounding, D0 to D6 decimals, and '#note'. With none, it reads standard input.
type Command =
  | run(keys: List<Text>)                                 // print a tape without keeping it
  | add(file: cli.File, keys: List<Text>)                 // start a tape, or go on with one
  | show(file: cli.File)                                  // print a tape
  | correct(file: cli.File, line: Int, keys: List<Text>)  // key a line again, and rerun the rest
  // put keys above a line, and rerun the rest
  | insert(file: cli.File, line: Int, keys: List<Text>)
  | remove(file: cli.File, line: Int)  // take a line out, and rerun the rest
  // find why two tapes disagree. --min AMOUNT leaves out the small change
  | compare(a: cli.File, b: cli.File, CompareOptions)
  // make B follow A in the discrepancies that you pick, by their lines (A5 B4) or with all
  | settle(a: cli.File, b: cli.File, picks: List<Text>, SettleOptions)

data CompareOptions {
  all: Bool,          // show the entries that agree too
  whole: Bool,        // don't go pile by pile
  min: cli.AnyText?,  // leave out the discrepancies under AMOUNT
}

data SettleOptions {
  whole: Bool,  // don't go pile by pile
}

Command is cli.Cli
CompareOptions is cli.Cli { min as "--min AMOUNT" }
SettleOptions is cli.Cli

data Outcome { printed: Text, exit_code: u8 = 0 }

data Refusal { message: Text }

// A tape is only written by io.update, which takes turns with other runs, and saves all or nothing.
claim never uses files except [files.read, io.update]

// `--` reads as two keys, but cli drops the first one as the end of the options. So this looks at
// the arguments that `command` was read from.
fn check_dashes(command: Command, arguments: [Text]) {
  :run(words) | :add(_, words) | :correct(_, _, words) | :insert(_, _, words) = command else return
  dropped = arguments.find("--") else return
  only_keys_follow = arguments[dropped + 1..].size <= words.size
  if only_keys_follow or words.has("--") {
    fail Refusal { message: `"--" can't stand alone among keys. To press - twice, write - -` }
  }
}

// Reads standard input if the command line has no keys.
fn read_keys(words: [Text]) -> List<Stroke> {
  if words.is_empty() { return parse("standard input", io.read_stdin()) }

  // A note ends with its argument.
  typed = words.map(word => if word.has('#') { "{word}\n" } else { "{word} " }).join("")
  typing.read(typed) catch e { fail Refusal { message: e.message } }
}

fn parse(source: Str, contents: [u8]) -> List<Stroke> {
  text = contents.utf8() else fail Refusal { message: "{source} isn't UTF-8 text" }
  typing.read(text) catch e {
    fail Refusal { message: "{source}, line {e.line}: {e.message}" }
  }
}

// For a tape that has to exist already.
fn parse_saved(file: cli.File, contents: [u8]?) -> List<Stroke> {
  parse(file.text(), contents else fail io.error(file.path(), :missing))
}

fn run(name: Str, strokes: [Stroke]) -> Tape {
  tape.run(strokes) catch jam {
    key = typing.key_text(jam.stroke.key)
    fail Refusal { message: "{name} stops at line {jam.line} ({key}): {jam.fault.message}" }
  }
}

fn load(file: cli.File) -> Tape { run(file.text(), parse(file.text(), io.read(file.path()))) }

// With none for `strokes`, the file stays byte for byte as it was.
data Rerun { strokes: List<Stroke>?, printed: Text }

// Saves the keystrokes that `change` makes of the file's contents, and returns what to print.
// `change` is called again if the file is edited by hand meanwhile.
fn save(file: cli.File, change: readonly fn([u8]?) -> Rerun fails Refusal | io.Error) -> Text {
  var printed = "", is_saving = false
  io.update(file.path(), contents => {
    rerun = change(contents)
    printed = rerun.printed
    is_saving = true
    strokes = rerun.strokes else return contents else panic("only a file that exists is left alone")
    typing.write(strokes).into_bytes()
  }) catch io.Error(error) {
    // The disk can fail once the new file is in place, and trying again would then do it twice.
    if not is_saving { fail error }
    fail Refusal { message: "{error}. The tape may have changed, so show it before you try again" }
  }

  printed
}

// With the file name forgotten, the first keys stand in its place, and would be lost.
fn check_new_name(file: cli.File) {
  if typing.reads_as_strokes(file.text()) {
    fail Refusal {
      message: "the file name seems to be missing. To start a tape whose name reads as keys or a note, put ./ before the name",
    }
  }
}

fn add(file: cli.File, words: [Text]) -> Text {
  // The name is checked before the keys are read, so that nobody types a pile in vain.
  check_new_name(file) catch refusal {
    // A whole pile in one argument may be too long for a name, which is invalid.
    exists = io.exists(file.path()) catch io.Error { reason: :invalid, .. } { false }
    if not exists { fail refusal }
  }

  added = read_keys(words)
  save(file, contents => {
    // The file may have gone while the keys were typed.
    if contents is none { check_new_name(file) }
    earlier = parse(file.text(), contents else [])
    strokes = earlier + added
    printed = printer.print(run("not saved: {file.text()}", strokes), earlier.size)
    Rerun { strokes, printed }
  })
}

fn correct(file: cli.File, correction: Correction) -> Text {
  if correction.change is :replace([]) | :insert([]) {
    fail Refusal { message: "no keys were given" }
  }

  save(file, contents => {
    earlier = parse_saved(file, contents)
    strokes = correction.apply(earlier) catch _ {
      size = earlier.size.with_noun("line", "lines")
      fail Refusal { message: "there's no line {correction.line}: {file.text()} has {size}" }
    }

    printed = printer.print_rerun(run("not saved: {file.text()}", strokes), correction, earlier)
    Rerun { strokes, printed }
  })
}

fn compare_tapes(first: Tape, second: Tape, as_one_pile: Bool) -> Comparison {
  comparison.compare(first, second, as_one_pile) catch _ {
    fail Refusal { message: "overflow: a tape's total needs more than 12 digits before the point" }
  }
}

fn read_minimum(typed: Str) -> Keyed {
  amount.read(typed) catch e { fail Refusal { message: "--min \"{typed}\" {e.message}" } }
}

fn compare(first_file: cli.File, second_file: cli.File, options: CompareOptions) -> Outcome {
  minimum: Keyed? = if options.min is some(typed) { read_minimum(typed.text()) } else { none }
  listing = Listing { shows_all: options.all, minimum }
  first = load(first_file)

  // A pipe that's named twice can only be read once.
  is_one_file = io.is_same_file(first_file.path(), second_file.path())
  second = if is_one_file { copy first } else { load(second_file) }
  found = compare_tapes(first, second, options.whole)
  Outcome {
    printed: report.print(found, first_file.text(), second_file.text(), listing),
    exit_code: if found.discrepancy_count() == 0 { 0 } else { 1 },
  }
}

fn settle(
  first_file: cli.File,
  second_file: cli.File,
  words: [Text],
  options: SettleOptions,
) -> Text {
  if words.is_empty() {
    fail Refusal { message: "no picks were given. Name lines such as A5 or B4, or say all" }
  }

  piped = load_if_piped(first_file)
  save(second_file, contents => {
    // A file is read during B's turn, so that if it is B, another run can't make them differ.
    first = piped else load(first_file)
    second = run(second_file.text(), parse_saved(second_file, contents))
    settle_tapes(first, second, second_file.text(), words, options.whole)
  })
}

// A pipe can only be read once, so that has to be done before a save, which may start again.
fn load_if_piped(file: cli.File) -> Tape? {
  if io.stat(file.path())?.kind == :file { none } else { load(file) }
}

fn settle_tapes(
  first: Tape,
  second: Tape,
  second_name: Str,
  words: [Text],
  as_one_pile: Bool,
) -> Rerun {
  found = compare_tapes(first, second, as_one_pile)
  picks = read_picks(words, found)
  settlement = settling.settle(second, found, picks) catch obstacle {
    fail Refusal { message: "not saved: {second_name} {obstacle_text(obstacle)}" }
  }

  verdict = report.verdict(compare_tapes(first, settlement.tape, as_one_pile))
  printed = "{printer.print_settled(settlement, second)}{verdict}\n"
  if settlement.first_change(second) is none { return Rerun { strokes: none, printed } }
  Rerun { strokes: settlement.tape.lines.map(line => line.stroke), printed }
}

fn read_picks(words: [Text], found: Comparison) -> Set<Pick> {
  picking.read(words, found) catch unknown {
    quoted = unknown.words.map(word => "\"{word}\"").join(", ")
    fail Refusal { message: "no discrepancy is named by {quoted}" }
  }
}

fn obstacle_text(obstacle: Obstacle) -> Text {
  match obstacle {
    :jams(:kept(line) | :rewritten(line), key, fault) =>
      "would stop at line {line} ({typing.key_text(key)}): {fault.message}"
    :jams(:from_first(line), key, fault) =>
      "would stop at the entry from A{line} ({typing.key_text(key)}): {fault.message}"
    :changes_agreed(entry) => "would change at line {entry.line} ({typing.key_text(entry.key)}), where both tapes have {amount.show(entry.amount, 2)}"
  }
}

fn perform(command: Command, arguments: [Text]) -> Outcome {
  claim if command is :run(_) | :show(_) | :compare(_, _, _) { io.update never called }
  claim io.update.calls.size <= 1

  // Nothing is refused once a save has succeeded, and nothing is reported done that wasn't saved.
  claim if command is not :run(_) | :show(_) | :compare(_, _, _) {
    succeeds == (io.update returned _)
  }

  // Settling saves only to B.
  claim before save(file, _) {
    if command is :settle(_, second, _, _) { identical(file, second) } else { true }
  }

  check_dashes(command, arguments)
  printed = match command {
    :run(words) => printer.print(run("the tape", read_keys(words)))
    :add(file, words) => add(file, words)
    :show(file) => printer.print(load(file))
    :correct(file, line, words) =>
      correct(file, Correction { line, change: :replace(read_keys(words)) })
    :insert(file, line, words) =>
      correct(file, Correction { line, change: :insert(read_keys(words)) })
    :remove(file, line) => correct(file, Correction { line, change: :remove })
    :compare(first, second, options) => return compare(first, second, options)
    :settle(first, second, words, options) => settle(first, second, words, options)
  }

  Outcome { printed }
}

fn main() -> u8 {
  command = cli.read<Command>("tape") catch e { return cli.report(e) }
  arguments = Env.args().map(argument => "{argument}")
  outcome = perform(command, arguments) catch e {
    return match e {
      Refusal(refusal) => io.report(2, "tape: {system.unquoted_line(refusal.message)}")
      io.Error(error) => io.report(2, "tape: {error}")
    }
  }

  io.write_stdout(outcome.printed) catch e {
    // After `| head`, other commands end quietly with this code too.
    return if e.reason is :closed { 141 } else { io.report(3, "tape: done, but not printed: {e}") }
  }

  outcome.exit_code
}
