// These tests run the real main on a simulated machine.
import server/scenarios {
  CommandResult, main_host, read_file, remove_file, run_command, start_command, write_file,
}

import random
import shlex
import ./amount { Amount }
import ./keys { Key }
import ./samples { run_keys, runnable }

// What the file a holds when a scene starts.
pub const receipts = "10.00 +\n45.00 + # taxi\nS\n10% +\nT\n"

pub fn with_files(files: [(Str, [u8])], scene: fn()) {
  scenarios.run(main, autostart: false, files: files, scene)
}

pub fn with_tool(scene: fn()) { with_files([("a", receipts)], scene) }

pub fn refused(message: Str) -> CommandResult {
  CommandResult { exit_code: 2, stderr: "tape: {message}\n" }
}

pub fn file_names() -> List<Text> {
  var names = List<Text>()
  main_host().edit_disk(disk => names = disk.files.keys().sorted())
  names
}

test "keys come from the command line, or else from standard input" with scenarios {
  printed = CommandResult {
    stdout: "1  12.50  +  # taxi home\n2   3.00  -\n3   9.50  T  total of 2 items\n",
  }

  with_tool(() => {
    expect run_command("run 12.50+ '#taxi home' 3 - T") == printed
    expect run_command("run", input: "12.50+ #taxi home\n3-\nT") == printed
    expect run_command("run") == CommandResult {}
  })
}

test "a mistake or an overflow prints no tape" with scenarios {
  with_tool(() => {
    expect run_command("run 1+ 2") == refused(`"2" needs + or - after it`)
    expect run_command("run", input: "1+\nQ")
      == refused(`standard input, line 2: there's no key called "Q"`)
    expect run_command("run", input: [0xff]) == refused("standard input isn't UTF-8 text")
    expect run_command("run 999999999999+ 1+") == refused(
      "the tape stops at line 2 (1.00 +): overflow: the sum needs more than 12 digits before the point"
    )
  })
}

test "a reader that goes away ends it with 141" with scenarios {
  with_tool(() => {
    process = start_command("run 1+")
    process.close_output()
    expect process.wait_for_exit(1m) == 141
  })
}

test "a tape is kept in its file, with its switches and its memory" with scenarios {
  with_tool(() => {
    expect run_command("add new CUT 1.999+ M+").exit_code == 0
    expect run_command("add new MR + T").stdout == """
      4  1.999  MR  memory
      5  1.999  +   the figure above
      6  3.99   T   total of 2 items, rounded from 3.998

      """
    expect read_file("new") == "CUT\n1.999 +\nM+\nMR\n+\nT\n"
    expect run_command("show new") == run_command("run CUT 1.999+ M+ MR + T")
  })
}

test "a refused addition leaves the file alone" with scenarios {
  with_tool(() => {
    expect run_command("add a 1+ 1/0+")
      == refused("not saved: a stops at line 7 (1 / 0 +): division by zero")
    expect read_file("a") == receipts
    expect run_command("add new +").exit_code == 2
    expect read_file("new") is none
  })
}

const two_dashes = `"--" can't stand alone among keys. To press - twice, write - -`

test "-- among the keys is refused, and nothing is saved" with scenarios {
  with_tool(() => {
    expect run_command("add refunds 100+ 5- -- T") == refused(two_dashes)
    expect file_names() == ["a"]
    expect run_command("add refunds {each("100+ 5- - - T", "'100+ 5- -- T'")}").stdout
      .ends_with("85.00  T  total of 4 items\n")
  })
}

test "-- is refused wherever keys go, and ends the options before that" with scenarios {
  with_tool(() => {
    command = each("run", "add a", "add -- a", "correct a 2", "correct a -- 2", "insert -- a 2")
    for keys in ["--", "-- 1+", "1+ --", "1+ -- -- T"] {
      expect run_command("{command} {keys}", input: "2+") == refused(two_dashes)
    }

    expect read_file("a") == receipts
    expect run_command("{command} 1+").exit_code == 0
    expect run_command("add -- -x 1+").exit_code == 0 and read_file("-x") == "1.00 +\n"
    expect run_command("settle a -- -x all").exit_code == 0
  })
}

// Most of these are keys that could be taken for options.
const dashed_words: List<Text> = [
  "5", "5-", "T", "-", "--", "---", "- -", "5--", "-T", "--T", "-half", "-+", "-#taxi", "#--", "",
]

test "every key on the command line is run, or the command is refused" (seed: u64) with scenarios {
  var rng = random.new(seed)
  commands = [
    "run", "add a", "add -- a", "correct a 2", "correct a -- 2", "insert a 2", "insert -- a 2",
  ]

  with_tool(() => {
    for command in commands {
      var words: List<Text> = ["7+"]
      for _ in 0..rng.below(3) {
        words.insert(rng.below(words.size + 1), dashed_words[rng.below(dashed_words.size)])
      }

      write_file("a", receipts)
      outcome = run_command("{command} {shlex.join(words)}")
      saved = read_file("a")
      if outcome.exit_code == 2 and words.any(word => word.starts_with("-")) {
        expect saved == receipts
        continue
      }

      write_file("a", receipts)
      typed = words.map(word => if word.has('#') { "{word}\n" } else { word }).join(" ")
      right = run_command(command, input: typed)
      expect (outcome.exit_code, outcome.stdout) == (right.exit_code, right.stdout)
      expect saved == read_file("a")
    }
  })
}

const name_is_missing = "the file name seems to be missing. To start a tape whose name reads as keys or a note, put ./ before the name"

test "with the file name forgotten, add starts no tape" with scenarios {
  with_tool(() => {
    expect run_command("add 12.34+ 45+ 8.20+ T") == refused(name_is_missing)
    expect read_file("12.34+") is none
  })
}

test "a forgotten file name is refused before any keys are read" with scenarios {
  with_tool(() => {
    expect start_command("add {each("'12+ 3+ T'", "T", "d0", "'#taxi'")}").wait_for_exit(1m) == 2
    expect run_command("add 12+ 3") == refused(name_is_missing)
    expect run_command("add '{"12.34+ ".repeat(each(100, 1000))}T'") == refused(name_is_missing)
  })
}

test "a tape named like keys isn't started again if it goes while keys are typed" with scenarios {
  with_tool(() => {
    write_file("T", "1.00 +\n")
    process = start_command("add T")
    expect process.wait_for_exit(1m) is none
    remove_file("T")
    process.type_text("2+\n")
    process.close_input()
    expect process.wait_for_exit(1m) == 2
    expect file_names() == ["a"]
  })
}

test "a tape named like keys can be started with ./, and opens once it exists" with scenarios {
  with_tool(() => {
    expect run_command("add ./12.34+ 45+ 8.20+ T")
      == CommandResult { stdout: "1  45.00  +\n2   8.20  +\n3  53.20  T  total of 2 items\n" }
    write_file("T", "1.00 +\n")
    expect run_command("add T 2+ T")
      == CommandResult { stdout: "2  2.00  +\n3  3.00  T  total of 2 items\n" }
  })
}

test "a file that isn't a tape is never overwritten" with scenarios {
  with_tool(() => {
    write_file("letter", "\nDear Ann")
    expect run_command("add letter 1+") == refused(`letter, line 2: there's no key called "DEAR"`)
    expect read_file("letter") == "\nDear Ann"
    expect run_command("show missing") == refused(`"missing": no such file or folder`)
  })
}

test "a correction reruns what follows, and marks what changed" with scenarios {
  with_tool(() => {
    expect run_command("correct a 2 54+").stdout == """
      Line 2 was: 45.00 + # taxi
      2  54.00  +  # taxi
      3  64.00  S  subtotal of 2 items (was 55.00)
      4   6.40  +  10% of 64 (was 5.50)
      5  70.40  T  total of 3 items (was 60.50)

      """
    expect run_command("insert a 5 D0").stdout == """
      5      D0  round to 0 decimals
      6  70  T   total of 3 items, rounded from 70.4 (was 70.4)

      """
    expect run_command("remove a 6").stdout == "Line 6 was: T\n  70.4    sum so far of 3 items\n"
    expect run_command("show a") == run_command("run 10+ 54+ '#taxi' S 10%+ D0")
  })
}

test "correcting a line to just a note keeps its receipt" with scenarios {
  with_tool(() => {
    write_file("n", "12.34 +\n45.00 + # old\n8.20 +\nT\n")
    expect run_command("correct n 2 '#taxi, checked'") == CommandResult {
      stdout: """
        Line 2 was: 45.00 + # old
        2  45.00  +  # taxi, checked
        3   8.20  +
        4  65.54  T  total of 3 items

        """,
    }

    expect read_file("n") == "12.34 +\n45.00 + # taxi, checked\n8.20 +\nT\n"
  })
}

table Note  | typed: Str {
  blank     | ""
  taxi      | " # taxi"
  like_keys | " # 5+ #2 T"
}

data Typed { key: Key, note: Note = :blank }
type Few<T> = List<T> where it.size <= 8
type Spot = Int where 0 <= it <= 30
type Edit = add(Typed) | correct(Spot, Typed, Typed?) | insert(Spot, Typed, Typed?) | remove(Spot)

fn keyed_in(lines: [Typed]) -> Text {
  lines
    .map(line => {
      note = if line.key is :non_add and line.note is :blank { "#" } else { line.note.typed }
      "{typing.key_text(line.key)}{note}\n"
    })
    .join("")
}

// Makes the edit in a plain list of lines. Returns the command, its keys and the first line's
// index.
fn make_edit(edit lines: List<Typed>, step: Edit) -> (Text, List<Typed>, Size)? {
  match step {
    :add(line) => {
      lines.push(line)
      ("add a", [line], lines.size - 1)
    }
    :insert(spot, line, next) => {
      at = spot % (lines.size + 1)
      keyed: List<Typed> = if next is some(second) { [line, second] } else { [line] }
      lines = lines[..at] + keyed + lines[at..]
      ("insert a {at + 1}", keyed, at)
    }
    _ if lines.is_empty() => none
    :correct(spot, line, next) => {
      at = spot % lines.size
      keyed: List<Typed> = if next is some(second) { [line, second] } else { [line] }
      note = if keyed.all(each => each.note is :blank) { lines[at].note } else { line.note }
      key = if keyed.all(each => each.key is :non_add) { lines[at].key } else { line.key }
      lines = lines[..at] + [Typed { key, note }] + keyed[1..] + lines[at + 1..]
      ("correct a {at + 1}", keyed, at)
    }
    :remove(spot) => {
      at = spot % lines.size
      _ = lines.remove(at)
      ("remove a {at + 1}", [], at)
    }
  }
}

// Leaves out the padding, and what a correction says about the earlier tape.
fn bare_lines(printed: Str) -> List<Text> {
  printed.lines().filter(line => not line.starts_with("Line ")).map(line => {
    (before, after) = line.cut_text("(was ")
    "{before} {after?.cut(')').1 else ""}".words().list().join(" ")
  })
}

test "after any corrections, the tape is the one that keying it right would give" (
  pressed: Few<Key>,
  steps: Few<Edit>,
) with scenarios {
  with_tool(() => {
    var lines = runnable(pressed).map(stroke => Typed { key: stroke.key, note: :taxi })
    write_file("a", "")
    expect run_command("add a", input: keyed_in(lines)).exit_code == 0
    for step in steps {
      var edited = copy lines
      (command, keyed, at) = make_edit(edit edited, step) else continue
      saved = read_file("a")
      outcome = run_command(command, input: keyed_in(keyed))
      write_file("right", "")
      right = run_command("add right", input: keyed_in(edited))
      expect outcome.exit_code == right.exit_code
      if right.exit_code == 0 {
        expect read_file("a") == read_file("right")
        expect run_command("show a") == right
        expect bare_lines(outcome.stdout) == bare_lines(right.stdout)[at..]
        lines = edited
      } else {
        expect outcome.exit_code == 2 and outcome.stdout.is_empty()
        expect read_file("a") == saved
      }
    }
  })
}

fn figures_in(file: Str) -> List<Amount> {
  saved = read_file(file) else panic("the tape was written")
  run_keys(saved).lines.filter_map(line => line.figure)
}

test "notes alone do what the line's key and those notes would, and change no figure" (
  pressed: Few<Key>,
  spot: Spot,
  earlier_note: Note,
  note: Note,
  more_notes: Few<Note>,
) with scenarios {
  lines = runnable(pressed + [:total]).map(stroke => Typed { key: stroke.key, note: earlier_note })
  at = spot % lines.size
  notes = keyed_in(([note] + more_notes).map(each => Typed { key: :non_add, note: each }))
  with_tool(() => {
    write_file("a", keyed_in(lines))
    write_file("rekeyed", keyed_in(lines))
    before = figures_in("a")
    outcome = run_command("correct a {at + 1}", input: notes)
    expect outcome.exit_code == 0 and figures_in("a") == before
    expect outcome
      == run_command("correct rekeyed {at + 1}", input: "{typing.key_text(lines[at].key)} {notes}")
    expect read_file("a") == read_file("rekeyed")
  })
}

test "whatever is keyed in place of the file name, add says so and leaves no file" (
  first: Typed,
  second: Typed?,
  rest: Few<Key>,
) with scenarios {
  typed = keyed_in(if second is some(next) { [first, next] } else { [first] }).trim()
  name = each(typed, typed.lower_ascii().replace(" ", ""))

  // No command takes a lone - for a file.
  message = if name == "-" {
    "FILE: - isn't accepted in place of a file. For a file with that name, write ./- (see --help)"
  } else {
    name_is_missing
  }

  with_tool(() => {
    before = file_names()
    keys = rest.map(key => typing.key_text(key))
    expect run_command(shlex.join(["add", "--", name] + keys)) == refused(message)
    expect file_names() == before
  })
}

test "a new tape is started just when add succeeds" (keyed: Few<Typed>) with scenarios {
  name = each("march", "2027-01", "12.34", "./T", "./#taxi")
  with_tool(() => {
    before = file_names()
    outcome = run_command(shlex.join(["add", name]), input: keyed_in(keyed))
    expect outcome.exit_code == run_command("run", input: keyed_in(keyed)).exit_code
    expect file_names().size == before.size + if outcome.exit_code == 0 { 1 } else { 0 }
  })
}

test "a correction that can't be run is refused whole" with scenarios {
  with_tool(() => {
    expect run_command("correct a 1 999999999900+") == refused(
      "not saved: a stops at line 4 (10% +): overflow: the sum needs more than 12 digits before the point"
    )
    expect run_command("correct a 6 1+") == refused("there's no line 6: a has 5 lines")
    expect run_command("correct a 1") == refused("no keys were given")
    expect read_file("a") == receipts
    expect run_command("insert missing 1 1+") == refused(`"missing": no such file or folder`)
  })
}

test "a file that was edited into a jam can be corrected" with scenarios {
  with_tool(() => {
    write_file("a", "1/0+ T")
    expect run_command("show a") == refused("a stops at line 1 (1 / 0 +): division by zero")
    expect run_command("correct a 1 1/8+").exit_code == 0
    expect read_file("a") == "1 / 8 +\nT\n"
  })
}
