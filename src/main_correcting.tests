// The correct, insert and remove commands.
import server/scenarios { CommandResult, read_file, run_command, write_file }
import ./amount { Amount }
import ./keys { Key }
import ./main { receipts, refused, with_tool }
import ./samples { Few, Note, Typed, keyed_in, run_keys, runnable }
import ./typing

test "a correction reruns what follows, and marks what changed" with scenarios {
  with_tool(() => {
    expect run_command("correct a 2 54+").stdout == """
      Line 2 was: 45.00 + # taxi
      2  54.00  +  # taxi
      3  64.00  S  subtotal of 2 items (was 55.00)
      4   6.40  +  10% of 64 (was 5.50)
      5  70.40  T  total of 3 items (was 60.50)

      """
    expect run_command("insert a 5 D0").stdout == """
      5      D0  round to 0 decimals
      6  70  T   total of 3 items, rounded from 70.4 (was 70.4)

      """
    expect run_command("remove a 6").stdout == "Line 6 was: T\n  70.4    sum so far of 3 items\n"
    expect run_command("show a") == run_command("run 10+ 54+ '#taxi' S 10%+ D0")
  })
}

test "each correction works on the tape that the last one saved" with scenarios {
  with_tool(() => {
    write_file("a", "10+\n45+ # taxi\n10%+\nT\n")
    expect run_command("insert a 2 20+ '#lunch'") == CommandResult {
      stdout: """
        2  20.00  +  # lunch
        3  45.00  +  # taxi
        4   7.50  +  10% of 75 (was 5.50)
        5  82.50  T  total of 4 items (was 60.50)

        """,
    }

    expect run_command("remove a 1") == CommandResult {
      stdout: """
        Line 1 was: 10.00 +
        1  20.00  +  # lunch
        2  45.00  +  # taxi
        3   6.50  +  10% of 65 (was 7.50)
        4  71.50  T  total of 3 items (was 82.50)

        """,
    }

    expect run_command("correct a 1 999999999999+") == refused(
      "not saved: a stops at line 2 (45.00 +): overflow: the sum needs more than 12 digits before the point"
    )
    expect run_command("show a") == CommandResult {
      stdout: """
        1  20.00  +  # lunch
        2  45.00  +  # taxi
        3   6.50  +  10% of 65
        4  71.50  T  total of 3 items

        """,
    }
  })
}

test "correcting a line to just a note keeps its receipt" with scenarios {
  with_tool(() => {
    write_file("n", "12.34 +\n45.00 + # old\n8.20 +\nT\n")
    expect run_command("correct n 2 '#taxi, checked'") == CommandResult {
      stdout: """
        Line 2 was: 45.00 + # old
        2  45.00  +  # taxi, checked
        3   8.20  +
        4  65.54  T  total of 3 items

        """,
    }

    expect read_file("n") == "12.34 +\n45.00 + # taxi, checked\n8.20 +\nT\n"
  })
}

test "a correction that can't be run is refused whole" with scenarios {
  with_tool(() => {
    expect run_command("correct a 1 999999999900+") == refused(
      "not saved: a stops at line 4 (10% +): overflow: the sum needs more than 12 digits before the point"
    )
    expect run_command("correct a 6 1+") == refused("there's no line 6: a has 5 lines")
    expect run_command("correct a 1") == refused("no keys were given")
    expect read_file("a") == receipts
    expect run_command("insert missing 1 1+") == refused(`"missing": no such file or folder`)
  })
}

test "a file that was edited into a jam can be corrected" with scenarios {
  with_tool(() => {
    write_file("a", "1/0+ T")
    expect run_command("show a") == refused("a stops at line 1 (1 / 0 +): division by zero")
    expect run_command("correct a 1 1/8+").exit_code == 0
    expect read_file("a") == "1 / 8 +\nT\n"
  })
}

type Spot = Int where 0 <= it <= 30
type Edit = add(Typed) | correct(Spot, Typed, Typed?) | insert(Spot, Typed, Typed?) | remove(Spot)

// Makes the edit in a plain list of lines. Returns the command, its keys and the first line's
// index.
fn make_edit(edit lines: List<Typed>, step: Edit) -> (Text, List<Typed>, Size)? {
  match step {
    :add(line) => {
      lines.push(line)
      ("add a", [line], lines.size - 1)
    }
    :insert(spot, line, next) => {
      at = spot % (lines.size + 1)
      keyed: List<Typed> = if next is some(second) { [line, second] } else { [line] }
      lines = lines[..at] + keyed + lines[at..]
      ("insert a {at + 1}", keyed, at)
    }
    _ if lines.is_empty() => none
    :correct(spot, line, next) => {
      at = spot % lines.size
      keyed: List<Typed> = if next is some(second) { [line, second] } else { [line] }
      note = if keyed.all(each => each.note is :blank) { lines[at].note } else { line.note }
      key = if keyed.all(each => each.key is :non_add) { lines[at].key } else { line.key }
      lines = lines[..at] + [Typed { key, note }] + keyed[1..] + lines[at + 1..]
      ("correct a {at + 1}", keyed, at)
    }
    :remove(spot) => {
      at = spot % lines.size
      _ = lines.remove(at)
      ("remove a {at + 1}", [], at)
    }
  }
}

// Leaves out the padding, and what a correction says about the earlier tape.
fn bare_lines(printed: Str) -> List<Text> {
  printed.lines().filter(line => not line.starts_with("Line ")).map(line => {
    (before, after) = line.cut_text("(was ")
    "{before} {after?.cut(')').1 else ""}".words().list().join(" ")
  })
}

test "after any corrections, the tape is the one that keying it right would give" (
  pressed: Few<Key>,
  steps: Few<Edit>,
) with scenarios {
  with_tool(() => {
    var lines = runnable(pressed).map(stroke => Typed { key: stroke.key, note: :taxi })
    write_file("a", "")
    expect run_command("add a", input: keyed_in(lines)).exit_code == 0
    for step in steps {
      var edited = copy lines
      (command, keyed, at) = make_edit(edit edited, step) else continue
      saved = read_file("a")
      outcome = run_command(command, input: keyed_in(keyed))
      write_file("right", "")
      right = run_command("add right", input: keyed_in(edited))
      expect outcome.exit_code == right.exit_code
      if right.exit_code == 0 {
        expect read_file("a") == read_file("right")
        expect run_command("show a") == right
        expect bare_lines(outcome.stdout) == bare_lines(right.stdout)[at..]
        lines = edited
      } else {
        expect outcome.exit_code == 2 and outcome.stdout.is_empty()
        expect read_file("a") == saved
      }
    }
  })
}

fn figures_in(file: Str) -> List<Amount> {
  saved = read_file(file) else panic("the tape was written")
  run_keys(saved).lines.filter_map(line => line.figure)
}

test "notes alone do what the line's key and those notes would, and change no figure" (
  pressed: Few<Key>,
  spot: Spot,
  earlier_note: Note,
  note: Note,
  more_notes: Few<Note>,
) with scenarios {
  lines = runnable(pressed + [:total]).map(stroke => Typed { key: stroke.key, note: earlier_note })
  at = spot % lines.size
  notes = keyed_in(([note] + more_notes).map(each => Typed { key: :non_add, note: each }))
  with_tool(() => {
    write_file("a", keyed_in(lines))
    write_file("rekeyed", keyed_in(lines))
    before = figures_in("a")
    outcome = run_command("correct a {at + 1}", input: notes)
    expect outcome.exit_code == 0 and figures_in("a") == before
    expect outcome
      == run_command("correct rekeyed {at + 1}", input: "{typing.key_text(lines[at].key)} {notes}")
    expect read_file("a") == read_file("rekeyed")
  })
}
