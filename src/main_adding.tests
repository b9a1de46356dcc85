// The add command, and the file that it keeps.
import server/scenarios {
  CommandResult, read_file, remove_file, run_command, start_command, write_file,
}

import shlex
import ./keys { Key }
import ./main { file_names, receipts, refused, with_tool }
import ./samples { Few, Typed, keyed_in }
import ./typing

test "a tape is kept in its file, with its switches and its memory" with scenarios {
  with_tool(() => {
    expect run_command("add new CUT 1.999+ M+").exit_code == 0
    expect run_command("add new MR + T").stdout == """
      4  1.999  MR  memory
      5  1.999  +   the figure above
      6  3.99   T   total of 2 items, rounded from 3.998

      """
    expect read_file("new") == "CUT\n1.999 +\nM+\nMR\n+\nT\n"
    expect run_command("show new") == run_command("run CUT 1.999+ M+ MR + T")
  })
}

test "a refused addition leaves the file alone" with scenarios {
  with_tool(() => {
    expect run_command("add a 1+ 1/0+")
      == refused("not saved: a stops at line 7 (1 / 0 +): division by zero")
    expect read_file("a") == receipts
    expect run_command("add new +").exit_code == 2
    expect read_file("new") is none
  })
}

test "a file that isn't a tape is never overwritten" with scenarios {
  with_tool(() => {
    write_file("letter", "\nDear Ann")
    expect run_command("add letter 1+") == refused(`letter, line 2: there's no key called "DEAR"`)
    expect read_file("letter") == "\nDear Ann"
    expect run_command("show missing") == refused(`"missing": no such file or folder`)
  })
}

test "a new tape is started just when add succeeds" (keyed: Few<Typed>) with scenarios {
  name = each("march", "2027-01", "12.34", "./T", "./#taxi")
  with_tool(() => {
    before = file_names()
    outcome = run_command(shlex.join(["add", name]), input: keyed_in(keyed))
    expect outcome.exit_code == run_command("run", input: keyed_in(keyed)).exit_code
    expect file_names().size == before.size + if outcome.exit_code == 0 { 1 } else { 0 }
  })
}

const name_is_missing = "the file name seems to be missing. To start a tape whose name reads as keys or a note, put ./ before the name"

test "with the file name forgotten, add starts no tape" with scenarios {
  with_tool(() => {
    expect run_command("add 12.34+ 45+ 8.20+ T") == refused(name_is_missing)
    expect read_file("12.34+") is none
  })
}

test "a forgotten file name is refused before any keys are read" with scenarios {
  with_tool(() => {
    expect start_command("add {each("'12+ 3+ T'", "T", "d0", "'#taxi'")}").wait_for_exit(1m) == 2
    expect run_command("add 12+ 3") == refused(name_is_missing)
    expect run_command("add '{"12.34+ ".repeat(each(100, 1000))}T'") == refused(name_is_missing)
  })
}

test "a tape named like keys isn't started again if it goes while keys are typed" with scenarios {
  with_tool(() => {
    write_file("T", "1.00 +\n")
    process = start_command("add T")
    expect process.wait_for_exit(1m) is none
    remove_file("T")
    process.type_text("2+\n")
    process.close_input()
    expect process.wait_for_exit(1m) == 2
    expect file_names() == ["a"]
  })
}

test "a tape named like keys can be started with ./, and opens once it exists" with scenarios {
  with_tool(() => {
    expect run_command("add ./12.34+ 45+ 8.20+ T")
      == CommandResult { stdout: "1  45.00  +\n2   8.20  +\n3  53.20  T  total of 2 items\n" }
    write_file("T", "1.00 +\n")
    expect run_command("add T 2+ T")
      == CommandResult { stdout: "2  2.00  +\n3  3.00  T  total of 2 items\n" }
  })
}

test "whatever is keyed in place of the file name, add says so and leaves no file" (
  first: Typed,
  second: Typed?,
  rest: Few<Key>,
) with scenarios {
  typed = keyed_in(if second is some(next) { [first, next] } else { [first] }).trim()
  name = each(typed, typed.lower_ascii().replace(" ", ""))

  // No command takes a lone - for a file.
  message = if name == "-" {
    "FILE: - isn't accepted in place of a file. For a file with that name, write ./- (see --help)"
  } else {
    name_is_missing
  }

  with_tool(() => {
    before = file_names()
    keys = rest.map(key => typing.key_text(key))
    expect run_command(shlex.join(["add", "--", name] + keys)) == refused(message)
    expect file_names() == before
  })
}
