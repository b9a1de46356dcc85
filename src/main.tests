// These tests run the real main on a simulated machine. This file has the helpers for that, and
// tests how keys are given. Each main_*.tests has another subject.
import server/scenarios {
  CommandResult, main_host, read_file, run_command, start_command, write_file,
}

import random
import shlex

// What the file a holds when a scene starts.
pub const receipts = "10.00 +\n45.00 + # taxi\nS\n10% +\nT\n"

pub fn with_files(files: [(Str, [u8])], scene: fn()) {
  scenarios.run(main, autostart: false, files: files, scene)
}

pub fn with_tool(scene: fn()) { with_files([("a", receipts)], scene) }

pub fn refused(message: Str) -> CommandResult {
  CommandResult { exit_code: 2, stderr: "tape: {message}\n" }
}

pub fn file_names() -> List<Text> {
  var names = List<Text>()
  main_host().edit_disk(disk => names = disk.files.keys().sorted())
  names
}

test "keys come from the command line, or else from standard input" with scenarios {
  printed = CommandResult {
    stdout: "1  12.50  +  # taxi home\n2   3.00  -\n3   9.50  T  total of 2 items\n",
  }

  with_tool(() => {
    expect run_command("run 12.50+ '#taxi home' 3 - T") == printed
    expect run_command("run", input: "12.50+ #taxi home\n3-\nT") == printed
    expect run_command("run") == CommandResult {}
  })
}

test "each kind of key is printed with its annotation" with scenarios {
  with_tool(() => {
    expect run_command("run 3x4.25+ 19.99+ 2.50- S 10%- T") == CommandResult {
      stdout: """
        1  12.75  +  3 x 4.25
        2  19.99  +
        3   2.50  -
        4  30.24  S  subtotal of 3 items
        5   3.02  -  10% of 30.24, rounded from 3.024
        6  27.22  T  total of 4 items

        """,
    }

    expect run_command("run", input: "1.125+ S even S\nM+ .12M- MR T\n") == CommandResult {
      stdout: """
        1  1.125  +
        2  1.13   S     subtotal of 1 item, rounded from 1.125
        3         EVEN  round to the nearest, halves to even
        4  1.12   S     subtotal of 1 item, rounded from 1.125
        5  1.12   M+    the figure above
        6  0.12   M-
        7  1.00   MR    memory
        8  1.12   T     total of 1 item, rounded from 1.125

        """,
    }
  })
}

test "a mistake or an overflow prints no tape" with scenarios {
  with_tool(() => {
    expect run_command("run 1+ 2") == refused(`"2" needs + or - after it`)
    expect run_command("run", input: "1+\nQ")
      == refused(`standard input, line 2: there's no key called "Q"`)
    expect run_command("run", input: [0xff]) == refused("standard input isn't UTF-8 text")
    expect run_command("run 999999999999+ 1+") == refused(
      "the tape stops at line 2 (1.00 +): overflow: the sum needs more than 12 digits before the point"
    )
  })
}

test "a reader that goes away ends it with 141" with scenarios {
  with_tool(() => {
    process = start_command("run 1+")
    process.close_output()
    expect process.wait_for_exit(1m) == 141
  })
}

const two_dashes = `"--" can't stand alone among keys. To press - twice, write - -`

test "-- among the keys is refused, and nothing is saved" with scenarios {
  with_tool(() => {
    expect run_command("add refunds 100+ 5- -- T") == refused(two_dashes)
    expect file_names() == ["a"]
    expect run_command("add refunds {each("100+ 5- - - T", "'100+ 5- -- T'")}").stdout
      .ends_with("85.00  T  total of 4 items\n")
  })
}

test "-- is refused wherever keys go, and ends the options before that" with scenarios {
  with_tool(() => {
    command = each("run", "add a", "add -- a", "correct a 2", "correct a -- 2", "insert -- a 2")
    for keys in ["--", "-- 1+", "1+ --", "1+ -- -- T"] {
      expect run_command("{command} {keys}", input: "2+") == refused(two_dashes)
    }

    expect read_file("a") == receipts
    expect run_command("{command} 1+").exit_code == 0
    expect run_command("add -- -x 1+").exit_code == 0 and read_file("-x") == "1.00 +\n"
    write_file("--", "")
    expect run_command("add -- -- 1+").exit_code == 0 and read_file("--") == "1.00 +\n"
    expect run_command("settle a -- -x all").exit_code == 0
  })
}

// Most of these are keys that could be taken for options.
const dashed_words: List<Text> = [
  "5", "5-", "T", "-", "--", "---", "- -", "5--", "-T", "--T", "-half", "-+", "-#taxi", "#--", "",
]

test "every key on the command line is run, or the command is refused" (seed: u64) with scenarios {
  var rng = random.new(seed)
  commands = [
    "run", "add a", "add -- a", "correct a 2", "correct a -- 2", "insert a 2", "insert -- a 2",
  ]

  with_tool(() => {
    for command in commands {
      var words: List<Text> = ["7+"]
      for _ in 0..rng.below(3) {
        words.insert(rng.below(words.size + 1), dashed_words[rng.below(dashed_words.size)])
      }

      write_file("a", receipts)
      outcome = run_command("{command} {shlex.join(words)}")
      saved = read_file("a")
      if outcome.exit_code == 2 and words.any(word => word.starts_with("-")) {
        expect saved == receipts
        continue
      }

      write_file("a", receipts)
      typed = words.map(word => if word.has('#') { "{word}\n" } else { word }).join(" ")
      right = run_command(command, input: typed)
      expect (outcome.exit_code, outcome.stdout) == (right.exit_code, right.stdout)
      expect saved == read_file("a")
    }
  })
}
