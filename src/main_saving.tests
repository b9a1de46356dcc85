// A tape stays whole when commands run at once, or when the machine or its disk fails.
import server/scenarios {
  CommandResult, check_all_or_nothing, check_concurrent, main_host, read_file, run_command,
  start_command, write_file,
}

import sim
import ./main { receipts, refused, with_files, with_tool }

fn with_two_tapes(scene: fn()) { with_files([("a", receipts), ("b", "10+ 54+ 7+ T")], scene) }

table Concurrent | arguments: Str {
  add_one        | "add a 1+"
  add_total      | "add a 2+ T"
  show           | "show a"
  correct        | "correct a 1 3+"
  insert         | "insert a 2 4+"
  remove         | "remove a 1"
}

test "two commands at once act as if one ran after the other" (
  first: Concurrent,
  second: Concurrent,
) with scenarios {
  with_tool(() => check_concurrent(first.arguments, second.arguments))
}

// In the first, a is changed. In the second it's only read, and in the last it's both tapes.
test "settling and another command at once act as if one ran after the other" with scenarios {
  settling_command = each("settle b a all", "settle a b all", "settle a a all")
  other = each("add a 1+", "remove a 1", "settle b a B2")

  // These two save different files, and so don't take turns. The next test has them.
  if settling_command == "settle a b all" and other == "settle b a B2" { return }
  with_two_tapes(() => {
    if each(false, true) {
      check_concurrent(settling_command, other)
    } else {
      check_concurrent(other, settling_command)
    }
  })
}

test "settled both ways at once, each tape follows the other as it found it" with scenarios {
  (first, second) = ("45.00 +\n", "54.00 +\n")
  with_files([("a", first), ("b", second)], () => {
    simulate(only: [], () => {
      forward = start_command("settle a b all")
      backward = start_command("settle b a all")
      expect forward.wait_for_exit(1h) == 0 and backward.wait_for_exit(1h) == 0
    })

    expect [(first, first), (second, second), (second, first)].any(
      ((a, b)) => read_file("a") == a and read_file("b") == b
    )
  })
}

test "whenever a tape is edited by hand, settling it with itself changes nothing" with scenarios {
  with_tool(() => {
    operation = each(1..=60)
    (outcome, edited) = sim.pause_at_file_operation(
      operation,
      1m,
      () => run_command("settle ./a a all"),
      _ => write_file("a", receipts + "7+\n"),
    )

    if operation == 60 { expect edited is none }  // So no operation was left out.
    expect outcome == CommandResult { stdout: "The tapes agree.\n" }
    expect read_file("a") == receipts + if edited is none { "" } else { "7+\n" }
  })
}

const saving_commands: List<Text> = [
  "add a 1+ 2+", "add new 1+", "correct a 1 3+", "insert a 2 4+", "remove a 1", "settle b a all",
]

test "whatever fails, the tape is the old one or the new one" with scenarios {
  command = each(saving_commands)
  with_two_tapes(() => check_all_or_nothing(command))
}

test "whatever fails, an error with no warning means that nothing changed" with scenarios {
  command = each(saving_commands)
  with_two_tapes(() => {
    var outcome = CommandResult {}
    simulate(() => outcome = run_command(command))
    if outcome.exit_code == 2 and not outcome.stderr.contains("may have changed") {
      expect read_file("a") == receipts and read_file("new") is none
    }
  })
}

test "a save that fails after the tape has changed says so" with scenarios {
  with_tool(() => {
    // The new file is synced and renamed, and then its folder can't be synced.
    main_host().edit_disk(disk => disk.syncs_before_failure = 1)
    outcome = run_command("add a 1+")
    expect read_file("a") == receipts + "1.00 +\n"
    expect outcome == refused(
      `"a": the system reported an error. The tape may have changed, so show it before you try again`
    )
  })
}
