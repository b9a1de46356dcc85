// The settle command. settling.tests and planning.tests have the rules for each line.
import server/scenarios { CommandResult, read_file, run_command, write_file }
import ./main { file_names, refused, with_tool }

test "settle doesn't take --min" with scenarios {
  with_tool(() => {
    write_file("b", "1.01+")
    outcome = run_command("settle a b all --min 0.05")
    expect outcome.exit_code == 2 and outcome.stderr.contains("--min")
    expect read_file("b") == "1.01+"
  })
}

test "settle makes B follow A in the picked discrepancies, either way round" with scenarios {
  with_tool(() => {
    first = "12.34+\n45+ # taxi\n8.20+\n19.95+\n7.50+ # stamps\n61.07+\nT\n"
    write_file("a", first)
    write_file("b", "12.34+\n54+\n8.20+\n8.20+\n199.50+\n61.07+\nT\n")
    expect run_command("settle a b B4 A3") == refused(`no discrepancy is named by "A3"`)
    expect run_command("settle a b A5 b4 B5 a4") == CommandResult {
      stdout: """
        Line 4 was: 8.20 +
        Line 5 was: 199.50 +
        4   19.95  +  (from A4)
        5    7.50  +  (from A5) # stamps
        6   61.07  +
        7  163.06  T  total of 6 items (was 343.31)
        1 discrepancy, for a difference of +9.00.

        """,
    }

    expect read_file("a") == first
    expect read_file("b") == "12.34 +\n54.00 +\n8.20 +\n19.95 +\n7.50 + # stamps\n61.07 +\nT\n"
    expect run_command("settle b a all") == CommandResult {
      stdout: """
        Line 2 was: 45.00 + # taxi
        2   54.00  +  (from A2) # taxi
        3    8.20  +
        4   19.95  +
        5    7.50  +  # stamps
        6   61.07  +
        7  163.06  T  total of 6 items (was 154.06)
        The tapes agree.

        """,
    }
  })
}

fn settled(first: Str, second: Str, picks: Str) -> Text {
  write_file("a", first)
  write_file("b", second)
  outcome = run_command("settle a b {picks}")
  expect outcome.exit_code == 0 and outcome.stderr.is_empty() and read_file("a") == first
  outcome.stdout.trim_suffix("\n")
}

test "settling reruns a percentage that comes right" with scenarios {
  with_tool(() => {
    expect settled("100+ 3x4.25+ # pens\n20+ 8.25%+ T", "100+ 3x4.52+ 20+ 8.25%+ T", "all") == """
      Line 2 was: 3 x 4.52 +
      2   12.75  +  3 x 4.25 (from A2) # pens
      3   20.00  +
      4   10.95  +  8.25% of 132.75, rounded from 10.951875 (was 11.02)
      5  143.70  T  total of 4 items (was 144.58)
      The tapes agree.
      """
  })
}

test "of two receipts for one amount, settling spares the one on both tapes" with scenarios {
  with_tool(() => {
    expect settled("3+ 7.50+ # stamps\n9+ T", "3+ 7.50+ # bus\n7.50+ # stamps\n9+ T", "B2") == """
      Line 2 was: 7.50 + # bus
      2   7.50  +  # stamps
      3   9.00  +
      4  19.50  T  total of 3 items (was 27.00)
      The tapes agree.
      """
    expect settled("7.50+ # bus\n3+ 7.50+ # stamps\nT", "7.50+ # stamps\n3+ T", "all") == """
      1   7.50  +  (from A1) # bus
      2   7.50  +  # stamps
      3   3.00  +
      4  18.00  T  total of 3 items (was 10.50)
      The tapes agree.
      """
  })
}

test "a pile's tax goes with its own pile's" with scenarios {
  with_tool(() => {
    expect settled("30+ 8%+ T 45+ 8%+ T", "54+ 8%+ T", "A4 A5") == """
      Line 1 was: 54.00 +
      1  45.00  +  (from A4)
      2   3.60  +  8% of 45 (was 4.32)
      3  48.60  T  total of 2 items (was 58.32)
      2 discrepancies, for a difference of -32.40.
      """
  })
}

test "settling rewrites a + that would become a carry" with scenarios {
  with_tool(() => {
    expect settled("5+ T 7+ T", "5+ T 5+ + # bus\n7+ T", "B3") == """
      Line 3 was: 5.00 +
      Line 4 was: + # bus
      3   5.00  +  # bus
      4   7.00  +
      5  12.00  T  total of 2 items (was 17.00)
      1 discrepancy, for a difference of +5.00.
      """
  })
}

test "settling leaves memory and carries in place, and brings no switch from A" with scenarios {
  with_tool(() => {
    expect settled("D3 20+ 10/3- # share\n6+ T", "20+ M+ T + 6+ T", "all") == """
      3   3.333  -  (from A3) # share
      4  16.67   T  total of 2 items, rounded from 16.667 (was 20.00)
      5  16.67   +  the figure above (was 20.00)
      6   6.00   +
      7  22.67   T  total of 2 items (was 26.00)
      1 discrepancy, for a difference of +0.003.
      """
  })
}

test "with nothing to settle, the file stays byte for byte" with scenarios {
  with_tool(() => {
    expect settled("1+ 2+ T 3+ T", "1+ T 2+ 3+ T", "all --whole") == "The tapes agree."
    expect read_file("b") == "1+ T 2+ 3+ T"
    expect settled("1.005+", "CUT 1.005+", "all") == "1 discrepancy, for a difference of -0.01."
    expect run_command("settle b ./b all") == CommandResult { stdout: "The tapes agree.\n" }
    expect read_file("b") == "CUT 1.005+"
  })
}

fn expect_unsettled(first: Str, second: Str, picks: Str, message: Str) {
  write_file("a", first)
  write_file("b", second)
  expect run_command("settle a b {picks}") == refused(message)
  expect read_file("a") == first and read_file("b") == second
}

test "a settlement that's refused says why, and saves nothing" with scenarios {
  with_tool(() => {
    expect run_command("settle a b all") == refused(`"b": no such file or folder`)
    expect run_command("settle b a all") == refused(`"b": no such file or folder`)
    expect file_names() == ["a"]
    expect_unsettled("1+", "2+", "", "no picks were given. Name lines such as A5 or B4, or say all")
    expect_unsettled("1+", "2+", "all b2 1", `no discrepancy is named by "b2", "1"`)
    expect_unsettled(
      "10+ 20+ 10%+ T",
      "11+ 19+ 10%+ T",
      "B1",
      "not saved: b would change at line 3 (10% +), where both tapes have 3.00",
    )
    expect_unsettled("1/0+", "2+", "all", "a stops at line 1 (1 / 0 +): division by zero")
    expect_unsettled("2+", "1/0+", "all", "b stops at line 1 (1 / 0 +): division by zero")
    expect_unsettled(
      "",
      "2+ M+",
      "all",
      "not saved: b would stop at line 2 (M+): there's no figure above this line for it to use",
    )
    expect_unsettled(
      "1- 999999999999+ 1+",
      "999999999999+",
      "A3",
      "not saved: b would stop at the entry from A3 (1.00 +): overflow: the sum needs more than 12 digits before the point",
    )

    // These can't be compared before, and then after.
    too_large = "overflow: a tape's total needs more than 12 digits before the point"
    expect_unsettled("1+", "999999999999+ T 1+ T", "all", too_large)
    expect_unsettled("1+ T 999999999998+ T", "999999999998+ T 1+ T", "A3", too_large)
  })
}
