// The compare command: its options, its refusals and its exit codes.
import server/scenarios { run_command, write_file }
import ./amount { Keyed }
import ./main { refused, with_tool }
import ./report { reported, week, week_again }

fn compared(first: Str, second: Str, options: Str, exit_code: u8) -> Text {
  write_file("a", first)
  write_file("b", second)
  outcome = run_command("compare a b {options}")
  expect outcome.exit_code == exit_code and outcome.stderr.is_empty()
  report = outcome.stdout.strip_prefix("A: a\nB: b\n\n") else panic("the names come first")
  report.strip_suffix("\n") else panic("the last line is ended")
}

test "compare exits with 1 until the tapes agree" with scenarios {
  with_tool(() => {
    write_file("b", "54+ 10+ 10%+ T")
    differing = run_command("compare a b")
    expect differing.exit_code == 1 and differing.stdout.contains("+9.00  swapped digits # taxi")
    expect run_command("correct b 1 45+").exit_code == 0
    agreeing = run_command("compare a b --all")
    expect agreeing.exit_code == 0 and agreeing.stdout.contains("45.00")
    write_file("b", "999999999999+ T 1+ T")
    expect run_command("compare a b")
      == refused("overflow: a tape's total needs more than 12 digits before the point")
  })
}

test "piles that were added in another order agree as a whole" with scenarios {
  with_tool(() => {
    write_file("a", "1+ 2+ T 7+ T")
    write_file("b", "7+ T 1+ 2+ T")
    expect run_command("compare a b").exit_code == 1
    expect run_command("compare a b --whole").exit_code == 0
  })
}

// report.tests says what each report is. This checks that the command asks for the right one.
test "compare passes on its options, and exits with 1 for small discrepancies too" with scenarios {
  (first, second) = each(
    (week, week_again),
    ("500.125+ 20+ 9.875+ T", "500.25+ 20+ 9.75+ T"),
    ("10+ 4+ 0.03+ T 7+ 19.95+ T", "10.03+ 4+ T 7+ 199.50+ T"),
    ("19.95+ 3+ 91.93+ T", "19.93+ 3+ 91.94+ T"),
    ("1.005+ 2+ T", "CUT 1.005+ 2+ 0+ T"),
  )
  (shows_all, as_one_pile) = (each(false, true), each(false, true))
  flags = "{if shows_all { "--all" } else { "" }} {if as_one_pile { "--whole" } else { "" }}"
  minimums: List<(Text, Keyed)> = [
    (".01", 0.01),
    ("0.05", 0.05),
    ("0.10", 0.1),
    ("1", 1),
    ("1000", 1000),
  ]
  with_tool(() => {
    expect compared(first, second, flags, exit_code: 1)
      == reported(first, second, shows_all, as_one_pile: as_one_pile)
    for (typed, minimum) in minimums {
      expect compared(first, second, "{flags} --min {typed}", exit_code: 1)
        == reported(first, second, shows_all, minimum, as_one_pile)
    }
  })
}

test "--min changes no exit code, and 0 changes nothing" with scenarios {
  with_tool(() => {
    expect compared("1+", "1.01+ 0+", "--min 0", exit_code: 1)
      == compared("1+", "1.01+ 0+", "", exit_code: 1)
    expect compared("1+ 2+ T 3+ T", "1+ T 2+ 3+ T", "--min 5 --whole", exit_code: 0)
      == compared("1+ 2+ T 3+ T", "1+ T 2+ 3+ T", "--whole", exit_code: 0)
    expect compared("1+", "1.01+", "--min=1,000.005", exit_code: 1)
      .ends_with("\n1 discrepancy, for a difference of +0.01.\n1 is under 1,000.005.")
  })
}

test "--min takes only an amount, and quotes anything else" with scenarios {
  with_tool(() => {
    typed = each("0,05", "-1", "-0", "+1", "1+", "", " 1", "1e3", "5%", "-x", "--all")
    expect run_command("compare a a --min '{typed}'")
      == refused("--min \"{typed}\" isn't an amount")
    expect run_command("compare a missing --min 0.0000001")
      == refused(`--min "0.0000001" overflows: it has more than 6 digits after the point`)
  })
}
