import random
import ./samples { run_keys }

// The report, without the names at its top.
pub fn reported(
  first_keys: Str,
  second_keys: Str,
  shows_all: Bool = false,
  minimum: Keyed? = none,
  as_one_pile: Bool = false,
) -> Text {
  found = comparison.compare(run_keys(first_keys), run_keys(second_keys), as_one_pile)
  print(found, "a", "b", Listing { shows_all, minimum })
    .trim_prefix("A: a\nB: b\n\n")
    .trim_suffix("\n")
}

test "each kind of discrepancy is named" {
  expect reported(
    "1+ 45+ #taxi\n2+ 12.5+ 3+ 8+ 4+ 6- 7+ 28.17+ 9+ 10%+ T",
    "1+ 54+ 2+ 125+ 3+ 4+ 4+ 6+ 7+ 28.47+ 9+ 1+ 10%+ T",
  ) == """
     Line    A     Line    B     B - A
        2   45.00     2   54.00     +9.00  swapped digits # taxi
        4   12.50     4  125.00   +112.50  decimal point slipped 1 place
        6    8.00                   -8.00  omitted from B
                      7    4.00     +4.00  double entry on B, with line 6
        8   -6.00     8    6.00    +12.00  wrong sign
       10   28.17    10   28.47     +0.30  different amounts
                     12    1.00     +1.00  omitted from A, or a double entry on B, with line 1
       12   11.37    13   24.45    +13.08  same keys, worked out from different figures or switches
    Total  125.04        268.92   +143.88

    8 discrepancies, for a difference of +143.88.
    """
}

test "a row has both tapes' notes, and one that they share only once" {
  expect reported("3+ 45+ # taxi\n9+ 6- # refund\nT", "3+ 54+ # cab\n9+ 6+ # refund\nT") == """
     Line   A     Line   B     B - A
        2  45.00     2  54.00     +9.00  swapped digits # taxi # cab
        4  -6.00     4   6.00    +12.00  wrong sign # refund
    Total  51.00        72.00    +21.00

    2 discrepancies, for a difference of +21.00.
    """
}

test "piles are totaled one by one, and entries that agree are shown on request" {
  expect reported("1+ 2+ T 3.004+ T", "1+ T 2+ 3.004+ UP T", shows_all: true) == """
      Line   A      Line   B      B - A
         1   1.00      1   1.00
         2   2.00                    -2.00  omitted from B
    Pile 1   3.00          1.00      -2.00
                       3   2.00      +2.00  omitted from A
         4   3.004     4   3.004
            -0.004        +0.006     +0.01  rounding of the total
    Pile 2   3.00          5.01      +2.01
     Total   6.00          6.01      +0.01

    3 discrepancies, for a difference of +0.01.
    """
}

test "a slip in the first of two equal receipts is named as a slip" {
  expect reported("71.83+ #Monday\n71.83+ #Tuesday", "71.38+ 71.83+") == """
     Line    A     Line    B     B - A
        1   71.83     1   71.38     -0.45  swapped digits # Monday
    Total  143.66        143.21     -0.45

    1 discrepancy, for a difference of -0.45.
    """
}

test "rounding that's the same on both tapes is shown, and is no discrepancy" {
  expect reported("1.005+", "1.005+") == """
     Line   A      Line   B      B - A
           +0.005        +0.005            rounding of the total
    Total   1.01          1.01       0.00

    The tapes agree.
    """
}

test "a total that's carried forward counts once" {
  expect reported("12.34+ 45+ T + 8.20+ T", "12.34+ 45+ 8.20+ T") == """
     Line   A     Line   B     B - A
    Total  65.54        65.54      0.00

    The tapes agree.
    """
}

test "a slip on a page whose total is carried is listed once" {
  expect reported("12.34+ 45+ T\n# page 2\n+ 8.20+ T + 19.95+", "12.34+ 54+ T + 8.20+ T + 19.95+ T")
    == """
       Line   A     Line   B     B - A
          2  45.00     2  54.00     +9.00  swapped digits
      Total  85.49        94.49     +9.00

      1 discrepancy, for a difference of +9.00.
      """
}

test "a carry is in no row, and its total's rounding is part of the pile's" {
  expect reported("1.005+ T + 1.005+ T 7+ T", "1.005+ 1.005+ T 7+ T", shows_all: true) == """
      Line   A      Line  B      B - A
         1   1.005     1  1.005
         4   1.005     2  1.005
            +0.01         0.00      -0.01  rounding of the total
    Pile 1   2.02         2.01      -0.01
         6   7.00      4  7.00
    Pile 2   7.00         7.00       0.00
     Total   9.02         9.01      -0.01

    1 discrepancy, for a difference of -0.01.
    """
}

test "a second + after a carry is an entry" {
  expect reported("10+ 20+ T + + 5+ T", "10+ 20+ T + 5+ T") == """
     Line   A     Line   B     B - A
        5  30.00                 -30.00  omitted from B
    Total  65.00        35.00    -30.00

    1 discrepancy, for a difference of -30.00.
    """
}

test "receipts that are a cent out are paired in a pile that was turned over" {
  expect reported("3+ 20+ 50+ 9+ T", "9+ 50.01+ 20.01+ 3+ T") == """
     Line   A     Line   B     B - A
        2  20.00     3  20.01     +0.01  different amounts
        3  50.00     2  50.01     +0.01  different amounts
    Total  82.00        82.02     +0.02

    2 discrepancies, for a difference of +0.02.
    """
}

test "a receipt that's a cent out beside an omission is two rows" {
  expect reported("3+ 12.34+ 61.07+ 7+ T", "3+ 12.35+ 7+ T") == """
     Line   A     Line   B     B - A
                     2  12.35    +12.35  omitted from A
        2  12.34                 -12.34  omitted from B
        3  61.07                 -61.07  omitted from B
    Total  83.41        22.35    -61.06

    3 discrepancies, for a difference of -61.06.
    """
}

test "a pile's tax is listed beside its own pile's" {
  expect reported("30+ 8%+ T 45+ 8%+ T", "30+ T 54+ 8%+ T", as_one_pile: true) == """
     Line   A     Line   B     B - A
        2   2.40                  -2.40  omitted from B
        4  45.00     3  54.00     +9.00  swapped digits
        5   3.60     4   4.32     +0.72  same keys, worked out from different figures or switches
    Total  81.00        88.32     +7.32

    3 discrepancies, for a difference of +7.32.
    """
}

test "empty tapes agree" { expect reported("", "T").ends_with("The tapes agree.") }

pub const week = "12.34+\n3+\n45+ # taxi\n8.20+\n19.95+\n7.50+\n61.07+ # inn\nT\n"
pub const week_again = "12.35+\n3+\n54+\n8.20+\n19.94+\n7.50+\nT\n"

test "--min leaves out what's under it, and not what equals it" {
  expect reported(week, week_again, minimum: 0.05) == """
     Line    A     Line    B     B - A
        3   45.00     3   54.00     +9.00  swapped digits # taxi
        7   61.07                  -61.07  omitted from B # inn
    Total  157.06        104.99    -52.07

    4 discrepancies, for a difference of -52.07.
    2 are under 0.05.
    """
  expect reported(week, week_again, minimum: 0.01) == """
     Line    A     Line    B     B - A
        1   12.34     1   12.35     +0.01  different amounts
        3   45.00     3   54.00     +9.00  swapped digits # taxi
        5   19.95     5   19.94     -0.01  different amounts
        7   61.07                  -61.07  omitted from B # inn
    Total  157.06        104.99    -52.07

    4 discrepancies, for a difference of -52.07.
    """
}

test "with --all, --min only counts" {
  expect reported(week, week_again, shows_all: true, minimum: 1000) == """
     Line    A     Line    B     B - A
        1   12.34     1   12.35     +0.01  different amounts
        2    3.00     2    3.00
        3   45.00     3   54.00     +9.00  swapped digits # taxi
        4    8.20     4    8.20
        5   19.95     5   19.94     -0.01  different amounts
        6    7.50     6    7.50
        7   61.07                  -61.07  omitted from B # inn
    Total  157.06        104.99    -52.07

    4 discrepancies, for a difference of -52.07.
    4 are under 1,000.00.
    """
}

test "under --min, the columns and the piles follow the rows that are left" {
  expect reported("500.125+ 20+ 9.875+ T", "500.25+ 20+ 9.75+ T", minimum: 1) == """
     Line    A     Line    B     B - A
    Total  530.00        530.00      0.00

    2 discrepancies, for a difference of 0.00.
    2 are under 1.00.
    """
  expect reported("10+ 4+ 0.03+ T 7+ 19.95+ T", "10.03+ 4+ T 7+ 199.50+ T", minimum: 0.10) == """
      Line   A     Line    B     B - A
         6  19.95     5  199.50   +179.55  decimal point slipped 1 place
    Pile 2  26.95        206.50   +179.55
     Total  40.98        220.53   +179.55

    3 discrepancies, for a difference of +179.55.
    2 are under 0.10.
    """
}

test "receipts that are a cent out are small, whatever slip another might fit" {
  expect reported("19.95+ 3+ 91.93+ T", "19.93+ 3+ 91.94+ T", minimum: 0.05) == """
     Line    A     Line    B     B - A
                                    -0.01  sum of the discrepancies under 0.05
    Total  114.88        114.87     -0.01

    2 discrepancies, for a difference of -0.01.
    2 are under 0.05.
    """
  expect reported("5.25+ 10+ 20+ 6.25+ 30+ T", "5.26+ 10+ 20+ 6.26+ 30+ T") == """
     Line   A     Line   B     B - A
        1   5.25     1   5.26     +0.01  different amounts
        4   6.25     4   6.26     +0.01  different amounts
    Total  71.50        71.52     +0.02

    2 discrepancies, for a difference of +0.02.
    """
}

test "a rounding row is never small" {
  expect reported("1.005+ 2+ T", "CUT 1.005+ 2+ 0+ T", minimum: 0.05) == """
     Line   A      Line   B      B - A
           +0.005        -0.005     -0.01  rounding of the total
    Total   3.01          3.00      -0.01

    2 discrepancies, for a difference of -0.01.
    1 is under 0.05.
    """
}

test "--min goes with --whole" {
  expect reported("1+ 2+ T 3+ T", "1+ T 2+ 3+ T", minimum: 5, as_one_pile: true) == """
     Line  A     Line  B     B - A
    Total  6.00        6.00      0.00

    The tapes agree.
    """
}

test "small discrepancies that don't cancel out are summed in one row" {
  expect reported("12.34+ 45+ 19.95+ 7+", "12.35+ 54+ 19.99+ 6.95+", minimum: 0.05) == """
     Line   A     Line   B     B - A
        2  45.00     2  54.00     +9.00  swapped digits
        4   7.00     4   6.95     -0.05  different amounts
                                  +0.05  sum of the discrepancies under 0.05
    Total  84.29        93.29     +9.00

    4 discrepancies, for a difference of +9.00.
    2 are under 0.05.
    """
}

test "one row sums the small discrepancies of all the piles" {
  expect reported("10+ T 45+ 0.02+ T", "9.99+ T 54+ T", minimum: 0.05) == """
      Line   A     Line   B     B - A
         3  45.00     3  54.00     +9.00  swapped digits
    Pile 2  45.02        54.00     +8.98
                                   -0.03  sum of the discrepancies under 0.05
     Total  55.02        63.99     +8.97

    3 discrepancies, for a difference of +8.97.
    2 are under 0.05.
    """
}

test "a small receipt in the wrong pile cancels out, and has no row" {
  expect reported("1+ 0.03+ T 2+ T", "1+ T 2+ 0.03+ T", minimum: 0.05) == """
     Line  A     Line  B     B - A
    Total  3.03        3.03      0.00

    2 discrepancies, for a difference of 0.00.
    2 are under 0.05.
    """
}

test "small discrepancies may add up to more than the machine holds" {
  printed = reported("", "999999999998+ 999999999999- ".repeat(20), minimum: 999_999_999_999)
  expect printed.contains(" +19,999,999,999,960.00  sum of the discrepancies under")
  expect printed.ends_with("for a difference of -20.00.\n20 are under 999,999,999,999.00.")
}

type Blunder = omit | double | swap | slide | sign
type Order = same | reversed | shuffled

// The amounts are chosen so that no two are equal or one slip apart.
test "one blunder is found and named, wherever it is and however the pile is ordered" (seed: u64) {
  right: List<Text> = ["12.34+", "56.70+", "891.02+", "3.05-", "47.16+", "208.93+"]
  at = each(0..right.size)
  var keyed = copy right
  expected = match each(Blunder.all) {
    :omit => {
      _ = keyed.remove(at)
      "omitted from B"
    }
    :double => {
      keyed[at] = "{right[at]} {right[at]}"
      "double entry on B, with"
    }
    :swap => {
      var digits = copy right[at].bytes
      digits.swap(0, digits.size - 2 - if digits[digits.size - 2] == '0' { 1 } else { 0 })
      keyed[at] = digits.utf8_lossy()
      "swapped digits"
    }
    :slide => {
      keyed[at] = right[at].replace(".", "")
      "decimal point slipped 2 places"
    }
    :sign => {
      keyed[at] = if right[at].has('+') {
        right[at].replace("+", "-")
      } else {
        right[at].replace("-", "+")
      }

      "wrong sign"
    }
  }

  var rng = random.new(seed)
  match each(Order.all) {
    :same => {}
    :reversed => keyed.reverse()
    :shuffled => rng.shuffle(edit keyed)
  }

  printed = reported(right.join(" "), keyed.join(" "))
  expect printed.contains("  {expected}") and printed.contains("\n1 discrepancy,")
}
