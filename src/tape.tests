import ./amount { Keyed }
import ./keys { Key }
import ./samples { run_keys }

fn plus(value: Keyed) -> Key { :post(:plain(value), :add) }
fn minus(value: Keyed) -> Key { :post(:plain(value), :subtract) }

fn figures(pressed: [Key]) -> List<Amount> {
  run(pressed.map(key => Stroke { key })).lines.filter_map(line => line.figure)
}

test "a subtotal keeps the sum, and a total clears it" {
  expect figures([plus(10), minus(2.5), :subtotal, plus(1), :total, :subtotal])
    == [10, 2.5, 7.5, 1, 8.5, 0]
}

test "a subtotal uses the switch in force, and loses nothing for the next one" {
  expect figures([plus(1.005), :subtotal, :direction(:cut), :subtotal, :places(3), :total])
    == [1.005, 1.01, 1, 1.005]
}

test "a posting key by itself repeats the figure above" {
  expect figures([plus(4), :post(:plain(none), :add), :total]) == [4, 4, 8]
  expect figures([:post(:plain(none), :add)]) fails Jam { line: 1, fault: :nothing_above, .. }
}

test "overflow stops the machine at its line" {
  expect figures([plus(999_999_999_999.999999), plus(0.000001)]) fails Jam {
    line: 2,
    fault: :sum_overflow,
    ..,
  }

  expect figures([minus(999_999_999_999), minus(1)]) fails Jam { fault: :sum_overflow, .. }
  expect figures([plus(999_999_999_999.995), :total]) fails Jam { fault: :result_overflow, .. }
}

fn typed(text: Str) -> List<Amount> { run_keys(text).lines.filter_map(line => line.figure) }

test "a result is rounded as it's worked out, and what's printed is what's added" {
  expect typed("10/3+ 10/3+ 10/3+ T") == [3.33, 3.33, 3.33, 9.99]
  expect typed("UP 10/3+ D4 1.5x.00011+ T") == [3.34, 0.0002, 3.3402]
}

test "each switch's key rounds as README.md says" {
  amounts = "1.121+ T 1.125+ T 1.135+ T 1.129- T"
  expect typed("CUT HALF {amounts}") == [1.121, 1.12, 1.125, 1.13, 1.135, 1.14, 1.129, -1.13]
  expect typed("EVEN {amounts}") == [1.121, 1.12, 1.125, 1.12, 1.135, 1.14, 1.129, -1.13]
  expect typed("UP {amounts}") == [1.121, 1.13, 1.125, 1.13, 1.135, 1.14, 1.129, -1.13]
  expect typed("CUT {amounts}") == [1.121, 1.12, 1.125, 1.12, 1.135, 1.13, 1.129, -1.12]
}

test "= prints a result that the next line can go on from" {
  expect typed("2x3= x4= /8+ T") == [6, 24, 3, 3]
}

test "a percentage is of the sum so far, or of the amount before x" {
  expect typed("150+ 50+ 10%- 8.25%+ T") == [150, 50, 20, 14.85, 194.85]
  expect typed("80x15%= 100+ T x5%=") == [12, 100, 100, 5]
  expect typed("100- 10%+ T") == [100, -10, -110]
  expect typed("100+ T 5%+") fails Jam { line: 3, fault: :no_entries, .. }
}

test "a result that can't be held is refused" {
  expect typed("1/0=") fails Jam { fault: :division_by_zero, .. }
  expect typed("1000000x1000000=") fails Jam { fault: :result_overflow, .. }
  expect typed("999999999999x999999999999=") fails Jam { fault: :result_overflow, .. }
  expect typed("999999999999/.000001=") fails Jam { fault: :result_overflow, .. }
  expect typed("999999999999x100%=") == [999_999_999_999]
}

test "memory is kept apart from the sum, and lasts past a total" {
  expect typed("5+ 2M+ T M+ .5m- MR + T MC MR") == [5, 2, 5, 5, 0.5, 6.5, 6.5, 6.5, 0]
  expect typed("999999999999M+ 1M+") fails Jam { line: 2, fault: :memory_overflow, .. }
}

test "memory isn't rounded, so it can hold a rate" {
  expect typed(".0825M+ MR x200=") == [0.0825, 0.0825, 16.5]
}
