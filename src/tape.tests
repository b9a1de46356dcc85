import ./amount { Keyed, Money }
import ./keys { Key }

fn plus(value: Keyed) -> Key { :post(:keyed(value), :add) }
fn minus(value: Keyed) -> Key { :post(:keyed(value), :subtract) }

fn figures(pressed: [Key]) -> List<Amount> {
  run(pressed.map(key => Stroke { key })).lines.filter_map(line => line.figure)
}

test "a subtotal keeps the sum, and a total clears it" {
  expect figures([plus(10), minus(2.5), :subtotal, plus(1), :total, :subtotal])
    == [10, 2.5, 7.5, 1, 8.5, 0]
}

test "a subtotal uses the switch in force, and loses nothing for the next one" {
  expect figures([plus(1.005), :subtotal, :direction(:cut), :subtotal, :places(3), :total])
    == [1.005, 1.01, 1, 1.005]
}

test "a posting key by itself repeats the figure above" {
  expect figures([plus(4), :post(:above, :add), :total]) == [4, 4, 8]
  expect figures([:post(:above, :add)]) fails Jam { line: 1, fault: :nothing_above, .. }
}

test "overflow stops the machine at its line" {
  expect figures([plus(999_999_999_999.999999), plus(0.000001)]) fails Jam {
    line: 2,
    fault: :sum_overflow,
    ..,
  }

  expect figures([minus(999_999_999_999), minus(1)]) fails Jam { fault: :sum_overflow, .. }
  expect figures([plus(999_999_999_999.995), :total]) fails Jam { fault: :result_overflow, .. }
}
