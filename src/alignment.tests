import ./tape
import ./typing

// The line of the second tape that goes with each line of the first, or 0.
fn aligned(first: Str, second: Str) -> List<Int> {
  partners(entries(first), entries(second)).map(partner => partner.map(at => at + 1) else 0)
}

fn entries(typed: Str) -> List<Entry> {
  piles.merge(piles.split(tape.run(typing.read(typed)))).entries
}

test "equal amounts are paired, in any order" {
  expect aligned("1+ 2+ 3+", "1+ 3+") == [1, 0, 2]
  expect aligned("1+ 2+ 3+ 4+", "3+ 1+ 4+ 2+") == [2, 4, 1, 3]
  expect aligned("45+ 54+ 7+", "54+ 45+ 7+") == [2, 1, 3]
  expect aligned("", "1+") == []
  expect aligned("1+", "") == [0]
}

test "equal amounts with just the same note pair first, and the rest by their order" {
  expect aligned("5+ #a\n1+ 5+ #b", "5+ #b\n1+ 5+ #a\n2+") == [3, 2, 1]
  expect aligned("1+ 5+ #a\n2+ 5+ #a\n3+", "1+ 2+ 5+ #a\n3+") == [1, 0, 2, 3, 4]
  expect aligned("1+ 5+ 2+", "1+ 5+ #a\n2+ 5+") == [1, 2, 3]
  expect aligned("1+ 5+ #a\n2+", "1+ 5+ #b\n2+ 5+ #A") == [1, 2, 3]
  expect aligned("5+ #a", "6+ #a\n5+ #b") == [2]
}

test "a slip is looked for in the same place first, and then anywhere" {
  expect aligned("45+ 1+ 2+ 450+", "1+ 2+ 4.5+") == [0, 1, 2, 3]
  expect aligned("45+ 1+ 2+", "1+ 2+ 54+") == [3, 1, 2]
}

test "other amounts are paired only if they fill the same place" {
  expect aligned("1+ 28.17+ 3+", "1+ 28.47+ 3+") == [1, 2, 3]
  expect aligned("1+ 2+ 3+ 28.17+ 4+", "4+ 28.47+ 3+ 2+ 1+") == [5, 4, 3, 2, 1]
  expect aligned("28.17+ 1+ 3+", "1+ 3+ 28.47+") == [0, 1, 2]
}

test "a double entry isn't taken for a slip elsewhere" {
  expect aligned("5+ 5+ 1+ 2+", "5+ 1+ 2+ 50+").count(line => line == 0) == 1
}

test "the same calculation is paired, whatever it came to" {
  expect aligned("100+ 7+ 8%+", "100+ 8%+") == [1, 0, 2]
}
