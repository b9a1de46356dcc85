import ./amount { Money }
import ./samples { run_keys }

// Lines 1 and 3 agree. A2 with B2, A4, B5 and the rounding are discrepancies.
fn picked_differences(typed: Str) -> List<Money> {
  found =
    comparison.compare(run_keys("1.005+ 45+ 3+ 7+ 6+ T"), run_keys("1.005+ 54+ 3+ 6+ 20+ CUT T"))
  picks = read(typed.words().map(word => "{word}"), found)
  found.sections[0].rows.filter(row => is_picked(row, picks)).map(row => row.difference())
}

test "a pick names a discrepancy by either of its lines, in any case and order" {
  expect picked_differences(each("A2", "b2", "a2 B2 A2")) == [9]
  expect picked_differences(each("A4 B5", "b5 a4")) == [-7, 20]
}

test "all picks every discrepancy but rounding" {
  expect picked_differences(each("all", "ALL", "A4 All all")) == [9, -7, 20]
}

test "a word that names no discrepancy is refused, even beside all" {
  word =
    each("A1", "b4", "A6", "A0", "B99", "A", "2", "C2", "A+2", "A2,B5", "A99999999999999999999")
  expect picked_differences("all {word} A2") fails NoSuchDiscrepancy { words } and words == [word]
}

test "each such word is named once" {
  expect picked_differences("b1 A2 A3 b1") fails NoSuchDiscrepancy { words: ["b1", "A3"] }
}
