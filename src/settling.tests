import ./samples { run_keys }
import ./typing

// The second tape's file once it's settled, with ; for each line's end.
fn settled_keys(first_keys: Str, second_keys: Str, picks: [Pick] = [:every_one]) -> Text {
  first = run_keys(first_keys)
  second = run_keys(second_keys)
  settlement = settle(second, comparison.compare(first, second), Set.of(picks))
  settlement.tape.lines.map(line => typing.stroke_text(line.stroke)).join("; ")
}

test "a replaced line keeps its note, or takes the first tape's if it has none" {
  expect settled_keys("45+ #taxi", "54+ #cab") == "45.00 + # cab"
  expect settled_keys("45+ #taxi", "54+") == "45.00 + # taxi"
  expect settled_keys("1+ 45+ #taxi", "7+ #gone\n1+") == "1.00 +; 45.00 + # taxi"
}

test "a picked line stays if it comes right by itself" {
  expect settled_keys("45+ 4.50+ #tax", "54+ 10%+") == "45.00 +; 10% +"
  expect settled_keys("45+ 10%+", "54+ 10%+", [:second(2)]) == "54.00 +; 4.50 +"
}

test "the first tape's keys are used only where they make an entry for its amount" {
  expect settled_keys("5+ + 10%-", "5+") == "5.00 +; +; 10% -"
  expect settled_keys("D3 10/3-", "") == "3.333 -"
  expect settled_keys("5M- MR +", "") == "5.00 -"
  expect settled_keys("0M+ -", "") == "0.00 +"

  // Here, A's bare + would be a carry of the same figure.
  expect settled_keys("5+ T M+ + 7+ T", "5+ T 7+ T") == "5.00 +; T; 5.00 +; 7.00 +; T"
}

test "a bare + or - that repeated an entry keeps its amount" {
  expect settled_keys("1+ 5-", "1+ 5+ D3 - #back") == "1.00 +; D3; 5.00 - # back"
  expect settled_keys("45+", "54+ + +", [:second(1)]) == "45.00 +; 54.00 +; +"
  expect settled_keys("", "5+ +", [:second(1)]) == "5.00 +"
  expect settled_keys("", "5+ + +", [:second(2)]) == "5.00 +; +"
  expect settled_keys("", "5M- MR + + +", [:second(3)]) == "5.00 M-; MR; +; +"
  expect settled_keys("", "5M- MR x2+ + +", [:second(3)]) == "5.00 M-; MR; 10.00 -; 10.00 -"
}

test "every other line keeps its keys" {
  expect settled_keys("45+", "54+ M+ S + x2+ UP T + MR", [:second(1)])
    == "45.00 +; M+; S; +; x 2 +; UP; T; +; MR"
}

test "an entry that agreed never changes its amount" {
  worked_out = each("D2 100%-", "D2 x1-", "S -", "M+ -")
  expect settled_keys("2+ 2- 5-", "2+ 2- 5+ {worked_out}") fails Obstacle.changes_agreed(Entry {
    line: 5,
    ..,
  })
}

test "a line that can no longer run is named by its old number" {
  expect settled_keys("", "5+ M+") fails Obstacle.jams(:kept(2), _, :nothing_above)
  expect settled_keys("999999999999+", "1+ 2+", [:first(1)]) fails Obstacle.jams(
    :kept(1),
    _,
    :sum_overflow,
  )
  expect settled_keys("1- 999999999999+ 1+", "999999999999+", [:first(3)]) fails Obstacle.jams(
    :from_first(3),
    _,
    :sum_overflow,
  )
}
