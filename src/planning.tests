import ./samples { run_keys }

// The settled tape's lines, by their numbers on B, or on A for those that are put in.
fn layout(first_keys: Str, second_keys: Str, picks: [Pick] = [:every_one]) -> Text {
  second = run_keys(second_keys)
  found = comparison.compare(run_keys(first_keys), second)
  plan(found, Set.of(picks), second)
    .map(step => match step {
      :rerun(line) => "{line}"
      :agreed(entry) | :unpicked(entry) | :follow(_, entry) => "{entry.line}"
      :put_in(entry, _) => "A{entry.line}"
    })
    .join(" ")
}

test "only picked entries are removed or put in" {
  expect layout("1+ 7+ 2+ T", "1+ 2+ 9+ T") == "1 A2 2 4"
  expect layout("1+ 7+ 2+ T", "1+ 2+ 9+ T", [:first(2)]) == "1 A2 2 3 4"
  expect layout("1+ 7+ 2+ T", "1+ 2+ 9+ T", [:second(3)]) == "1 2 4"
}

test "an entry goes below the partner of the nearest paired entry above it" {
  expect layout("1+ 2+ 7+ 3+ T", "3+ 2+ 1+ T") == "1 2 A3 3 4"
  expect layout("1+ 45+ 7+ T", "1+ 54+ T", [:first(3)]) == "1 2 A3 3"
}

test "with none above, it goes above its pile's first entry, or else at the top" {
  expect layout("1+ T 7+ 2+ T", "1+ T D3 2+ T") == "1 2 3 A3 4 5"
  expect layout("7+ T", "D3 T") == "A1 1 2"
  expect layout("7+ T 8+", "") == "A1 A3"
}

test "an entry never comes between a figure and a line that uses it" {
  expect layout("1+ 7+", "1+ M+ D3 x2= /3M- UP S") == "1 2 3 4 5 A2 6 7"
  expect layout("1+ 7+", "1+ {each("2M+", "2x3=", "5%=", "MR", "T +")}").starts_with("1 A2 2")
  expect layout("7+ 5+", "5M+ MR +") == "1 2 3 A1"
}

test "entries that come to one place keep their order" {
  expect layout("1+ 9+ 7+ 8+", "1+") == "1 A2 A3 A4"
  expect layout("4+ 9+ 2+ 7+", "2+ x2+") == "1 2 A2 A4"
}
