test "reads amounts as people key them" {
  expect read("12.50") == 12.5
  expect read(".5") == 0.5
  expect read("7.") == 7
  expect read("007") == 7
  expect read("1,234,567.89") == 1_234_567.89
  expect read("999999999999.999999") == 999_999_999_999.999999
  expect read("1.50000000") == 1.5
}

test "refuses what could be misread" {
  expect read(
    each("", ".", ",", "1.2.3", "12,50", "1,2345", ",123", "0,123", "1.234,5", "1e3", "-1")
  ) fails :malformed
}

test "refuses a digit that it can't hold" {
  expect read(each("1000000000000", "99999999999999999999999999")) fails :too_large
  expect read("0.0000001") fails :too_fine
}

test "prints the places that were asked for, and every digit" {
  expect show(1200, 0) == "1,200"
  expect show(-1200.5, 2) == "-1,200.50"
  expect show(0.125, 2) == "0.125"
  expect show(0, 6) == "0.000000"
}

test "what's printed reads back the same" (value: Keyed, places: Places) {
  expect read(show(value, places)) == value
}

test "a difference is printed as any other figure is, with its sign" (value: Amount) {
  expect show_signed(value.units) == (if value > 0 { "+" } else { "" }) + show(value, 2)
}

test "a sum that's too large for Money keeps every digit" {
  expect show_signed(-i128(20_000_000_000_000) * 1_000_000 - 1) == "-20,000,000,000,000.000001"
}
