import ./amount { Money }

fn tidied(text: Str) -> Text { write(read(text)) }

fn mistake(text: Str) -> Text {
  _ = read(text) catch e { return "{e.line}: {e.message}" }
  "no mistake"
}

test "spaces, case and line ends don't matter" {
  expect tidied("\u{feff}12.5+3 - s\r\n\n+ cut d0 1,000+T")
    == "12.50 +\n3.00 -\nS\n+\nCUT\nD0\n1,000.00 +\nT\n"
}

test "a note belongs to the key before it, or has a line of its own" {
  expect tidied("# March\n1+ 2+ #taxi #2 \n#") == "# March\n1.00 +\n2.00 + # taxi #2\n#\n"
}

test "a note ends at a carriage return" {
  expect tidied("1+ #taxi\r2+\r3+\rT\r") == "1.00 + # taxi\n2.00 +\n3.00 +\nT\n"
}

// All that Unicode ends a line with.
const line_ends: List<Text> = [
  "\n",
  "\r\n",
  "\r",
  "\u{b}",
  "\u{c}",
  "\u{85}",
  "\u{2028}",
  "\u{2029}",
]

test "a note hides no key on a later line, however lines end" (pressed: List<Key>) {
  line_end = each(line_ends)
  strokes = pressed.map(key => Stroke { key, note: "taxi" })
  typed = write(strokes).replace("\n", line_end)
  expect read(typed) == strokes
  expect mistake("{typed}Q") == "{strokes.size + 1}: there's no key called \"Q\""
}

test "a mistake is named, with its line" {
  expect mistake("1+\n\n2 S") == `3: "2" needs + or - after it`
  expect mistake("1+ 2") == `1: "2" needs + or - after it`
  expect mistake("1 000+") == `1: "1" needs + or - after it`
  expect mistake("12,50+") == `1: "12,50" isn't an amount`
  expect mistake("1+ total") == `1: there's no key called "TOTAL"`
  expect mistake("D7") == `1: there's no key called "D7"`
  expect mistake("€5+") == `1: there's no key called "€"`
  expect mistake("10+ -3+") == `1: the sign goes after the amount, and not before it as in "-3+"`
  expect mistake("10+-3+") == `1: the sign goes after the amount, and not before it as in "10+-3+"`
}

test "a sign before an amount is refused after S and after =" {
  refusal = "1: the sign goes after the amount, and not before it as in"
  expect mistake("5+ S-3+ T") == "{refusal} \"S-3+\""
  expect mistake("5+ 2x3=-3+ T") == "{refusal} \"2x3=-3+\""
  expect mistake("5+ D2-3+ T") == "{refusal} \"D2-3+\""
  expect mistake("5 +3 +") == "{refusal} \"+3\""
}

test "a sign before an amount is refused, whatever key it follows" (key: Key, value: Keyed) {
  signed = each("+", "-") + amount.show(value, 2).trim_prefix(each("", "0"))
  typed = "{key_text(key).replace(" ", "")}{each("", " ")}{signed}+"
  expect mistake(typed).contains("the sign goes after the amount")
}

test "a key that ends a figure needs no space after it" (figure: Figure, posting: Posting) {
  key = key_text(:post(figure, posting))
  space = if key == "+" or key == "-" { " " } else { "" }
  expect tidied("{key.replace(" ", "")}{space}.5+") == "{key}\n0.50 +\n"
}

// Keys that end in a digit are tried every time, and so are short amounts, which look like part of
// them.
test "an amount is read whole or refused, whatever key it touches" (drawn: Key, value: Keyed) {
  padding = each("", "0")
  for key in [drawn] + List.filled_by(7, places => Key.places(places)) {
    for keyed in [value] + List.filled_by(10, digit => Money.units(digit * 1_000_000)) {
      typed = "{key_text(key).replace(" ", "")}{padding}{amount.show(keyed, 0)}+"
      strokes = read(typed) catch _ { continue }
      expect strokes.last() == Stroke { key: :post(:plain(keyed), :add) }
      expect strokes[..strokes.size - 1] == read(key_text(key))
    }
  }
}

test "an amount that touches D0 isn't taken for the number of decimals" {
  expect mistake("1+ D05+ T") == `1: there's no key called "D05"`
  expect mistake("1+ D00+ T") == `1: there's no key called "D00"`
}

test "a calculation is one keystroke" {
  expect tidied("3X4.25+ 8 %- x 15 % = 1/3=") == "3 x 4.25 +\n8% -\nx 15% =\n1 / 3 =\n"
  expect mistake("2x3x4=") == `1: "2x3" needs +, - or = after it`
  expect mistake("2x+") == "1: x needs an amount after it"
  expect mistake("12+5=") == "1: = ends x, / or %. For a sum, key S or T"
}

test "every key reads back as it was written" (pressed: List<Key>) {
  strokes = pressed.map(key => Stroke { key })
  expect read(write(strokes)) == strokes
}

test "any note reads back as it was typed" (key: Key, note: Text) {
  var one_line = copy note
  for line_end in line_ends { one_line = one_line.replace(line_end, " ") }
  strokes = read("{key_text(key)} #{one_line}")
  expect strokes.size == 1
  expect read(write(strokes)) == strokes
}

test "any text is refused, or is kept as it was read" (text: Text) {
  strokes = read(text) catch _ { return }
  expect read(write(strokes)) == strokes
}
