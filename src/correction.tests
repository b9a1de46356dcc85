import ./typing

fn corrected(typed: Str, line: Int, change: Change) -> Text {
  typing.write(Correction { line, change }.apply(typing.read(typed)))
}

test "a line is replaced, inserted or removed" {
  keyed = typing.read("7+ S")
  expect corrected("1+ 2+", 1, :replace(keyed)) == "7.00 +\nS\n2.00 +\n"
  expect corrected("1+ 2+", 3, :insert(keyed)) == "1.00 +\n2.00 +\n7.00 +\nS\n"
  expect corrected("1+ 2+", 2, :remove) == "1.00 +\n"
  expect corrected(
    "1+ 2+",
    each(Int.min_value(), 0, 3, Int.max_value()),
    :remove,
  ) fails NoSuchLine {}
}

test "a replaced line keeps its note, unless it's given another" {
  expect corrected("1+ #taxi", 1, :replace(typing.read("2+"))) == "2.00 + # taxi\n"
  expect corrected("1+ #taxi", 1, :replace(typing.read("2+ #bus"))) == "2.00 + # bus\n"
}

test "notes with no keys keep the line's own key" {
  expect corrected("1+ #taxi", 1, :replace(typing.read("#bus\n#May"))) == "1.00 + # bus\n# May\n"
  expect corrected("1+ #taxi", 1, :replace(typing.read("#"))) == "1.00 + # taxi\n"
  expect corrected("#taxi", 1, :replace(typing.read("#bus"))) == "# bus\n"
  expect corrected("1+", 1, :replace(typing.read("#bus\n2+"))) == "# bus\n2.00 +\n"
  expect corrected("1+", 1, :insert(typing.read("#bus"))) == "# bus\n1.00 +\n"
}

test "each line that's kept can be traced to where it was" (strokes: List<Stroke>, change: Change) {
  for line in 1..=strokes.size {
    correction = Correction { line, change }
    var kept = List<Int>()
    for at, stroke in correction.apply(strokes) {
      earlier = correction.earlier_index(at) else continue
      expect strokes[earlier] == stroke
      kept.push(earlier)
    }

    expect kept.size == strokes.size - correction.removed()
  }
}
