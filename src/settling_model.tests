// Checks settling against a slow model of its rules, which runs the tape again for every question.
import random
import ./amount { Amount }
import ./comparison { Comparison, Row }
import ./keys { Stroke }
import ./picking
import ./piles { Entry }
import ./printer
import ./settling
import ./tape
import ./typing

// These few amounts are often equal or one slip apart, and most of the rest use what's above them.
const vocabulary: List<Text> = [
  "45+", "45+", "54+", "4.5+", "4.5+", "45-", "9+", "9+", "0+", ".005+", "1.5x3+", "10/3-", "10%+",
  "+", "+", "+", "-", "x2+", "x1=", "M+", "9M-", "MR", "MC", "S", "T", "T", "T +", "D3", "CUT", "#",
]

fn drawn_line(edit rng: random.Rng) -> Text {
  typed = vocabulary[rng.below(vocabulary.size)]
  if rng.below(3) == 0 { "{typed} # n{rng.below(100)}" } else { typed }
}

// A tape, and the same one keyed again with a few mistakes.
fn drawn_tapes(edit rng: random.Rng) -> (List<Stroke>, List<Stroke>) {
  var first = List<Text>(), second = List<Text>()
  for _ in 0..rng.below(14) {
    line = drawn_line(edit rng)
    mistake = rng.below(9)
    if mistake != 0 { first.push(line) }
    if mistake != 1 {
      second.push(if mistake == 2 { drawn_line(edit rng) } else { line })
    }
  }

  if rng.below(5) == 0 { rng.shuffle(edit second) }
  (typing.read(first.join("\n")), typing.read(second.join("\n")))
}

fn entries(strokes: [Stroke]) -> List<Entry> {
  piles.split(tape.run(strokes)).flat_map(pile => pile.entries)
}

fn amount_at(strokes: [Stroke], line: Int) -> Amount? {
  found = entries(strokes[..line]) catch _ { return none }
  found.first_where(entry => entry.line == line)?.amount
}

fn plain(value: Amount, note: Str) -> Stroke {
  typed = if value < 0 { "{-value}-" } else { "{value}+" }
  Stroke { key: typing.read(typed)[0].key, note }
}

fn pick_names(row: Row) -> List<Text> {
  match row {
    :pair(a, b) if a.amount != b.amount => ["A{a.line}", "B{b.line}"]
    :only_first(a) => ["A{a.line}"]
    :only_second(b) => ["B{b.line}"]
    else => []
  }
}

// The line of B that an entry goes below.
fn place_of(entry: Entry, found: Comparison, b: [Stroke]) -> Int {
  section = found.sections.filter(each => each.first.entries.has(entry))[0]
  pairs_above = section.rows.filter_map(row => {
    if row is :pair(own, partner) and own.line < entry.line {
      (own.line, partner.line)
    } else {
      none
    }
  })

  start = pairs_above.max()?.1 else ((section.second.entries.first()?.line else 1) - 1)
  var place = start
  lines = tape.run(b).lines
  for at in start..b.size {
    if lines[at].figure is none { continue }

    // A key uses the figure above if it can't be the first on a tape for want of one.
    _ = tape.run([b[at]]) catch jam {
      if jam.fault is not :nothing_above { break }
      place = at + 1
      continue
    }

    break
  }

  place
}

// `marks` has what's printed in parentheses on each line, and `start` the first line to be printed.
data Modeled {
  strokes: List<Stroke> = [],
  marks: List<Text> = [],
  headings: List<Text> = [],
  start: Int? = none,
  changed_line: Int? = none,
}

fn Modeled.makes(self, stroke: Stroke, value: Amount) -> Bool {
  amount_at(@strokes + [stroke], @strokes.size + 1) == value
}

fn Modeled.key_in(edit self, stroke: Stroke, mark: Str) {
  @strokes.push(stroke)
  @marks.push(mark)
}

fn Modeled.take_out(edit self, b: [Stroke], line: Int) {
  @start = @start else @strokes.size
  @headings.push("Line {line} was: {typing.stroke_text(b[line - 1])}")
}

fn Modeled.bring(edit self, entry: Entry, note: Str) {
  @start = @start else @strokes.size
  same = Stroke { key: entry.key, note }
  @key_in(
    if @makes(same, entry.amount) { same } else { plain(entry.amount, note) },
    "from A{entry.line}",
  )
}

fn Modeled.keep(edit self, b: [Stroke], line: Int) {
  @key_in(b[line - 1], "")
  rerun = tape.run(@strokes) catch _ { return }
  now = rerun.lines[@strokes.size - 1]
  if tape.run(b).lines[line - 1].figure is some(was) and now.figure != was {
    @marks[@strokes.size - 1] = "was {amount.show(was, now.before.switch.places)}"
  }
}

fn is_bare_below_entry(b: [Stroke], line: Int) -> Bool {
  above = tape.run(b[..line - 1]).lines.find_last_where(each => each.figure is not none)
  typing.key_text(b[line - 1].key) is "+" | "-"
    and above is some(at)
    and amount_at(b, at + 1) is not none
}

fn modeled(a: [Stroke], b: [Stroke], found: Comparison, words: [Text]) -> Modeled {
  rows = found.sections.flat_map(section => section.rows)
  picked = rows.filter(row => pick_names(row).any(name => words.has(name) or words.has("all")))
  var model = Modeled {}
  for line in 0..=b.size {
    own = rows.first_where(
      row => row is :pair(_, entry) | :only_second(entry) and entry.line == line
    )
    if own is some(row) and picked.has(row) {
      if row is :pair(wanted, _) and model.makes(b[line - 1], wanted.amount) {
        model.keep(b, line)
      } else {
        model.take_out(b, line)
        note = b[line - 1].note
        if row is :pair(wanted, _) {
          model.bring(wanted, if note.is_empty() { a[wanted.line - 1].note } else { note })
        }
      }
    } else if amount_at(b, line) is some(value) {
      if is_bare_below_entry(b, line) and not model.makes(b[line - 1], value) {
        model.take_out(b, line)
        model.key_in(plain(value, b[line - 1].note), "")
      } else {
        agreed = own is some(row) and pick_names(row).is_empty()
        if agreed and not model.makes(b[line - 1], value) {
          model.changed_line = model.changed_line else line
        }

        model.keep(b, line)
      }
    } else if line > 0 {
      model.keep(b, line)
    }

    for entry in entries(a) {
      if picked.has(:only_first(entry)) and place_of(entry, found, b) == line {
        model.bring(entry, a[entry.line - 1].note)
      }
    }
  }

  model
}

fn check_settling(a: [Stroke], b: [Stroke], found: Comparison, words: [Text]) {
  model = modeled(a, b, found, words)
  picks = picking.read(words, found)
  second = tape.run(b)
  settlement = settling.settle(second, found, picks) catch obstacle {
    match obstacle {
      :changes_agreed(entry) => expect model.changed_line == entry.line
      :jams(_, _, _) => expect tape.run(model.strokes) fails _
    }

    return
  }

  expect model.changed_line is none and settlement.tape == tape.run(model.strokes)
  if words.has("all") {
    expect entries(model.strokes).map(entry => entry.amount).sorted()
      == entries(a).map(entry => entry.amount).sorted()
  }

  expect settlement.first_change(second) == model.start
  text = printer.print_settled(settlement, second)
  expect text.is_empty() == (model.start is none)
  start = model.start else return
  printed = text.lines()
  expect printed[..model.headings.size].join("\n") == model.headings.join("\n")
  for at in start..model.marks.size {
    row = printed[model.headings.size + at - start]
    expect row.words().first() == "{at + 1}"
    expect (row.cut('(').1?.cut(')').0 else "") == model.marks[at]
  }
}

test "settling keys, prints and refuses what the model does" (seed: u64) {
  var rng = random.new(seed)
  for _ in 0..20 {
    (a, b) = drawn_tapes(edit rng)

    // Tapes that don't run are refused before they're settled.
    found = comparison.compare(tape.run(a), tape.run(b)) catch tape.Jam(_) { continue }
    var names = found.sections.flat_map(section => section.rows).flat_map(row => pick_names(row))
    rng.shuffle(edit names)
    check_settling(a, b, found, ["all"])
    check_settling(a, b, found, names.first_items(1 + rng.below(3)))
  }
}
