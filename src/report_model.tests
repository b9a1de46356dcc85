// Reads the reports of generated tapes as a person would, and checks that they add up.
import ./amount { Keyed, Money, show_signed }
import ./comparison
import ./keys { Key }
import ./report { Listing, print }
import ./samples { figure_in, runnable }
import ./tape { Tape }

type KeyedOn = both | first | second

data PrintedRow { label: Text, first: Text, second_line: Text, second: Text, difference: Text }

// Reads the table as a person would, by what's under the last letter of each heading.
fn printed_rows(printed: Str) -> List<PrintedRow> {
  lines = printed.lines()
  heading = lines[3] + " "
  ends = List
    .filled_by(heading.size - 1, at => at)
    .filter(at => heading[at] != ' ' and heading[at + 1] == ' ')
  [label, first, second_line, second, _, _, difference] =
    ends else panic("the headings are Line, A, Line, B and B - A")
  lines[4..lines.size - 2].map(line => PrintedRow {
    label: line[..label + 1].trim(),
    first: word_at(line, first),
    second_line: word_at(line, second_line),
    second: word_at(line, second),
    difference: word_at(line, difference),
  })
}

fn word_at(line: Str, at: Size) -> Text {
  if at >= line.size or line[at] == ' ' { return "" }
  start = line[..at].find_last(' ').map(space => space + 1) else 0
  line[start..].cut(' ').0
}

fn figure_or_zero(cell: Str) -> Money {
  if cell.is_empty() { 0 } else { figure_in(cell) }
}

// The number and the signed figure of each + or - line that isn't a carry.
fn entries_on(printed: Tape) -> List<(Int, Money)> {
  var entries = List<(Int, Money)>()
  for at, line in printed.lines {
    figure = line.figure else continue
    above = printed.lines[..at].last_where(each => each.figure is not none)
    if line.stroke.key is :post(:plain(none), :add) and above?.stroke.key == :total { continue }
    if line.stroke.key is :post(_, :add) { entries.push((at + 1, figure)) }
    if line.stroke.key is :post(_, :subtract) { entries.push((at + 1, -figure)) }
  }

  entries
}

// Both tapes total each pile but the last, so that they're often compared pile by pile.
fn tape_of(piles: [List<(Key, KeyedOn)>], side: KeyedOn) -> Tape {
  var pressed = List<Key>()
  for at, pile in piles {
    if at > 0 { pressed.push(:total) }
    for (key, on) in pile {
      if on == side or on is :both { pressed.push(key) }
    }
  }

  tape.run(runnable(pressed))
}

test "the printed B - A column adds up to the printed difference" (
  piles: List<List<(Key, KeyedOn)>>,
) {
  first = tape_of(piles, :first)
  second = tape_of(piles, :second)
  as_one_pile = each(false, true)

  // It's proved that only an overflow is refused.
  found = comparison.compare(first, second, as_one_pile) catch _ { return }
  shows_all = each(false, true)
  printed = print(found, "a", "b", Listing { shows_all })
  rows = printed_rows(printed)
  var in_pile: Money = 0, in_all: Money = 0, count = 0
  var first_entries = List<(Int, Money)>(), second_entries = List<(Int, Money)>()
  for row in rows {
    difference = figure_or_zero(row.difference)
    expect difference == figure_or_zero(row.second) - figure_or_zero(row.first)
    if row.label == "Total" {
      expect difference == in_all
    } else if row.label.starts_with("Pile") {
      expect difference == replace(edit in_pile, 0)
    } else {
      in_pile += difference
      in_all += difference
      if not row.difference.is_empty() { count += 1 }
      if row.label.to_int() is some(line) { first_entries.push((line, figure_in(row.first))) }
      if row.second_line.to_int() is some(line) {
        second_entries.push((line, figure_in(row.second)))
      }
    }
  }

  total = rows[rows.size - 1]
  expect total.label == "Total"
  expect (figure_in(total.first), figure_in(total.second))
    == (found.first_total, found.second_total)
  expect printed.lines().last() == match count {
    0 => "The tapes agree."
    1 => "1 discrepancy, for a difference of {total.difference}."
    else => "{count} discrepancies, for a difference of {total.difference}."
  }

  expect first_entries.all(entry => entries_on(first).has(entry))
  expect second_entries.all(entry => entries_on(second).has(entry))
  if shows_all {
    // Each tape's own column adds up to its total too.
    listed = rows.filter(row => row.label != "Total" and not row.label.starts_with("Pile"))
    expect listed.sum(row => figure_or_zero(row.first)) == found.first_total
    expect listed.sum(row => figure_or_zero(row.second)) == found.second_total
    expect first_entries == entries_on(first)
    expect second_entries.sorted_by(((line, _)) => line) == entries_on(second)
  }
}

// Reads a printed figure in millionths, however large it is.
fn units_in(cell: Str) -> i128 {
  digits = cell.replace(",", "").trim_prefix("+")
  (whole, fraction) = digits.cut('.')
  i128.parse(whole + (fraction else "").pad_end(6, '0'))
}

// The table's rows, each with its words, which include its cause and its notes.
fn worded_rows(printed: Str) -> List<(PrintedRow, Text)> {
  rows = printed_rows(printed)
  lines = printed.lines()
  List.filled_by(rows.size, at => (rows[at], lines[4 + at].words().list().join(" ")))
}

// The model crosses rows out of the report that's printed with no minimum.
test "a minimum takes just the small rows out of a report, which still adds up" (
  piles: List<List<(Key, KeyedOn)>>,
  drawn: Keyed,
  spot: u8,
) {
  first = tape_of(piles, :first)
  second = tape_of(piles, :second)
  found = comparison.compare(first, second, each(false, true)) catch _ { return }
  shows_all = each(false, true)
  full = print(found, "a", "b", Listing { shows_all })
  rows = worded_rows(full)

  // Try the size of one of the rows, and just over it, too.
  size = units_in(rows[spot % rows.size].0.difference).abs()
  minimum = Keyed.of(Money.units(Int(size) + each(0, 1))) else drawn
  for least in [minimum, drawn] {
    var expected = List<Text>(), in_pile = 0, count = 0, left_out: i128 = 0
    for (row, words) in rows[..rows.size - 1] {
      is_under = not row.difference.is_empty() and units_in(row.difference).abs() < least.units
      if row.label.starts_with("Pile") {
        if replace(edit in_pile, 0) > 0 { expected.push(words) }
        continue
      }

      if is_under and not words.contains("rounding of the total") {
        count += 1
        if not shows_all {
          left_out += units_in(row.difference)
          continue
        }
      }

      expected.push(words)
      in_pile += 1
    }

    shown = amount.show(least, 2)
    if left_out != 0 {
      expected.push("{show_signed(left_out)} sum of the discrepancies under {shown}")
    }

    expected.push(rows[rows.size - 1].1)
    last_line = match count {
      0 => ""
      1 => "1 is under {shown}.\n"
      else => "{count.with_commas()} are under {shown}.\n"
    }

    printed = print(found, "a", "b", Listing { shows_all, minimum: least })
    expect printed.ends_with("\n\n{full.lines()[full.lines().size - 1]}\n{last_line}")
    kept = worded_rows(printed.trim_suffix(last_line))
    expect kept.map(((_, words)) => words) == expected

    var column: i128 = 0
    for (row, _) in kept[..kept.size - 1] {
      if not row.label.starts_with("Pile") { column += units_in(row.difference) }
    }

    expect column == (found.second_total - found.first_total).units
  }
}
