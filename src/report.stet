// Prints a comparison, and names the likely cause of each discrepancy.
import printf
import unicode
import ./amount { Amount, Keyed, show_signed }
import ./comparison { Comparison, Row, Section }
import ./piles { Entry }
import ./slips

// Lists the discrepancies and any rounding, and with `shows_all` the entries that agree too.
// Without it, the discrepancies under `minimum` have no rows of their own.
pub fn print(
  comparison: Comparison,
  first_name: Str,
  second_name: Str,
  shows_all: Bool,
  minimum: Keyed = 0,
) -> Text {
  shown_from: Keyed = if shows_all { 0 } else { minimum }
  var table: List<List<Text>> = [["Line", "A", "Line", "B", "B - A"]]
  for at, section in comparison.sections {
    paired = paired_lines(section)
    listed = listed_rows(section, shows_all, shown_from)
    for row in listed {
      remark = "{cause(row, section, paired)} {notes(row)}".trim()
      table.push(figures(row) + [remark])
    }

    if comparison.sections.size > 1 and not listed.is_empty() {
      table.push(totals("Pile {at + 1}", section.first.total, section.second.total))
    }
  }

  // The B - A column has to add up to the difference in the totals, whatever is left out.
  left_out = small_sum(comparison.sections, shown_from)
  if left_out != 0 {
    remark = "sum of the discrepancies under {amount.show(minimum, 2)}"
    table.push(["", "", "", "", show_signed(left_out), remark])
  }

  table.push(totals("Total", comparison.first_total, comparison.second_total))
  for column in [1, 3, 4] { amount.align_points(edit table, column) }
  names =
    "A: {printf.replace_control_chars(first_name)}\nB: {printf.replace_control_chars(second_name)}"
  padded = unicode.format_table(table, [:right, :right, :right, :right, :right])
  lines = padded.lines().map(line => line.trim_end()).join("\n")
  "{names}\n\n{lines}\n\n{verdict(comparison)}\n{small_count_line(comparison, minimum)}"
}

fn listed_rows(section: Section, shows_all: Bool, minimum: Keyed) -> List<Row> {
  claim result.sum(row => row.difference().units) + small_units(section.rows, minimum)
    == section.second.total.units - section.first.total.units
  claim result.filter(row => row.is_discrepancy())
    == section.rows.filter(row => row.is_discrepancy() and not is_small(row, minimum))

  // A discrepancy of the minimum or more is never left out, so none is if that's 0.
  claim every row in section.rows {
    if row.is_discrepancy() and row.difference().units.abs() >= minimum.units { result.has(row) }
  }

  // A total that isn't just the sum of its entries always says so.
  spec first = section.first
  spec second = section.second
  claim if first.entries.sum(entry => entry.amount.units) != first.total.units
      or second.entries.sum(entry => entry.amount.units) != second.total.units {
    result.has(:rounding(first.rounding, second.rounding))
  }

  section.rows.filter(row => is_listed(row, shows_all) and not is_small(row, minimum))
}

fn is_listed(row: Row, shows_all: Bool) -> Bool {
  if row is :rounding(first, second) {
    first != 0 or second != 0
  } else {
    shows_all or row.is_discrepancy()
  }
}

fn is_small(row: Row, minimum: Keyed) -> Bool {
  claim result
    == (row is not :rounding(_, _)
      and row.first()?.amount != row.second()?.amount
      and -minimum.units < row.difference().units < minimum.units)

  row is not :rounding(_, _) and row.is_discrepancy() and row.difference().abs() < minimum
}

// What the small discrepancies among these rows add up to, in millionths.
spec fn small_units(rows: [Row], minimum: Keyed) -> Int {
  rows.sum(row => if is_small(row, minimum) { row.difference().units } else { 0 })
}

// In millionths, since it may be too large for Money when large discrepancies offset it.
fn small_sum(sections: [Section], minimum: Keyed) -> i128 {
  claim result == sections.sum(section => small_units(section.rows, minimum))

  var units: i128 = 0
  for section in sections {
    for row in section.rows {
      if is_small(row, minimum) { units += row.difference().units }
    }
  }

  units
}

// Empty if no discrepancy is small.
fn small_count_line(comparison: Comparison, minimum: Keyed) -> Text {
  count = comparison.sections.sum(section => section.rows.count(row => is_small(row, minimum)))
  if count == 0 { return "" }
  "{count.with_noun("is", "are")} under {amount.show(minimum, 2)}.\n"
}

pub fn verdict(comparison: Comparison) -> Text {
  count = comparison.discrepancy_count()
  if count == 0 { return "The tapes agree." }
  difference = show_signed((comparison.second_total - comparison.first_total).units)
  "{count.with_noun("discrepancy", "discrepancies")}, for a difference of {difference}."
}

fn figures(row: Row) -> List<Text> {
  sides: List<Text> = match row {
    :pair(first, second) => cells(first) + cells(second)
    :only_first(entry) => cells(entry) + ["", ""]
    :only_second(entry) => ["", ""] + cells(entry)
    :rounding(first, second) => ["", show_signed(first.units), "", show_signed(second.units)]
  }

  sides + [if row.is_discrepancy() { show_signed(row.difference().units) } else { "" }]
}

fn cells(entry: Entry) -> List<Text> { ["{entry.line}", amount.show(entry.amount, 2)] }

fn totals(label: Str, first: Amount, second: Amount) -> List<Text> {
  [label, amount.show(first, 2), "", amount.show(second, 2), show_signed((second - first).units)]
}

fn cause(row: Row, section: Section, paired: PairedLines) -> Text {
  match row {
    :pair(first, second) => mismatch(first, second)
    :only_first(entry) => absence(entry, section.first.entries, paired.first, on: "A", not_on: "B")
    :only_second(entry) =>
      absence(entry, section.second.entries, paired.second, on: "B", not_on: "A")
    :rounding(_, _) => "rounding of the total"
  }
}

fn mismatch(first: Entry, second: Entry) -> Text {
  if first.amount == second.amount { return "" }
  if first.key == second.key {
    return "same keys, worked out from different figures or switches"
  }

  match slips.between(first.amount, second.amount) else return "different amounts" {
    :swapped_digits => "swapped digits"
    :slipped_point(places) => "decimal point slipped {places.with_noun("place", "places")}"
    :wrong_sign => "wrong sign"
  }
}

// An extra copy of an amount that both tapes have is a double entry if it's next to another.
// Further off, it may as well be a second receipt for the same amount.
fn absence(entry: Entry, pile: [Entry], paired: Map<Amount, Int>, on: Str, not_on: Str) -> Text {
  twin = paired.get(entry.amount) else return "omitted from {not_on}"
  at = pile.partition_point(other => other.line < entry.line)
  for beside in [at - 1, at + 1] {
    if pile.get(beside) is some(neighbor) and neighbor.amount == entry.amount {
      return "double entry on {on}, with line {neighbor.line}"
    }
  }

  "omitted from {not_on}, or a double entry on {on}, with line {twin}"
}

// For each amount that has a partner, a line that it's on.
data PairedLines { first: Map<Amount, Int> = Map(), second: Map<Amount, Int> = Map() }

fn paired_lines(section: Section) -> PairedLines {
  var paired = PairedLines {}
  for row in section.rows {
    :pair(first, second) = row else continue
    paired.first[first.amount] = first.line
    paired.second[second.amount] = second.line
  }

  paired
}

fn notes(row: Row) -> Text {
  var found = List<Text>()
  if row is :pair(entry, _) | :only_first(entry) { found.push(entry.note) }
  if row is :pair(_, entry) | :only_second(entry) { found.push_unique(entry.note) }
  found.filter(note => not note.is_empty()).map(note => "# {note}").join(" ")
}
