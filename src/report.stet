// Prints a comparison, and names the likely cause of each discrepancy.
import printf
import unicode
import ./amount { Amount, Keyed, show_signed }
import ./comparison { Comparison, Row, Section }
import ./piles { Entry }
import ./slips

// A report lists the discrepancies and any rounding.
pub data Listing {
  shows_all: Bool = false,  // It lists every entry, even if it agrees or its discrepancy is small.
  minimum: Keyed? = none,   // A discrepancy under this is small.
}

pub fn print(comparison: Comparison, first_name: Str, second_name: Str, listing: Listing) -> Text {
  names =
    "A: {printf.replace_control_chars(first_name)}\nB: {printf.replace_control_chars(second_name)}"
  "{names}\n\n{lay_out(table_of(comparison, listing))}\n\n{ending(comparison, listing)}"
}

// A whole row has a line and a figure for each tape, then B - A, and perhaps a remark.
type Cells = List<Text>

fn table_of(comparison: Comparison, listing: Listing) -> List<Cells> {
  var table: List<Cells> = [["Line", "A", "Line", "B", "B - A"]]
  for at, section in comparison.sections {
    listed = listed_rows(section, listing)
    if listed.is_empty() { continue }
    paired = paired_lines(section)
    for row in listed {
      remark = "{cause(row, section, paired)} {notes(row)}".trim()
      table.push(figures(row) + [remark])
    }

    if comparison.sections.size > 1 {
      table.push(totals("Pile {at + 1}", section.first.total, section.second.total))
    }
  }

  if left_out_row(comparison.sections, listing) is some(row) { table.push(row) }
  table.push(totals("Total", comparison.first_total, comparison.second_total))
  table
}

fn lay_out(take table: List<Cells>) -> Text {
  figure_columns = [1, 3, 4]
  for column in figure_columns { amount.align_points(edit table, column) }
  padded = unicode.format_table(table, [:right, :right, :right, :right, :right])
  padded.lines().map(line => line.trim_end()).join("\n")
}

fn ending(comparison: Comparison, listing: Listing) -> Text {
  verdict_line = "{verdict(comparison)}\n"
  minimum = listing.minimum else return verdict_line
  count = comparison.sections.sum(section => section.rows.count(row => is_small(row, minimum)))
  if count == 0 { return verdict_line }
  "{verdict_line}{count.with_noun("is", "are")} under {amount.show(minimum, 2)}.\n"
}

pub fn verdict(comparison: Comparison) -> Text {
  count = comparison.discrepancy_count()
  if count == 0 { return "The tapes agree." }
  difference = show_signed((comparison.second_total - comparison.first_total).units)
  "{count.with_noun("discrepancy", "discrepancies")}, for a difference of {difference}."
}

fn listed_rows(section: Section, listing: Listing) -> List<Row> {
  claim result.sum(row => row.difference().units) + left_out_units(section.rows, listing)
    == section.second.total.units - section.first.total.units
  claim result.filter(row => row.is_discrepancy())
    == section.rows.filter(row => row.is_discrepancy() and not listing.leaves_out(row))

  // A discrepancy of the minimum or more is never left out, and none is if there's no minimum.
  claim every row in section.rows {
    if row.is_discrepancy() and not result.has(row) {
      listing.minimum is some(minimum) and row.difference().units.abs() < minimum.units
    }
  }

  // A total that isn't just the sum of its entries always says so.
  spec first = section.first
  spec second = section.second
  claim if first.entries.sum(entry => entry.amount.units) != first.total.units
      or second.entries.sum(entry => entry.amount.units) != second.total.units {
    result.has(:rounding(first.rounding, second.rounding))
  }

  section.rows.filter(row => listing.lists(row))
}

fn Listing.lists(self, row: Row) -> Bool {
  if row is :rounding(first, second) { return first != 0 or second != 0 }
  if row.is_discrepancy() { not @leaves_out(row) } else { @shows_all }
}

// Whether this is a discrepancy that gets no row of its own.
fn Listing.leaves_out(self, row: Row) -> Bool {
  claim if @shows_all or @minimum is none { not result }
  claim if not @shows_all and @minimum is some(minimum) { result == is_small(row, minimum) }

  not @shows_all and @minimum is some(minimum) and is_small(row, minimum)
}

fn is_small(row: Row, minimum: Keyed) -> Bool {
  claim result
    == (row is not :rounding(_, _)
      and row.first()?.amount != row.second()?.amount
      and -minimum.units < row.difference().units < minimum.units)

  row is not :rounding(_, _) and row.is_discrepancy() and row.difference().abs() < minimum
}

// Keeps the B - A column adding up to the difference in the totals, whatever is left out.
fn left_out_row(sections: [Section], listing: Listing) -> Cells? {
  minimum = try listing.minimum
  units = left_out_sum(sections, listing)
  if units == 0 { return none }
  ["", "", "", "", show_signed(units), "sum of the discrepancies under {amount.show(minimum, 2)}"]
}

// What the discrepancies that are left out of these rows add up to, in millionths.
spec fn left_out_units(rows: [Row], listing: Listing) -> Int {
  rows.sum(row => if listing.leaves_out(row) { row.difference().units } else { 0 })
}

// In millionths, since it may be too large for Money when large discrepancies offset it.
fn left_out_sum(sections: [Section], listing: Listing) -> i128 {
  claim result == sections.sum(section => left_out_units(section.rows, listing))

  var units: i128 = 0
  for section in sections {
    for row in section.rows {
      if listing.leaves_out(row) { units += row.difference().units }
    }
  }

  units
}

fn figures(row: Row) -> Cells {
  sides: Cells = match row {
    :pair(first, second) => cells(first) + cells(second)
    :only_first(entry) => cells(entry) + ["", ""]
    :only_second(entry) => ["", ""] + cells(entry)
    :rounding(first, second) => ["", show_signed(first.units), "", show_signed(second.units)]
  }

  sides + [if row.is_discrepancy() { show_signed(row.difference().units) } else { "" }]
}

fn cells(entry: Entry) -> Cells { ["{entry.line}", amount.show(entry.amount, 2)] }

fn totals(label: Str, first: Amount, second: Amount) -> Cells {
  [label, amount.show(first, 2), "", amount.show(second, 2), show_signed((second - first).units)]
}

fn cause(row: Row, section: Section, paired: PairedLines) -> Text {
  match row {
    :pair(first, second) => mismatch(first, second)
    :only_first(entry) => absence(entry, section.first.entries, paired.first, on: "A", not_on: "B")
    :only_second(entry) =>
      absence(entry, section.second.entries, paired.second, on: "B", not_on: "A")
    :rounding(_, _) => "rounding of the total"
  }
}

fn mismatch(first: Entry, second: Entry) -> Text {
  if first.amount == second.amount { return "" }
  if first.key == second.key {
    return "same keys, worked out from different figures or switches"
  }

  match slips.between(first.amount, second.amount) else return "different amounts" {
    :swapped_digits => "swapped digits"
    :slipped_point(places) => "decimal point slipped {places.with_noun("place", "places")}"
    :wrong_sign => "wrong sign"
  }
}

// An extra copy of an amount that both tapes have is a double entry if it's next to another.
// Further off, it may as well be a second receipt for the same amount.
fn absence(entry: Entry, pile: [Entry], paired: Map<Amount, Int>, on: Str, not_on: Str) -> Text {
  twin = paired.get(entry.amount) else return "omitted from {not_on}"
  at = pile.partition_point(other => other.line < entry.line)
  for beside in [at - 1, at + 1] {
    if pile.get(beside) is some(neighbor) and neighbor.amount == entry.amount {
      return "double entry on {on}, with line {neighbor.line}"
    }
  }

  "omitted from {not_on}, or a double entry on {on}, with line {twin}"
}

// For each amount that has a partner, a line that it's on.
data PairedLines { first: Map<Amount, Int> = Map(), second: Map<Amount, Int> = Map() }

fn paired_lines(section: Section) -> PairedLines {
  var paired = PairedLines {}
  for row in section.rows {
    :pair(first, second) = row else continue
    paired.first[first.amount] = first.line
    paired.second[second.amount] = second.line
  }

  paired
}

fn notes(row: Row) -> Text {
  var found = List<Text>()
  if row is :pair(entry, _) | :only_first(entry) { found.push(entry.note) }
  if row is :pair(_, entry) | :only_second(entry) { found.push_unique(entry.note) }
  found.filter(note => not note.is_empty()).map(note => "# {note}").join(" ")
}
