// Which of a comparison's discrepancies are to be settled.
import ./comparison { Comparison, Row }

// A line is counted from 1, on the first tape or the second.
pub type Pick = every_one | first(Int) | second(Int)

pub data NoSuchDiscrepancy { words: List<Text> }

// Reads words such as A5, b4 and all. Fails with each one that names no discrepancy.
pub fn read(words: [Text], found: Comparison) -> Set<Pick> {
  var offered = Set.of([Pick.every_one])
  for row in found.sections.flat_map(section => section.rows.filter(row => row.is_discrepancy())) {
    if row is :pair(entry, _) | :only_first(entry) { offered.add(:first(entry.line)) }
    if row is :pair(_, entry) | :only_second(entry) { offered.add(:second(entry.line)) }
  }

  var picks = Set<Pick>(), unknown = Set<Text>()
  for word in words {
    if read_pick(word) is some(pick) and offered.has(pick) {
      picks.add(pick)
    } else {
      unknown.add(word)
    }
  }

  if not unknown.is_empty() { fail NoSuchDiscrepancy { words: unknown.keys() } }
  picks
}

fn read_pick(word: Str) -> Pick? {
  name = word.upper_ascii()
  if name == "ALL" { return :every_one }
  if name.strip_prefix("A") is some(digits) { return :first(try digits.parse_digits(10)) }
  :second(try (try name.strip_prefix("B")).parse_digits(10))
}

pub spec fn is_named(row: Row, picks: Set<Pick>) -> Bool {
  picks.has(:every_one)
    or (row.first() is some(entry) and picks.has(:first(entry.line)))
    or (row.second() is some(partner) and picks.has(:second(partner.line)))
}

pub fn is_picked(row: Row, picks: Set<Pick>) -> Bool {
  claim result == (row.first()?.amount != row.second()?.amount and is_named(row, picks))

  has_line = match row {
    :pair(first, second) => picks.has(:first(first.line)) or picks.has(:second(second.line))
    :only_first(entry) => picks.has(:first(entry.line))
    :only_second(entry) => picks.has(:second(entry.line))
    :rounding(_, _) => return false
  }

  row.is_discrepancy() and (has_line or picks.has(:every_one))
}
