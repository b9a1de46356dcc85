// Proves which entries a comparison never blames: an amount, or a receipt with a note, that both
// piles have equally often, and so any entry of a pile that was only shuffled.
import ./amount { Amount }
import ./comparison { Section }
import ./kinds { Kind }
import ./piles { Entry }

// A pile's amounts in another order are no discrepancy, unless they were rounded to another total.
pub proof fn order_is_no_discrepancy(section: Section) {
  spec first = section.first
  spec second = section.second

  require is_permutation(
    first.entries.map(entry => entry.amount),
    second.entries.map(entry => entry.amount),
  )

  claim every row in section.rows {
    if row.is_discrepancy() { row is :rounding(_, _) and first.total != second.total }
  }

  // Both piles have each amount equally often, so none is blamed.
  spec first_amounts = first.entries.map(entry => entry.amount)
  spec second_amounts = second.entries.map(entry => entry.amount)
  prove every value: Amount {
    every row in section.rows {
      if row.first()?.amount == value or row.second()?.amount == value { not row.is_discrepancy() }
    }
  } by {
    permutation_count_of(first_amounts, second_amounts, value)
    kind_is_not_blamed(section, :amount(value))
  }

  // Their entries have the same sum, so their rounding differs only if their totals do.
  permutation_sum(first_amounts, second_amounts, value => value.units)
}

// A kind of entry that both piles have equally often is in no discrepancy, whatever else they have.
pub proof fn kind_is_not_blamed(section: Section, kind: Kind) {
  spec rows = section.rows
  claim if section.first.entries.count(entry => kind.has(entry))
      == section.second.entries.count(entry => kind.has(entry)) {
    every row in rows {
      if kind.has(row.first()) or kind.has(row.second()) { not row.is_discrepancy() }
    }
  }

  // A row that pairs two of the kind takes one from each pile, so as many are left over in one pile
  // as in the other. A Section never leaves some in both.
  kinds_are_counted(rows.map(row => row.first()), section.first.entries, kind)
  kinds_are_counted(rows.map(row => row.second()), section.second.entries, kind)
}

// Lists that have each entry equally often have each kind equally often.
pub proof fn kinds_are_counted(sides: [Entry?], entries: [Entry], kind: Kind) {
  require every entry: Entry {
    sides.count(side => side == entry) == entries.count_of(entry)
  }

  claim sides.count(side => kind.has(side)) == entries.count(entry => kind.has(entry))

  if sides.last() is some(side) {
    rest = sides[..sides.size - 1]
    if side is some(entry) {
      if entries.find_where(each => each == entry) is some(at) {
        kinds_are_counted(rest, entries.without(at), kind)
      }
    } else {
      kinds_are_counted(rest, entries, kind)
    }
  }
}
