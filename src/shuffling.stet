// Proves that the order of a pile's entries doesn't matter to a comparison.
import ./amount { Amount }
import ./comparison { Section }
import ./piles { Entry, NotedReceipt }

// A pile's amounts in another order are no discrepancy, unless they were rounded to another total.
pub proof fn order_is_no_discrepancy(section: Section) {
  spec first = section.first
  spec second = section.second

  require is_permutation(
    first.entries.map(entry => entry.amount),
    second.entries.map(entry => entry.amount),
  )

  claim every row in section.rows {
    if row.is_discrepancy() { row is :rounding(_, _) and first.total != second.total }
  }

  // Both piles have each amount equally often, so none is blamed.
  spec first_amounts = first.entries.map(entry => entry.amount)
  spec second_amounts = second.entries.map(entry => entry.amount)
  prove every value: Amount {
    first.entries.count(entry => entry.amount == value)
      == second.entries.count(entry => entry.amount == value)
  } by {
    permutation_count_of(first_amounts, second_amounts, value)
  }

  prove every row in section.rows {
    if row is not :rounding(_, _) { not row.is_discrepancy() }
  } by {
    if (row.first() else row.second()) is some(entry) {
      amount_is_not_blamed(section, entry.amount)
    }
  }

  // Their entries have the same sum, so their rounding differs only if their totals do.
  permutation_sum(first_amounts, second_amounts, value => value.units)
}

// An amount that both piles have equally often is in no discrepancy, whatever else they have.
pub proof fn amount_is_not_blamed(section: Section, value: Amount) {
  spec rows = section.rows
  claim if section.first.entries.count(entry => entry.amount == value)
      == section.second.entries.count(entry => entry.amount == value) {
    every row in rows {
      if row.first()?.amount == value or row.second()?.amount == value { not row.is_discrepancy() }
    }
  }

  // A row that agrees takes the amount once from each pile, so what's left is blamed equally often
  // on both sides. A Section never blames it on both.
  amounts_are_counted(rows.map(row => row.first()), section.first.entries, value)
  amounts_are_counted(rows.map(row => row.second()), section.second.entries, value)
}

// Lists that have each entry equally often have each amount equally often.
pub proof fn amounts_are_counted(sides: [Entry?], entries: [Entry], value: Amount) {
  require every entry: Entry {
    sides.count(side => side == entry) == entries.count_of(entry)
  }

  claim sides.count(side => side?.amount == value) == entries.count(entry => entry.amount == value)

  if sides.last() is some(side) {
    rest = sides[..sides.size - 1]
    if side is some(entry) {
      if entries.find_where(each => each == entry) is some(at) {
        amounts_are_counted(rest, entries.without(at), value)
      }
    } else {
      amounts_are_counted(rest, entries, value)
    }
  }
}

// A receipt that both piles have equally often, with one amount and one written note, is in no
// discrepancy, however many others have its amount.
pub proof fn noted_receipt_is_not_blamed(section: Section, receipt: NotedReceipt) {
  spec rows = section.rows
  claim if section.first.entries.count(entry => entry.noted() == receipt)
      == section.second.entries.count(entry => entry.noted() == receipt) {
    every row in rows {
      if row.first()?.noted() == receipt or row.second()?.noted() == receipt {
        not row.is_discrepancy()
      }
    }
  }

  receipts_are_counted(rows.map(row => row.first()), section.first.entries, receipt)
  receipts_are_counted(rows.map(row => row.second()), section.second.entries, receipt)
}

proof fn receipts_are_counted(sides: [Entry?], entries: [Entry], receipt: NotedReceipt) {
  require every entry: Entry {
    sides.count(side => side == entry) == entries.count_of(entry)
  }

  claim sides.count(side => side?.noted() == receipt)
    == entries.count(entry => entry.noted() == receipt)

  if sides.last() is some(side) {
    rest = sides[..sides.size - 1]
    if side is some(entry) {
      if entries.find_where(each => each == entry) is some(at) {
        receipts_are_counted(rest, entries.without(at), receipt)
      }
    } else {
      receipts_are_counted(rest, entries, receipt)
    }
  }
}
