// Accounts for the difference between two tapes, which is the second total less the first.
import ./alignment
import ./amount { Amount, Money }
import ./kinds { Kind, is_left_in_first, is_left_in_second, is_one_to_one, pairs_every_kind }
import ./piles { Entry, Pile, can_total, is_merged, is_total_of, piles_on }
import ./tape { Tape }

pub type Row =
  | pair(Entry, Entry)
  | only_first(Entry)
  | only_second(Entry)
  | rounding(Amount, Amount)

pub fn Row.difference(self) -> Money {
  claim if self is not :rounding(_, _) { result.units == units_of(@second()) - units_of(@first()) }

  match self {
    :pair(first, second) => second.amount - first.amount
    :only_first(entry) => -entry.amount
    :only_second(entry) => entry.amount
    :rounding(first, second) => second - first
  }
}

pub fn Row.is_discrepancy(self) -> Bool {
  claim result
    == if self is :rounding(first, second) {
      first != second
    } else {
      @first()?.amount != @second()?.amount
    }

  if self is :pair(_, _) | :rounding(_, _) { @difference() != 0 } else { true }
}

pub spec fn Row.first(self) -> Entry? {
  if self is :pair(entry, _) | :only_first(entry) { entry } else { none }
}

pub spec fn Row.second(self) -> Entry? {
  if self is :pair(_, entry) | :only_second(entry) { entry } else { none }
}

// Two piles, side by side.
pub type Section {
  pub readonly first: Pile,
  pub readonly second: Pile,
  pub readonly rows: List<Row>,
}
  claim explained(@rows) == @second.total.units - @first.total.units

  // No row is made up, and each entry is in just one.
  claim every entry: Entry {
    @rows.count(row => row.first() == entry) == @first.entries.count_of(entry)
  }
  claim every entry: Entry {
    @rows.count(row => row.second() == entry) == @second.entries.count_of(entry)
  }
  claim @rows.filter(row => row is :rounding(_, _))
    == [:rounding(@first.rounding, @second.rounding)]

  // Wherever two entries of a kind are in their piles, one of them has a partner of that kind.
  claim leaves_no_kind_twice(@rows)

spec fn leaves_no_kind_twice(rows: [Row]) -> Bool {
  every kind: Kind {
    every row in rows {
      every other in rows {
        not (row.leaves_in_first(kind) and other.leaves_in_second(kind))
      }
    }
  }
}

// Whether the row's first entry is of this kind, and has no partner that is.
spec fn Row.leaves_in_first(self, kind: Kind) -> Bool {
  kind.has(@first()) and not kind.has(@second())
}

spec fn Row.leaves_in_second(self, kind: Kind) -> Bool {
  kind.has(@second()) and not kind.has(@first())
}

pub data Comparison { first_total: Amount, second_total: Amount, sections: List<Section> }

pub fn Comparison.discrepancy_count(self) -> Int {
  claim if result == 0 { @sections.sum(section => explained(section.rows)) == 0 }

  // Tapes agree just when no row is a discrepancy, even if the discrepancies cancel out.
  claim (result == 0) == every section in @sections {
    every row in section.rows { not row.is_discrepancy() }
  }

  prove every section in @sections {
    if section.rows.count(row => row.is_discrepancy()) == 0 { explained(section.rows) == 0 }
  }

  @sections.sum(section => section.rows.count(row => row.is_discrepancy()))
}

// What the discrepancies among these rows add up to, in millionths.
spec fn explained(rows: [Row]) -> Int {
  rows.sum(row => if row.is_discrepancy() { row.difference().units } else { 0 })
}

// Goes pile by pile if the tapes have the same number of them, so that a receipt in the wrong pile
// is noticed, unless `as_one_pile` is set.
pub fn compare(first: Tape, second: Tape, as_one_pile: Bool = false) -> Comparison {
  spec on_first = piles_on(first.lines)
  spec on_second = piles_on(second.lines)
  claim succeeds == (can_total(on_first) and can_total(on_second))

  // What's compared is what's on the tapes.
  claim if succeeds {
    if as_one_pile or on_first.size != on_second.size {
      result.sections is [whole]
        and is_merged(whole.first.seen(), on_first)
        and is_merged(whole.second.seen(), on_second)
    } else {
      result.sections.map(section => section.first.seen()) == on_first
        and result.sections.map(section => section.second.seen()) == on_second
    }
  }

  claim if succeeds {
    is_total_of(result.first_total.units, first) and is_total_of(result.second_total.units, second)
  }

  claim if succeeds {
    result.sections.sum(section => explained(section.rows))
      == result.second_total.units - result.first_total.units
  }

  // Tapes with different totals are never said to agree.
  claim if succeeds and result.discrepancy_count() == 0 {
    result.first_total == result.second_total
  }

  first_piles = piles.split(first)
  second_piles = piles.split(second)
  first_whole = piles.merge(first_piles)
  second_whole = piles.merge(second_piles)
  first_total = first_whole.total
  second_total = second_whole.total
  if as_one_pile or first_piles.size != second_piles.size {
    return Comparison {
      first_total,
      second_total,
      sections: [side_by_side(first_whole, second_whole)],
    }
  }

  var sections = List<Section>()
  for at in 0..first_piles.size {
    invariant sections.sum(section => explained(section.rows))
      == second_piles[..at].sum(pile => pile.total.units)
        - first_piles[..at].sum(pile => pile.total.units)
    invariant sections.map(section => section.first) == first_piles[..at]
    invariant sections.map(section => section.second) == second_piles[..at]

    sections.push(side_by_side(first_piles[at], second_piles[at]))
  }

  Comparison { first_total, second_total, sections }
}

fn side_by_side(take first: Pile, take second: Pile) -> Section {
  claim result.first == first and result.second == second

  partners = alignment.partners(first.entries, second.entries)
  var rows = make_rows(first.entries, second.entries, partners)
  put_in_order(edit rows)
  rows.push(:rounding(first.rounding, second.rounding))
  Section { first, second, rows }
}

// Whatever partners were proposed, each entry goes into one row.
fn make_rows(first: [Entry], second: [Entry], partners: [Size?]) -> List<Row> {
  claim explained(result)
    == second.sum(entry => entry.amount.units) - first.sum(entry => entry.amount.units)
  claim every entry: Entry {
    result.count(row => row.first() == entry) == first.count_of(entry)
  }

  claim every entry: Entry {
    result.count(row => row.second() == entry) == second.count_of(entry)
  }

  claim every row in result { row is not :rounding(_, _) }
  spec is_valid = is_one_to_one(partners, first.size, second.size)
  claim if is_valid and pairs_every_kind(partners, first, second) { leaves_no_kind_twice(result) }

  var rows = List<Row>(), unpaired: List<Entry?> = second.map(entry => some(entry))
  for at, entry in first {
    invariant explained(rows) + unpaired.sum(left => units_of(left))
      == second.sum(each => each.amount.units) - first[..at].sum(each => each.amount.units)
    invariant every each: Entry {
      rows.count(row => row.first() == each) == first[..at].count_of(each)
    }

    invariant every other, left in unpaired {
      left == if partners[..min(at, partners.size)].has(other) { none } else { some(second[other]) }
    }

    invariant if is_valid {
      every row in rows { follows_partners(row, partners, first, second) }
    }

    partner = if partners[at] is some(other) { unpaired[other].take() } else { none }
    rows.push(if partner is some(other) { :pair(entry, other) } else { :only_first(entry) })
  }

  for at, left in unpaired {
    invariant every each: Entry {
      rows.count(row => row.second() == each) + unpaired[at..].count_of(some(each))
        == second.count_of(each)
    }

    invariant if is_valid {
      every row in rows { follows_partners(row, partners, first, second) }
    }

    if left is some(entry) { rows.push(:only_second(entry)) }
  }

  rows
}

// What the row leaves over, the partners left over too.
spec fn follows_partners(row: Row, partners: [Size?], first: [Entry], second: [Entry]) -> Bool {
  every kind: Kind {
    (not row.leaves_in_first(kind) or is_left_in_first(kind, partners, first, second))
      and (not row.leaves_in_second(kind) or is_left_in_second(kind, partners, first, second))
  }
}

spec fn units_of(entry: Entry?) -> Int {
  if entry is some(known) { known.amount.units } else { 0 }
}

// Follows the first tape. An entry that's only on the second goes after the one above it there.
fn put_in_order(edit rows: List<Row>) {
  claim explained(rows) == explained(old rows)
  claim is_permutation(rows, old rows)

  pairs = rows
    .filter_map(row => if row is :pair(first, second) { (second.line, first.line) } else { none })
    .sorted()
  rows.sort_by_int(row => match row {
    :pair(entry, _) | :only_first(entry) => entry.line
    :only_second(entry) =>
      pairs.get(pairs.partition_point(pair => pair.0 < entry.line) - 1)?.1 else 0
    :rounding(_, _) => Int.max_value()
  })
}
