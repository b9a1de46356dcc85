// Decides which entries of two piles stand for the same receipt. This is guesswork, so nothing that
// has to add up depends on it.
import ./keys { Calculation }
import ./kinds { is_one_to_one, pairs_every_kind }
import ./lineup { Lineup, counts, is_near, places }
import ./pairing { Matching }
import ./piles { Entry }
import ./slips { miskeyed }

// Returns each first entry's partner in `second`, if it has one.
pub fn partners(first: [Entry], second: [Entry]) -> List<Size?> {
  claim is_one_to_one(result, first.size, second.size)
  claim pairs_every_kind(result, first, second)

  var matching = Matching(first.size, second.size)
  lined_up = lineup.best(first, second)

  // Equal amounts come before any guess, so that a shuffled pile shows no discrepancy.
  if first.any(entry => not entry.note.is_empty()) {
    matching.pair_equal(
      lined_up,
      first.map(entry => entry.noted()),
      second.map(entry => entry.noted()),
    )
  }

  matching.pair_equal(
    lined_up,
    first.map(entry => some(entry.amount)),
    second.map(entry => some(entry.amount)),
  )
  if not matching.partners.has(none) or not matching.takers.has(none) { return matching.partners }

  gaps = lined_up.gaps(first.size, second.size)
  first_side = Side { entries: first, gaps: gaps.first, doubled: doubled(first, second) }
  second_side = Side { entries: second, gaps: gaps.second, doubled: doubled(second, first) }
  pair_near(edit matching, lined_up, first_side, second_side)
  pair_same_keys_below_pairs(edit matching, first_side, second_side)
  guess(edit matching, first_side, second_side)
  matching.partners
}

// One pile, with each entry's gap, and whether it may be a double entry.
data Side { entries: [Entry], gaps: [Int], doubled: List<Bool> }

fn Side.calculation(self, at: Int) -> Calculation? {
  if @entries[at].key is :post(:calculated(calculation), _) { calculation } else { none }
}

fn pair_near(edit matching: Matching, lined_up: Lineup, first: Side, second: Side) {
  claim matching.extends(old matching)

  for (at, other) in same_places(matching, lined_up) {
    if first.doubled[at] or second.doubled[other] { continue }
    if is_near(first.entries[at].amount, second.entries[other].amount) {
      matching.pair_if_free(at, other)
    }
  }
}

// The entries that are in the same place, likeliest first. A place is counted from the entries that
// line up, from those that are paired, or from the ends of the piles, in either direction.
fn same_places(matching: Matching, lined_up: Lineup) -> List<(Size, Size)> {
  var paired = List<(Size, Size)>(), found = List<(Size, Size)>()
  for at, partner in matching.partners {
    if partner is some(other) { paired.push((at, other)) }
  }

  for is_reversed in [lined_up.is_reversed, not lined_up.is_reversed] {
    found += places(lined_up.anchors, is_reversed, matching.partners.size, matching.takers.size)
    found += places(paired, is_reversed, matching.partners.size, matching.takers.size)
    found += places([], is_reversed, matching.partners.size, matching.takers.size)
  }

  found
}

// Keeps a tax with its own pile's. The entries above two taxes may only be paired by a later guess,
// so this tries the guesses on a copy. The first try leaves out the taxes themselves, since a wrong
// pair of them would bring the taxes below it together too.
fn pair_same_keys_below_pairs(edit matching: Matching, first: Side, second: Side) {
  claim matching.extends(old matching)

  for is_first_try in [true, false] {
    in_both = free_calculations(matching.partners, first)
      .intersection(free_calculations(matching.takers, second))
    if in_both.is_empty() { return }
    var trial = copy matching
    guess(edit trial, first, second, left_out: if is_first_try { in_both } else { Set() })
    for at in 1..matching.partners.size {
      above = matching.partners[at - 1] else trial.partners[at - 1] else continue
      other = above + 1
      if other == matching.takers.size or first.calculation(at) is none { continue }
      if first.calculation(at) == second.calculation(other) { matching.pair_if_free(at, other) }
    }
  }
}

fn free_calculations(partners: [Size?], side: Side) -> Set<Calculation> {
  var found = Set<Calculation>()
  for at, partner in partners {
    if partner is none and side.calculation(at) is some(calculation) { found.add(calculation) }
  }

  found
}

// Pairs by the same keys, by slips and by gaps. Entries with a calculation in `left_out` stay free.
fn guess(edit matching: Matching, first: Side, second: Side, left_out: Set<Calculation> = Set()) {
  claim matching.extends(old matching)

  first_open = open_entries(matching.partners, first, left_out)
  second_open = open_entries(matching.takers, second, left_out)
  if first_open.is_empty() or second_open.is_empty() { return }
  matching.pair_by(
    first_open,
    second_open,
    at => if first.calculation(at) is some(calculation) { [calculation] } else { [] },
    at => second.calculation(at),
  )
  matching.pair_by(
    first_open,
    second_open,
    at => miskeyed(first.entries[at].amount).map(other => (first.gaps[at], other)),
    at => (second.gaps[at], second.entries[at].amount),
  )

  // The guesses that are left are less likely than a double entry.
  first_single = first_open.filter(at => not first.doubled[at])
  second_single = second_open.filter(at => not second.doubled[at])
  matching.pair_by(
    first_single,
    second_single,
    at => miskeyed(first.entries[at].amount),
    at => second.entries[at].amount,
  )

  // Gaps of the same size probably hold the same receipts.
  first_sizes = counts(first.gaps)
  second_sizes = counts(second.gaps)
  matching.pair_by(
    first_single,
    second_single,
    at => {
      gap = first.gaps[at]
      if first_sizes.get(gap) == second_sizes.get(gap) { [gap] } else { [] }
    },
    at => second.gaps[at],
  )
}

fn open_entries(partners: [Size?], side: Side, left_out: Set<Calculation>) -> List<Size> {
  var found = List<Size>()
  for at, partner in partners {
    is_left_out = side.calculation(at) is some(calculation) and left_out.has(calculation)
    if partner is none and not is_left_out { found.push(at) }
  }

  found
}

// Whether each amount equals its neighbor and is in the other pile too.
fn doubled(entries: [Entry], others: [Entry]) -> List<Bool> {
  known = Set.of(others.map(entry => entry.amount))
  List.filled_by(entries.size, at => {
    value = entries[at].amount
    (entries.get(at - 1)?.amount == value or entries.get(at + 1)?.amount == value)
      and known.has(value)
  })
}
