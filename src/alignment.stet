// Decides which entries of two piles stand for the same receipt, in the five steps that README.md
// gives. The first two pair equal amounts, and the rules that blaming.stet proves rest on them. The
// others only choose among what's left, and the discrepancies add up whatever they choose.
import ./keys { Calculation }
import ./kinds { is_one_to_one, pairs_every_kind }
import ./lineup { Lineup, counts, is_near, places }
import ./pairing { Candidates, Matching }
import ./piles { Entry }
import ./slips { miskeyed }

// Returns each first entry's partner in `second`, if it has one.
pub fn partners(first: [Entry], second: [Entry]) -> List<Size?> {
  claim is_one_to_one(result, first.size, second.size)
  claim pairs_every_kind(result, first, second)

  var matching = Matching(first.size, second.size)
  lined_up = lineup.best(first, second)
  pair_same_notes(edit matching, lined_up, first, second)
  pair_equal_amounts(edit matching, lined_up, first, second)

  // The later steps could pair nothing, and on a long pile it takes time to work out their Sides.
  if matching.has_used_up_a_pile() { return matching.partners }

  gaps = lined_up.gaps(first.size, second.size)
  first_side = Side { entries: first, gaps: gaps.first, doubled: doubled(first, second) }
  second_side = Side { entries: second, gaps: gaps.second, doubled: doubled(second, first) }
  pair_near_amounts(edit matching, lined_up, first_side, second_side)
  pair_same_calculations(edit matching, first_side, second_side)
  pair_by_guessing(edit matching, matching.free(), first_side, second_side)
  matching.partners
}

// One pile, with each entry's gap, and whether it may be a double entry.
data Side { entries: [Entry], gaps: [Int], doubled: List<Bool> }

fn Side.calculation(self, at: Int) -> Calculation? {
  if @entries[at].key is :post(:calculated(calculation), _) { calculation } else { none }
}

fn Side.is_among(self, at: Int, calculations: Set<Calculation>) -> Bool {
  @calculation(at) is some(calculation) and calculations.has(calculation)
}

// Whether each amount equals its neighbor and is in the other pile too.
fn doubled(entries: [Entry], others: [Entry]) -> List<Bool> {
  known = Set.of(others.map(entry => entry.amount))
  List.filled_by(entries.size, at => {
    value = entries[at].amount
    (entries.get(at - 1)?.amount == value or entries.get(at + 1)?.amount == value)
      and known.has(value)
  })
}

// Step 1: equal amounts with the same note.
fn pair_same_notes(edit matching: Matching, lined_up: Lineup, first: [Entry], second: [Entry]) {
  proved require matching.partners.size == first.size and matching.takers.size == second.size

  // This only saves time, since a pile with no notes has nothing to pair here.
  if first.all(entry => entry.note.is_empty()) { return }
  matching.pair_equal(
    lined_up,
    first.map(entry => entry.noted()),
    second.map(entry => entry.noted()),
  )
}

// Step 2: other equal amounts. They come before any guess, so that a shuffled pile shows no
// discrepancy.
fn pair_equal_amounts(edit matching: Matching, lined_up: Lineup, first: [Entry], second: [Entry]) {
  proved require matching.partners.size == first.size and matching.takers.size == second.size

  matching.pair_equal(
    lined_up,
    first.map(entry => some(entry.amount)),
    second.map(entry => some(entry.amount)),
  )
}

// Step 3: near amounts in the same place.
fn pair_near_amounts(edit matching: Matching, lined_up: Lineup, first: Side, second: Side) {
  claim matching.extends(old matching)

  for (at, other) in same_places(matching, lined_up) {
    // A spare copy beside its twin is to be reported as a double entry. Pairing it with a near
    // amount would pass it off as a few cents.
    if first.doubled[at] or second.doubled[other] { continue }
    if is_near(first.entries[at].amount, second.entries[other].amount) {
      matching.pair_if_free(at, other)
    }
  }
}

// The entries that are in the same place, likeliest first. A place is counted from the entries that
// line up, from those that are paired, or from the ends of the piles, in either direction.
fn same_places(matching: Matching, lined_up: Lineup) -> List<(Size, Size)> {
  var paired = List<(Size, Size)>(), found = List<(Size, Size)>()
  for at, partner in matching.partners {
    if partner is some(other) { paired.push((at, other)) }
  }

  for is_reversed in [lined_up.is_reversed, not lined_up.is_reversed] {
    found += places(lined_up.anchors, is_reversed, matching.partners.size, matching.takers.size)
    found += places(paired, is_reversed, matching.partners.size, matching.takers.size)
    found += places([], is_reversed, matching.partners.size, matching.takers.size)
  }

  found
}

// Step 4: the same calculation. Those just below a pair go first, which keeps a tax with its own
// pile's. The entries above two taxes may only be paired later, so this looks ahead on a copy.
fn pair_same_calculations(edit matching: Matching, first: Side, second: Side) {
  claim matching.extends(old matching)

  in_both = calculations_in_both(matching, first, second)
  if in_both.is_empty() { return }

  // The first look leaves out the taxes themselves, since a wrong pair of them would bring the
  // taxes below it together too.
  pair_below_pairs(edit matching, forecast_without(in_both, matching, first, second), first, second)
  if calculations_in_both(matching, first, second).is_empty() { return }
  pair_below_pairs(edit matching, forecast(matching, first, second), first, second)
  pair_calculations_in_order(edit matching, first, second)
}

// The calculations that are still free in both piles.
fn calculations_in_both(matching: Matching, first: Side, second: Side) -> Set<Calculation> {
  free_calculations(matching.partners, first)
    .intersection(free_calculations(matching.takers, second))
}

fn free_calculations(partners: [Size?], side: Side) -> Set<Calculation> {
  var found = Set<Calculation>()
  for at, partner in partners {
    if partner is none and side.calculation(at) is some(calculation) { found.add(calculation) }
  }

  found
}

// The pairs that there would be if calculations went by their order, and the rest were guessed.
fn forecast(matching: Matching, first: Side, second: Side) -> Matching {
  var trial = copy matching
  pair_calculations_in_order(edit trial, first, second)
  pair_by_guessing(edit trial, trial.free(), first, second)
  trial
}

// The pairs that there would be if these calculations stayed free, and the rest were guessed.
fn forecast_without(
  calculations: Set<Calculation>,
  matching: Matching,
  first: Side,
  second: Side,
) -> Matching {
  rest = matching.free()
    .except(at => first.is_among(at, calculations), at => second.is_among(at, calculations))
  var trial = copy matching
  pair_by_guessing(edit trial, rest, first, second)
  trial
}

// Pairs the same calculation just below two entries that are paired, or are expected to be.
fn pair_below_pairs(edit matching: Matching, expected: Matching, first: Side, second: Side) {
  claim matching.extends(old matching)

  for at in 1..matching.partners.size {
    above = matching.partners[at - 1] else expected.partners[at - 1] else continue
    other = above + 1
    if other == matching.takers.size or first.calculation(at) is none { continue }
    if first.calculation(at) == second.calculation(other) { matching.pair_if_free(at, other) }
  }
}

fn pair_calculations_in_order(edit matching: Matching, first: Side, second: Side) {
  matching.pair_by(
    matching.free(),
    at => if first.calculation(at) is some(calculation) { [calculation] } else { [] },
    at => second.calculation(at),
  )
}

// Step 5: guesses, the likeliest first.
fn pair_by_guessing(edit matching: Matching, among: Candidates, first: Side, second: Side) {
  claim matching.extends(old matching)

  if among.first.is_empty() or among.second.is_empty() { return }
  pair_slips_in_one_gap(edit matching, among, first, second)

  // The guesses that are left are less likely than a double entry.
  single = among.except(at => first.doubled[at], at => second.doubled[at])
  pair_slips_anywhere(edit matching, single, first, second)
  pair_gaps_of_one_size(edit matching, single, first, second)
}

fn pair_slips_in_one_gap(edit matching: Matching, among: Candidates, first: Side, second: Side) {
  matching.pair_by(
    among,
    at => miskeyed(first.entries[at].amount).map(other => (first.gaps[at], other)),
    at => (second.gaps[at], second.entries[at].amount),
  )
}

fn pair_slips_anywhere(edit matching: Matching, among: Candidates, first: Side, second: Side) {
  matching.pair_by(among, at => miskeyed(first.entries[at].amount), at => second.entries[at].amount)
}

// Gaps of the same size probably hold the same receipts.
fn pair_gaps_of_one_size(edit matching: Matching, among: Candidates, first: Side, second: Side) {
  first_sizes = counts(first.gaps)
  second_sizes = counts(second.gaps)
  matching.pair_by(
    among,
    at => {
      gap = first.gaps[at]
      if first_sizes.get(gap) == second_sizes.get(gap) { [gap] } else { [] }
    },
    at => second.gaps[at],
  )
}
