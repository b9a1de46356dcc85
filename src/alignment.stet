// Decides which entries of two piles stand for the same receipt. This is guesswork, so nothing that
// has to add up depends on it.
import diff
import ./amount { Amount }
import ./piles { Entry }
import ./slips

// Returns each first entry's partner in `second`, if it has one. No two have the same partner.
pub fn partners(first: [Entry], second: [Entry]) -> List<Size?> {
  var matching = Matching {
    partners: List.filled(first.size, none),
    is_taken: List.filled(second.size, false),
  }

  first_amounts = first.map(entry => entry.amount)
  second_amounts = second.map(entry => entry.amount)
  gaps = matching.pair_in_order(first_amounts, second_amounts)

  // Equal amounts come before any guess, so that a shuffled pile shows no discrepancy.
  matching.pair_by(at => [first_amounts[at]], at => second_amounts[at])
  matching.pair_by(
    at => if first[at].key is :post(:calculated(calculation), _) { [calculation] } else { [] },
    at => if second[at].key is :post(:calculated(calculation), _) { calculation } else { none },
  )
  matching.pair_by(
    at => miskeyed(first_amounts[at]).map(other => (gaps.first[at], other)),
    at => (gaps.second[at], second_amounts[at]),
  )

  // The guesses that are left are less likely than a double entry.
  first_doubled = doubled(first_amounts, second_amounts)
  second_doubled = doubled(second_amounts, first_amounts)
  matching.pair_by(
    at => if first_doubled[at] { [] } else { miskeyed(first_amounts[at]) },
    at => if second_doubled[at] { none } else { second_amounts[at] },
  )

  // Gaps of the same size probably hold the same receipts.
  first_sizes = sizes(gaps.first)
  second_sizes = sizes(gaps.second)
  matching.pair_by(
    at => {
      gap = gaps.first[at]
      if first_doubled[at] or first_sizes.get(gap) != second_sizes.get(gap) { [] } else { [gap] }
    },
    at => if second_doubled[at] { none } else { gaps.second[at] },
  )

  matching.partners
}

data Matching { partners: List<Size?>, is_taken: List<Bool> }

// The entries that agree and are in order cut both piles into gaps, and each belongs to the gap
// that it ends. This has the number of each entry's gap.
data Gaps { first: List<Int>, second: List<Int> }

// A pile that's turned over as it's added is in reverse order the second time, so this tries both.
fn Matching.pair_in_order(edit self, first: [Amount], second: [Amount]) -> Gaps {
  forward = diff.items(first, second)
  backward = diff.items(first, second.reversed())
  is_reversed = backward.size < forward.size
  var gaps = Gaps { first: List.filled(first.size, 0), second: List.filled(second.size, 0) }
  var gap = 0
  for change in if is_reversed { backward } else { forward } {
    match change {
      :same(at, other) => {
        @pair(at, if is_reversed { second.size - 1 - other } else { other })
        gaps.first[at] = gap
        gaps.second[other] = gap
        gap += 1
      }
      :removed(at) => gaps.first[at] = gap
      :added(other) => gaps.second[other] = gap
    }
  }

  if is_reversed { gaps.second.reverse() }
  gaps
}

// Pairs each free first entry with the earliest free second entry that has a label that it wants.
fn Matching.pair_by<Label: Key + Copy>(
  edit self,
  wanted: fn(Size) -> List<Label>,
  label_of: fn(Size) -> Label?,
) {
  var free = Map<Label, List<Size>>()
  for other in reverse 0..@is_taken.size {
    if not @is_taken[other] and label_of(other) is some(label) {
      free.get_or_insert(label, []).push(other)
    }
  }

  if free.is_empty() { return }
  for at in 0..@partners.size {
    if @partners[at] is not none { continue }
    for label in wanted(at) {
      edit others = free.get(label) else continue
      @pair(at, others.pop() else continue)
      break
    }
  }
}

fn Matching.pair(edit self, at: Size, other: Size) {
  @partners[at] = other
  @is_taken[other] = true
}

fn miskeyed(value: Amount) -> List<Amount> { slips.miskeyings(value).map(((_, other)) => other) }

// Whether each amount equals its neighbor and is in the other pile too.
fn doubled(amounts: [Amount], others: [Amount]) -> List<Bool> {
  known = Set.of(others)
  List.filled_by(amounts.size, at => {
    (amounts.get(at - 1) == amounts[at] or amounts.get(at + 1) == amounts[at])
      and known.has(amounts[at])
  })
}

fn sizes(gaps: [Int]) -> Map<Int, Int> {
  var counts = Map<Int, Int>()
  for gap in gaps { counts.increment(gap) }
  counts
}
