// Lays two piles side by side, in the same or the opposite order.
import diff
import ./amount { Amount }
import ./piles { Entry }
import ./slips { miskeyed }

// `anchors` has the indexes of each two entries that line up, in the first pile's order.
pub data Lineup { anchors: List<(Size, Size)>, is_reversed: Bool }

// A pile that's turned over as it's added is in reverse order the second time, so this tries both.
pub fn best(first: [Entry], second: [Entry]) -> Lineup {
  meant = meant_amounts(first.map(entry => entry.amount), second.map(entry => entry.amount))
  first_meant = first.map(entry => meant.get(entry.amount) else entry.amount)
  second_meant = second.map(entry => meant.get(entry.amount) else entry.amount)
  forward = by_diff(first_meant, second_meant, is_reversed: false)
  backward = by_diff(first_meant, second_meant, is_reversed: true)
  if backward.closeness(first, second) > forward.closeness(first, second) {
    backward
  } else {
    forward
  }
}

fn by_diff(first: [Amount], second: [Amount], is_reversed: Bool) -> Lineup {
  changes = if is_reversed {
    diff.items(first, second.reversed())
  } else {
    diff.items(first, second)
  }

  var anchors = List<(Size, Size)>()
  for change in changes {
    :same(at, other) = change else continue
    anchors.push((at, if is_reversed { second.size - 1 - other } else { other }))
  }

  Lineup { anchors, is_reversed }
}

// Maps an amount that the second pile has too often to one that the first has too often, where one
// slip could explain both. Lining up the piles as if those were equal keeps a slip in its place.
// Otherwise `45+ 45+` and `54+ 45+` could be lined up by the first 45, with the second left over.
fn meant_amounts(first: [Amount], second: [Amount]) -> Map<Amount, Amount> {
  first_counts = counts(first)
  second_counts = counts(second)
  var meant = Map<Amount, Amount>()
  for value, count in first_counts {
    if count <= (second_counts.get(value) else 0) { continue }
    for other in miskeyed(value) {
      if (second_counts.get(other) else 0) <= (first_counts.get(other) else 0) { continue }

      // Without a twin in the other pile, neither can be lined up in the wrong place.
      if second_counts.has(value) or first_counts.has(other) { meant[other] = value }
    }
  }

  meant
}

// How many entries line up, and how many of those are equal. If whole piles line up both ways, only
// their notes can tell the order.
fn Lineup.closeness(self, first: [Entry], second: [Entry]) -> (Int, Int, Int) {
  equal = @anchors.filter(((at, other)) => first[at].amount == second[other].amount)
  is_whole = @anchors.size == first.size and @anchors.size == second.size
  same_notes = equal.count(((at, other)) => {
    is_whole and not first[at].note.is_empty() and first[at].note == second[other].note
  })

  (@anchors.size, equal.size, same_notes)
}

// The anchors cut both piles into gaps, and each belongs to the gap that it ends. This has the
// number of each entry's gap.
pub data Gaps { first: List<Int>, second: List<Int> }

pub fn Lineup.gaps(self, first_size: Size, second_size: Size) -> Gaps {
  var first = List<Int>(), second = List<Int>()
  for gap, (at, other) in @anchors {
    first.grow_to(at + 1, gap)
    second.grow_to(if @is_reversed { second_size - other } else { other + 1 }, gap)
  }

  first.grow_to(first_size, @anchors.size)
  second.grow_to(second_size, @anchors.size)
  if @is_reversed { second.reverse() }
  Gaps { first, second }
}

pub fn counts<T: Key + Copy>(items: [T]) -> Map<T, Int> {
  var found = Map<T, Int>()
  for item in items { found.increment(item) }
  found
}
