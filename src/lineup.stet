// Lays two piles side by side, in the same or the opposite order.
import diff
import ./amount { Amount }
import ./piles { Entry }
import ./slips { miskeyed }

// `anchors` has the indexes of each two entries that line up, in the first pile's order.
pub data Lineup { anchors: List<(Size, Size)>, is_reversed: Bool }

// A pile that's turned over as it's added is in reverse order the second time, so this tries both.
pub fn best(first: [Entry], second: [Entry]) -> Lineup {
  tally = Tally {
    first: counts(first.map(entry => entry.amount)),
    second: counts(second.map(entry => entry.amount)),
  }

  meant = tally.meant_amounts()
  first_meant = first.map(entry => meant.get(entry.amount) else entry.amount)
  second_meant = second.map(entry => meant.get(entry.amount) else entry.amount)
  var tried = [false, true].map(is_reversed => by_diff(first_meant, second_meant, is_reversed))

  // A diff knows nothing of near amounts, so it may line one up with a twin from another place.
  if first.size == second.size {
    for is_reversed in [false, true] {
      plain = by_position(first, second, is_reversed)
      if plain.near_count(first, second, tally) > 0 { tried.push(plain) }
    }
  }

  tried.max_by(each => each.closeness(first, second, tally)) else panic("both diffs were tried")
}

fn by_position(first: [Entry], second: [Entry], is_reversed: Bool) -> Lineup {
  facing = places([], is_reversed, first.size, second.size)
  Lineup {
    anchors: facing.filter(((at, other)) => first[at].amount == second[other].amount),
    is_reversed,
  }
}

fn by_diff(first: [Amount], second: [Amount], is_reversed: Bool) -> Lineup {
  changes = if is_reversed {
    diff.items(first, second.reversed())
  } else {
    diff.items(first, second)
  }

  var anchors = List<(Size, Size)>()
  for change in changes {
    :same(at, other) = change else continue
    anchors.push((at, if is_reversed { second.size - 1 - other } else { other }))
  }

  Lineup { anchors, is_reversed }
}

// How often each pile has each amount.
data Tally { first: Map<Amount, Int>, second: Map<Amount, Int> }

// How much more often the first pile has this amount than the second.
fn Tally.surplus(self, value: Amount) -> Int {
  (@first.get(value) else 0) - (@second.get(value) else 0)
}

// Maps an amount that the second pile has too often to one that the first has too often, where one
// slip could explain both. Lining up the piles as if those were equal keeps a slip in its place.
// Otherwise `45+ 45+` and `54+ 45+` could be lined up by the first 45, with the second left over.
fn Tally.meant_amounts(self) -> Map<Amount, Amount> {
  var meant = Map<Amount, Amount>()
  for value, _ in @first {
    if @surplus(value) <= 0 { continue }
    for other in miskeyed(value) {
      if not @second.has(other) or @surplus(other) >= 0 { continue }

      // Without a twin in the other pile, neither can be lined up in the wrong place.
      if @second.has(value) or @first.has(other) { meant[other] = value }
    }
  }

  meant
}

// How well two piles line up. Each number only breaks a tie in those above it.
data Closeness { lined_up_or_near: Int, equal_amounts: Int, same_notes: Int = 0 }

Closeness is Ordered

fn Lineup.closeness(self, first: [Entry], second: [Entry], tally: Tally) -> Closeness {
  lined_up_or_near = @anchors.size + @near_count(first, second, tally)
  equal_amounts = @anchors.count(((at, other)) => first[at].amount == second[other].amount)
  if lined_up_or_near < max(first.size, second.size) {
    return Closeness { lined_up_or_near, equal_amounts }
  }

  // If whole piles line up both ways, only their notes can tell the order.
  same_notes = @anchors.count(
    ((at, other)) => first[at].noted() is some(receipt) and second[other].noted() == receipt
  )
  Closeness { lined_up_or_near, equal_amounts, same_notes }
}

// Leaves out the amounts that will all find an equal partner.
fn Lineup.near_count(self, first: [Entry], second: [Entry], tally: Tally) -> Int {
  places(@anchors, @is_reversed, first.size, second.size).count(((at, other)) => {
    is_near(first[at].amount, second[other].amount)
      and tally.surplus(first[at].amount) > 0
      and tally.surplus(second[other].amount) < 0
  })
}

// Two amounts that are this near, and in the same place, are one receipt.
pub fn is_near(first: Amount, second: Amount) -> Bool { (second - first).abs() < 0.10 }

// The entries between the anchors that are in the same place. They're equally far along two
// stretches of the same length, which run from one anchor or end of the piles to the next.
pub fn places(
  anchors: [(Size, Size)],
  is_reversed: Bool,
  first_size: Int,
  second_size: Int,
) -> List<(Size, Size)> {
  (step, start, end) = if is_reversed { (-1, second_size, -1) } else { (1, -1, second_size) }
  var found = List<(Size, Size)>(), top = -1, other_top = start
  for next in 0..=anchors.size {
    bottom: Int = if next < anchors.size { anchors[next].0 } else { first_size }
    other_bottom: Int = if next < anchors.size { anchors[next].1 } else { end }
    if other_bottom - other_top == step * (bottom - top) {
      for at in top + 1..bottom { found.push((at, other_top + step * (at - top))) }
    }

    top = bottom
    other_top = other_bottom
  }

  found
}

// The anchors cut both piles into gaps, and each belongs to the gap that it ends. This has the
// number of each entry's gap.
pub data Gaps { first: List<Int>, second: List<Int> }

pub fn Lineup.gaps(self, first_size: Size, second_size: Size) -> Gaps {
  var first = List<Int>(), second = List<Int>()
  for gap, (at, other) in @anchors {
    first.grow_to(at + 1, gap)
    second.grow_to(if @is_reversed { second_size - other } else { other + 1 }, gap)
  }

  first.grow_to(first_size, @anchors.size)
  second.grow_to(second_size, @anchors.size)
  if @is_reversed { second.reverse() }
  Gaps { first, second }
}

pub fn counts<T: Key + Copy>(items: [T]) -> Map<T, Int> {
  var found = Map<T, Int>()
  for item in items { found.increment(item) }
  found
}
