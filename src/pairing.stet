// Keeps the pairs that have been made between two piles, by the entries' indexes. An entry is free
// until it's paired, and a pair is never undone.
import ./lineup { Lineup }

// `partners` has each first entry's partner in the second pile, and `takers` the other way round.
pub type Matching { pub readonly partners: List<Size?>, pub readonly takers: List<Size?> }
  claim every at, partner in @partners {
    if partner is some(other) { other < @takers.size and @takers[other] == at }
  }
  claim every other, taker in @takers {
    if taker is some(at) { at < @partners.size and @partners[at] == other }
  }

pub fn Matching.new(first_size: Size, second_size: Size) -> Matching {
  Matching { partners: List.filled(first_size, none), takers: List.filled(second_size, none) }
}

pub fn Matching.has_used_up_a_pile(self) -> Bool {
  not @partners.has(none) or not @takers.has(none)
}

// No pair has been undone.
pub spec fn Matching.extends(self, earlier: Matching) -> Bool {
  @partners.size == earlier.partners.size
    and @takers.size == earlier.takers.size
    and every at, partner in earlier.partners { partner is none or @partners[at] == partner }
}

// Each pair that has been made since has one label.
pub spec fn Matching.adds_equals<Label: Key + Copy>(
  self,
  earlier: Matching,
  first: [Label?],
  second: [Label?],
) -> Bool {
  @extends(earlier) and every at, partner in @partners {
    if partner is some(other) and earlier.partners[at] is none {
      first.get(at) is some(some(_)) and first.get(at) == second.get(other)
    }
  }
}

// Pairs free entries that have the same label: those that line up, and then each first entry with
// the earliest second entry. Unlike the guesses of pair_by, this is proved to miss none.
pub fn Matching.pair_equal<Label: Key + Copy>(
  edit self,
  lined_up: Lineup,
  first: [Label?],
  second: [Label?],
) {
  proved require @partners.size == first.size and @takers.size == second.size
  claim @adds_equals(old self, first, second)
  claim every at, partner in @partners {
    every other, taker in @takers {
      if partner is none and taker is none and first[at] is not none { first[at] != second[other] }
    }
  }

  for (at, other) in lined_up.anchors {
    invariant @adds_equals(old self, first, second)

    if first[at] is not none and first[at] == second[other] { @pair_if_free(at, other) }
  }

  var free = Map<Label, List<Size>>()
  for other in reverse 0..second.size {
    invariant every label, others in free {
      every each in others { each < second.size and second[each] == label }
    }

    invariant every each in other..second.size {
      if @takers[each] is none and second[each] is some(label) {
        free.get(label) is some(others) and others.has(each)
      }
    }

    if @takers[other] is none and second[other] is some(label) {
      free.get_or_insert(label, []).push(other)
    }
  }

  for at, wanted in first {
    invariant @adds_equals(old self, first, second)
    invariant every label, others in free {
      every each in others { each < second.size and second[each] == label }
    }

    invariant every each in 0..second.size {
      if @takers[each] is none and second[each] is some(label) {
        free.get(label) is some(others) and others.has(each)
      }
    }

    invariant every done in 0..at {
      every each in 0..second.size {
        if @partners[done] is none and @takers[each] is none and first[done] is not none {
          first[done] != second[each]
        }
      }
    }

    if @partners[at] is not none { continue }
    edit others = free.get(wanted else continue) else continue
    @pair(at, others.pop() else continue)
  }
}

// The entries of each pile that may be paired, in their order.
pub data Candidates { first: List<Size>, second: List<Size> }

pub fn Matching.free(self) -> Candidates {
  Candidates { first: free_indexes(@partners), second: free_indexes(@takers) }
}

fn free_indexes(partners: [Size?]) -> List<Size> {
  var found = List<Size>()
  for at, partner in partners {
    if partner is none { found.push(at) }
  }

  found
}

pub fn Candidates.except(
  self,
  in_first: fn(Size) -> Bool,
  in_second: fn(Size) -> Bool,
) -> Candidates {
  Candidates {
    first: @first.filter(at => not in_first(at)),
    second: @second.filter(at => not in_second(at)),
  }
}

// Of these entries, pairs each free first one with the earliest free second one that has a label
// that it wants.
pub fn Matching.pair_by<Label: Key + Copy>(
  edit self,
  among: Candidates,
  wanted: fn(Size) -> List<Label>,
  label_of: fn(Size) -> Label?,
) {
  claim @extends(old self)

  var free = Map<Label, List<Size>>()
  for other in reverse among.second {
    if @takers[other] is none and label_of(other) is some(label) {
      free.get_or_insert(label, []).push(other)
    }
  }

  if free.is_empty() { return }
  for at in among.first {
    invariant @extends(old self)

    if @partners[at] is not none { continue }
    for label in wanted(at) {
      edit others = free.get(label) else continue
      @pair(at, others.pop() else continue)
      break
    }
  }
}

pub fn Matching.pair_if_free(edit self, at: Size, other: Size) {
  if @partners[at] is none and @takers[other] is none { @pair(at, other) }
}

fn Matching.pair(edit self, at: Size, other: Size) {
  require @partners[at] is none and @takers[other] is none

  @partners[at] = other
  @takers[other] = at
}
