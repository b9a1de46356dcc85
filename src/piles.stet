// Divides a tape into the piles of entries that its totals add up.
import ./amount { Amount, Money, fits }
import ./keys { Key }
import ./rounding { is_rounded, rounded }
import ./tape { Line, Tape, entries_since_total, switch_after }

// `amount` is negative if it was subtracted.
pub data Entry { line: Int, key: Key, amount: Amount }

// `rounding` is what the switch added to the entries to make the total.
pub type Pile {
  pub readonly entries: List<Entry> = [],
  pub readonly rounding: Amount = 0,
  pub readonly total: Amount = 0,
}
  claim @entries.sum(entry => entry.amount.units) + @rounding.units == @total.units

pub data TotalOverflow {}

// A tape's total is the totals that it prints, and what T would print if it were pressed at the
// end.
pub spec fn is_total_of(units: Int, tape: Tape) -> Bool {
  is_rounded(
    units - printed_totals(tape.lines),
    entries_since_total(tape.lines),
    1,
    switch_after(tape.lines),
  )
}

spec fn printed_totals(lines: [Line]) -> Int {
  lines.sum(line => if line.stroke.key is :total and line.figure is some(total) {
    total.units
  } else {
    0
  })
}

// An entry and a pile as a reader finds them on the tape, in millionths.
pub spec data SeenEntry { line: Int, units: Int }
pub spec data SeenPile { entries: [SeenEntry], total: Int }

pub spec fn Entry.seen(self) -> SeenEntry { SeenEntry { line: @line, units: @amount.units } }

pub spec fn Pile.seen(self) -> SeenPile {
  SeenPile { entries: @entries.map(entry => entry.seen()), total: @total.units }
}

pub spec fn piles_on(lines: [Line]) -> [SeenPile] {
  entries = untotaled_entries(lines)
  total = rounded(entries_since_total(lines), 1, switch_after(lines))
  totaled_piles(lines) + if entries.size == 0 { [] } else { [SeenPile { entries, total }] }
}

spec fn totaled_piles(lines: [Line]) -> [SeenPile] {
  last = lines.last() else return []
  above = lines[..lines.size - 1]
  entries = untotaled_entries(above)
  if last.stroke.key is :total and last.figure is some(total) and entries.size > 0 {
    totaled_piles(above) + [SeenPile { entries, total: total.units }]
  } else {
    totaled_piles(above)
  }
}

spec fn untotaled_entries(lines: [Line]) -> [SeenEntry] {
  last = lines.last() else return []
  earlier = untotaled_entries(lines[..lines.size - 1])
  match (last.stroke.key, last.figure) {
    (:total, _) => []
    (:post(_, :add), some(figure)) =>
      earlier + [SeenEntry { line: lines.size, units: figure.units }]
    (:post(_, :subtract), some(figure)) =>
      earlier + [SeenEntry { line: lines.size, units: -figure.units }]
    else => earlier
  }
}

pub spec fn is_merged(whole: SeenPile, piles: [SeenPile]) -> Bool {
  whole.entries == piles.flat_map(pile => pile.entries)
    and whole.total == piles.sum(pile => pile.total)
}

// Whether every total that a comparison prints fits in the machine.
pub spec fn can_total(piles: [SeenPile]) -> Bool {
  (every pile in piles { fits(pile.total) }) and fits(piles.sum(pile => pile.total))
}

// Leaves out a pile with no entries, since people press T to show that the machine is clear.
pub fn split(tape: Tape) -> List<Pile> {
  claim if succeeds { is_total_of(result.sum(pile => pile.total.units), tape) }

  claim if succeeds { result.map(pile => pile.seen()) == piles_on(tape.lines) }
  claim succeeds == every pile in piles_on(tape.lines) { fits(pile.total) }

  // Rounding is never a place to hide a difference.
  claim if succeeds {
    every pile in result { -1 < pile.rounding < 1 }
  }

  var piles = List<Pile>(), entries = List<Entry>()
  for at, line in tape.lines {
    invariant entries.sum(entry => entry.amount.units) == entries_since_total(tape.lines[..at])
    invariant every pile in piles { -1 < pile.rounding < 1 }
    invariant entries.map(entry => entry.seen()) == untotaled_entries(tape.lines[..at])
    invariant piles.map(pile => pile.seen()) == totaled_piles(tape.lines[..at])

    figure = line.figure else continue
    key = line.stroke.key
    if key is :post(_, posting) and posting.register is :sum {
      entries.push(Entry { line: at + 1, key, amount: figure * posting.sign })
    } else if key is :total and not entries.is_empty() {
      piles.push(Pile {
        entries: replace(edit entries, []),
        rounding: figure - line.before.sum,
        total: figure,
      })
    }
  }

  if not entries.is_empty() {
    total = tape.machine.subtotal() catch _ { fail TotalOverflow {} }
    piles.push(Pile { entries, rounding: total - tape.machine.sum, total })
  }

  piles
}

pub fn merge(piles: [Pile]) -> Pile {
  claim succeeds == can_total(piles.map(pile => pile.seen()))
  claim if succeeds { is_merged(result.seen(), piles.map(pile => pile.seen())) }
  claim if succeeds { result.total.units == piles.sum(pile => pile.total.units) }
  claim if succeeds {
    result.rounding.units == piles.sum(pile => pile.rounding.units)
  }

  // On the way to a total that fits, the sum may be far too large for the machine.
  var entries = List<Entry>(), rounding: Amount = 0, units: i128 = 0
  for at, pile in piles {
    invariant entries.map(entry => entry.seen())
      == piles[..at].map(each => each.seen()).flat_map(each => each.entries)
    invariant units == piles[..at].sum(each => each.total.units)
    invariant rounding.units == piles[..at].sum(each => each.rounding.units)
    invariant entries.sum(entry => entry.amount.units) + rounding.units == units

    entries.extend(pile.entries)
    rounding += pile.rounding
    units += pile.total.units
  }

  money = Money.units(Int.of(units) else fail TotalOverflow {})
  total = Amount.of(money) else fail TotalOverflow {}
  Pile { entries, rounding, total }
}
