// Divides a tape into the piles of entries that its totals add up.
import ./amount { Amount }
import ./keys { Key }
import ./rounding { is_rounded }
import ./tape { Line, Tape, entries_since_total, switch_after }

// `amount` is negative if it was subtracted.
pub data Entry { line: Int, key: Key, amount: Amount }

// `rounding` is what the switch added to the entries to make the total.
pub type Pile {
  pub readonly entries: List<Entry> = [],
  pub readonly rounding: Amount = 0,
  pub readonly total: Amount = 0,
}
  claim @entries.sum(entry => entry.amount.units) + @rounding.units == @total.units

pub data TotalOverflow {}

// A tape's total is the totals that it prints, and what T would print if it were pressed at the
// end.
pub spec fn is_total_of(units: Int, tape: Tape) -> Bool {
  is_rounded(
    units - printed_totals(tape.lines),
    entries_since_total(tape.lines),
    1,
    switch_after(tape.lines),
  )
}

spec fn printed_totals(lines: [Line]) -> Int {
  lines.sum(line => if line.stroke.key is :total and line.figure is some(total) {
    total.units
  } else {
    0
  })
}

// Leaves out a pile with no entries, since people press T to show that the machine is clear.
pub fn split(tape: Tape) -> List<Pile> {
  claim if succeeds { is_total_of(result.sum(pile => pile.total.units), tape) }

  // Rounding is never a place to hide a difference.
  claim if succeeds {
    every pile in result { -1 < pile.rounding < 1 }
  }

  var piles = List<Pile>(), entries = List<Entry>()
  for at, line in tape.lines {
    invariant entries.sum(entry => entry.amount.units) == entries_since_total(tape.lines[..at])
    invariant every pile in piles { -1 < pile.rounding < 1 }

    figure = line.figure else continue
    key = line.stroke.key
    if key is :post(_, posting) and posting.register is :sum {
      entries.push(Entry { line: at + 1, key, amount: figure * posting.sign })
    } else if key is :total and not entries.is_empty() {
      piles.push(Pile {
        entries: replace(edit entries, []),
        rounding: figure - line.before.sum,
        total: figure,
      })
    }
  }

  if not entries.is_empty() {
    total = tape.machine.subtotal() catch _ { fail TotalOverflow {} }
    piles.push(Pile { entries, rounding: total - tape.machine.sum, total })
  }

  piles
}

pub fn merge(piles: [Pile]) -> Pile {
  claim if succeeds { result.total.units == piles.sum(pile => pile.total.units) }
  claim if succeeds {
    result.rounding.units == piles.sum(pile => pile.rounding.units)
  }

  var entries = List<Entry>(), rounding: Amount = 0, total: Amount = 0
  for pile in piles {
    entries.extend(pile.entries)
    rounding += pile.rounding
    total = Amount.of(total + pile.total) else fail TotalOverflow {}
  }

  Pile { entries, rounding, total }
}
