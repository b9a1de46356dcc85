// Divides a tape into the piles of entries that its totals add up.
import ./amount { Amount, Money, fits }
import ./keys { Key, Stroke }
import ./model { units_of }
import ./rounding { is_rounded, rounded }
import ./tape { Line, Tape, entries_since_total, last_figure, switch_after }

// `amount` is negative if it was subtracted.
pub data Entry { line: Int, key: Key, amount: Amount, note: Text }

pub fn Entry.stroke(self) -> Stroke { Stroke { key: @key, note: @note } }

// Entries with the same amount and the same written note stand for the same receipt.
pub data NotedReceipt { amount: Amount, note: Text }

pub fn Entry.noted(self) -> NotedReceipt? {
  if @note.is_empty() { none } else { NotedReceipt { amount: @amount, note: @note } }
}

// `rounding` is what the switch added to the entries, at the total and at each that was carried.
pub type Pile {
  pub readonly entries: List<Entry> = [],
  pub readonly rounding: Amount = 0,
  pub readonly total: Amount = 0,
}
  claim @entries.sum(entry => entry.amount.units) + @rounding.units == @total.units

pub data TotalOverflow {}

// A tape's total is the totals that it prints, and what T would print if it were pressed at the
// end, less the totals that were carried into those.
pub spec fn is_total_of(units: Int, tape: Tape) -> Bool {
  is_rounded(
    units - printed_totals(tape.lines) + carries(tape.lines).sum(),
    entries_since_total(tape.lines),
    1,
    switch_after(tape.lines),
  )
}

spec fn printed_totals(lines: [Line]) -> Int {
  lines.sum(line => if line.stroke.key is :total and line.figure is some(total) {
    total.units
  } else {
    0
  })
}

// The last figure printed, if it's a T's.
pub spec fn total_above(lines: [Line]) -> Int? {
  claim if result is not none {
    result == last_figure(lines) and entries_since_total(lines) == 0
  }

  last = lines.last() else return none
  figure = last.figure else return total_above(lines[..lines.size - 1])
  if last.stroke.key is :total { figure.units } else { none }
}

spec fn is_carry(line: Line, above: [Line]) -> Bool {
  line.stroke.key is :post(:plain(none), :add) and total_above(above) is not none
}

spec fn carries(lines: [Line]) -> [Int] {
  last = lines.last() else return []
  above = lines[..lines.size - 1]
  carries(above)
    + if is_carry(last, above) and last.figure is some(figure) { [figure.units] } else { [] }
}

pub spec fn entry_units(line: Line, above: [Line]) -> Int? {
  match (line.stroke.key, line.figure) {
    _ if is_carry(line, above) => none
    (:post(_, :add), some(figure)) => figure.units
    (:post(_, :subtract), some(figure)) => -figure.units
    else => none
  }
}

// How many of a tape's entries are for this amount.
pub spec fn times_entered(units: Int, lines: [Line]) -> Int {
  last = lines.last() else return 0
  above = lines[..lines.size - 1]
  times_entered(units, above) + if entry_units(last, above) == units { 1 } else { 0 }
}

// The line's amount, if it's an entry when it comes after those above.
pub fn entered(line: Line, above: [Line]) -> Amount? {
  claim units_of(result) == entry_units(line, above)

  :post(figure, posting) = line.stroke.key else return none
  if posting.register is not :sum { return none }
  if figure is :plain(none) and posting is :add and ends_with_total(above) { return none }
  (try line.figure) * posting.sign
}

fn ends_with_total(lines: [Line]) -> Bool {
  claim result == (total_above(lines) is not none)

  for line in reverse lines {
    if line.figure is not none { return line.stroke.key is :total }
  }

  false
}

// An entry and a pile as a reader finds them on the tape, in millionths.
pub spec data SeenEntry { line: Int, stroke: Stroke, units: Int }
pub spec data SeenPile { entries: [SeenEntry], rounding: Int, total: Int }

pub spec fn Entry.seen(self) -> SeenEntry {
  SeenEntry { line: @line, stroke: Stroke { key: @key, note: @note }, units: @amount.units }
}

pub spec fn Pile.seen(self) -> SeenPile {
  SeenPile {
    entries: @entries.map(entry => entry.seen()),
    rounding: @rounding.units,
    total: @total.units,
  }
}

pub spec fn piles_on(lines: [Line]) -> [SeenPile] { earlier_piles(lines) + last_pile(lines) }

// The first figure after a total starts a pile, unless it carries that total.
spec fn starts_pile(line: Line, above: [Line]) -> Bool {
  line.figure is not none and total_above(above) is not none and not is_carry(line, above)
}

spec fn earlier_piles(lines: [Line]) -> [SeenPile] {
  last = lines.last() else return []
  above = lines[..lines.size - 1]
  earlier_piles(above) + if starts_pile(last, above) { last_pile(above) } else { [] }
}

// It's left out if it has no entries, and totaled as if T were pressed if it has no total.
spec fn last_pile(lines: [Line]) -> [SeenPile] {
  entries = last_entries(lines)
  rounding = last_rounding(lines)
  if entries.size == 0 { return [] }
  if total_above(lines) is some(total) { return [SeenPile { entries, rounding, total }] }
  sum = entries_since_total(lines)
  total = rounded(sum, 1, switch_after(lines))
  [SeenPile { entries, rounding: rounding + total - sum, total }]
}

spec fn last_entries(lines: [Line]) -> [SeenEntry] {
  last = lines.last() else return []
  above = lines[..lines.size - 1]
  earlier = if starts_pile(last, above) { [] } else { last_entries(above) }
  match (last.stroke.key, last.figure) {
    _ if is_carry(last, above) => earlier
    (:post(_, :add), some(figure)) =>
      earlier + [SeenEntry { line: lines.size, stroke: last.stroke, units: figure.units }]
    (:post(_, :subtract), some(figure)) =>
      earlier + [SeenEntry { line: lines.size, stroke: last.stroke, units: -figure.units }]
    else => earlier
  }
}

// What the totals that are printed in the last pile gained by rounding.
spec fn last_rounding(lines: [Line]) -> Int {
  last = lines.last() else return 0
  above = lines[..lines.size - 1]
  earlier = if starts_pile(last, above) { 0 } else { last_rounding(above) }
  if last.stroke.key is :total and last.figure is some(total) {
    earlier + total.units - entries_since_total(above)
  } else {
    earlier
  }
}

pub proof fn piles_have_each_entry(units: Int, lines: [Line]) {
  claim piles_on(lines).flat_map(pile => pile.entries).count(entry => entry.units == units)
    == times_entered(units, lines)

  if lines.size > 0 { piles_have_each_entry(units, lines[..lines.size - 1]) }
}

// An entry's keys and note are those of its line, so nothing needs to look them up there.
pub proof fn entries_have_their_strokes(lines: [Line]) {
  claim every pile in piles_on(lines) {
    every entry in pile.entries { lines.get(entry.line - 1)?.stroke == entry.stroke }
  }

  if lines.size > 0 { entries_have_their_strokes(lines[..lines.size - 1]) }
}

pub spec fn is_merged(whole: SeenPile, piles: [SeenPile]) -> Bool {
  whole.entries == piles.flat_map(pile => pile.entries)
    and whole.total == piles.sum(pile => pile.total)
}

// Whether every total that a comparison prints fits in the machine.
pub spec fn can_total(piles: [SeenPile]) -> Bool {
  (every pile in piles { fits(pile.total) }) and fits(piles.sum(pile => pile.total))
}

// Leaves out a pile with no entries, since people press T to show that the machine is clear.
pub fn split(tape: Tape) -> List<Pile> {
  claim if succeeds { is_total_of(result.sum(pile => pile.total.units), tape) }

  claim if succeeds { result.map(pile => pile.seen()) == piles_on(tape.lines) }
  claim succeeds == every pile in piles_on(tape.lines) { fits(pile.total) }

  // Rounding is never a place to hide a difference, or a receipt that's counted twice. It's less
  // than 1 for the pile's own total, and for each that's carried.
  claim if succeeds {
    every pile in result {
      pile.rounding.units.abs() < (1 + carries(tape.lines).size) * 1_000_000
    }
  }

  var piles = List<Pile>(), entries = List<Entry>()

  // A total waits here for the next figure, which tells whether it ends the pile or is carried.
  var waiting: Amount? = none
  for at, line in tape.lines {
    spec above = tape.lines[..at]

    invariant units_of(waiting) == total_above(above)
    invariant entries.sum(entry => entry.amount.units) + last_rounding(above)
      == (total_above(above) else entries_since_total(above))
    invariant if entries.is_empty() { last_rounding(above) == 0 }
    invariant piles.sum(pile => pile.total.units) + (total_above(above) else 0)
      == printed_totals(above) - carries(above).sum()
    invariant last_rounding(above).abs()
      <= (carries(above).size + if waiting is none { 0 } else { 1 }) * 999_999
    invariant every pile in piles {
      pile.rounding.units.abs() < (1 + carries(above).size) * 1_000_000
    }

    invariant entries.map(entry => entry.seen()) == last_entries(above)
    invariant piles.map(pile => pile.seen()) == earlier_piles(above)

    figure = line.figure else continue
    key = line.stroke.key
    if waiting.take() is some(total) {
      if key is :post(:plain(none), :add) { continue }
      if not entries.is_empty() { piles.push(Pile.of(replace(edit entries, []), total)) }
    }

    if key is :post(_, posting) and posting.register is :sum {
      entries.push(Entry {
        line: at + 1,
        key,
        amount: figure * posting.sign,
        note: line.stroke.note,
      })
    } else if key is :total {
      prove (figure.units - entries_since_total(above)).abs() < 1_000_000
      waiting = figure
    }
  }

  if not entries.is_empty() {
    total = waiting else (tape.machine.subtotal() catch _ { fail TotalOverflow {} })
    piles.push(Pile.of(entries, total))
  }

  piles
}

fn Pile.of(take entries: List<Entry>, total: Amount) -> Pile {
  rounding = total - entries.sum(entry => entry.amount)
  Pile { entries, rounding, total }
}

pub fn merge(piles: [Pile]) -> Pile {
  claim succeeds == can_total(piles.map(pile => pile.seen()))
  claim if succeeds { is_merged(result.seen(), piles.map(pile => pile.seen())) }
  claim if succeeds { result.total.units == piles.sum(pile => pile.total.units) }
  claim if succeeds {
    result.rounding.units == piles.sum(pile => pile.rounding.units)
  }

  // On the way to a total that fits, the sum may be far too large for the machine.
  var entries = List<Entry>(), rounding: Amount = 0, units: i128 = 0
  for at, pile in piles {
    invariant entries.map(entry => entry.seen())
      == piles[..at].map(each => each.seen()).flat_map(each => each.entries)
    invariant units == piles[..at].sum(each => each.total.units)
    invariant entries.sum(entry => entry.amount.units) + rounding.units == units

    entries.extend(pile.entries)
    rounding += pile.rounding
    units += pile.total.units
  }

  money = Money.units(Int.of(units) else fail TotalOverflow {})
  total = Amount.of(money) else fail TotalOverflow {}
  Pile { entries, rounding, total }
}
