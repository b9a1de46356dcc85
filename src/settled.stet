// Proves what a settled tape is, from just the two tapes and the picks.
import ./amount { Amount }
import ./blaming
import ./comparison { Section }
import ./picking { Pick }
import ./piles { piles_on, times_entered }
import ./planning { times_on_first }
import ./settling
import ./tape { Tape }

// After settling all, the second tape has each amount just as often as the first.
pub proof fn all_leaves_the_same_amounts(
  first: Tape,
  second: Tape,
  as_one_pile: Bool,
  picks: Set<Pick>,
  value: Amount,
) {
  claim if picks.has(:every_one)
      and comparison.compare(first, second, as_one_pile) returns found
      and settling.settle(second, found, picks) returns settlement {
    times_entered(value.units, settlement.tape.lines) == times_entered(value.units, first.lines)
  }

  if comparison.compare(first, second, as_one_pile) returns found {
    piles.piles_have_each_entry(value.units, first.lines)
    rows_have_each_entry(found.sections, value)
  }
}

proof fn rows_have_each_entry(sections: [Section], value: Amount) {
  claim sections.sum(section => times_on_first(value.units, section.rows))
    == sections
      .map(section => section.first.seen())
      .flat_map(pile => pile.entries)
      .count(entry => entry.units == value.units)

  if sections.last() is some(section) {
    rows_have_each_entry(sections[..sections.size - 1], value)
    prove times_on_first(value.units, section.rows)
        == section.first.seen().entries.count(entry => entry.units == value.units) by {
      blaming.kinds_are_counted(
        section.rows.map(row => row.first()),
        section.first.entries,
        :amount(value),
      )
    }
  }
}
