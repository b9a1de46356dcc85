// Lays out the lines of a settled tape. Their keys are chosen later, as it's run.
import ./comparison { Comparison, Row, Section }
import ./picking { Pick, is_named, is_picked }
import ./piles { Entry }
import ./tape { Line, Tape }

// One line of the settled tape. Line numbers are those that the tapes were compared with.
pub type Step =
  | rerun(line: Int)                     // a line of the second tape that isn't an entry
  | agreed(Entry)                        // an entry on the second tape that equals its partner
  | unpicked(Entry)                      // one whose discrepancy wasn't picked
  | follow(first: Entry, second: Entry)  // a picked pair
  | put_in(Entry, below: Int)            // a picked entry that's only on the first tape

// The amount that the step's line has to be an entry for, in millionths.
pub spec fn Step.due(self) -> Int? {
  if self is :agreed(entry) | :follow(entry, _) | :put_in(entry, _) {
    entry.amount.units
  } else {
    none
  }
}

// The step that keeps this row's entry on the second tape, if it agrees or isn't picked.
pub spec fn sparing_step(row: Row, picks: Set<Pick>) -> Step? {
  entry = row.second() else return none
  if row.first()?.amount == entry.amount { return :agreed(entry) }
  if is_named(row, picks) { none } else { :unpicked(entry) }
}

spec fn spares(steps: [Step], rows: [Row], picks: Set<Pick>) -> Bool {
  every row in rows {
    if sparing_step(row, picks) is some(step) { steps.has(step) }
  }
}

pub spec fn times_due(units: Int, steps: [Step]) -> Int { steps.count(step => step.due() == units) }

pub spec fn times_on_first(units: Int, rows: [Row]) -> Int {
  rows.count(row => row.first() is some(entry) and entry.amount.units == units)
}

// An entry that's to be removed gets no step.
pub fn plan(found: Comparison, picks: Set<Pick>, second: Tape) -> List<Step> {
  claim every section in found.sections { spares(result, section.rows, picks) }

  // With everything picked, the steps call for just the first tape's amounts.
  claim if picks.has(:every_one) {
    every step in result { step is not :unpicked(_) }
  }

  claim if picks.has(:every_one) {
    every units: Int {
      times_due(units, result) == found.sections.sum(section => times_on_first(units, section.rows))
    }
  }

  places = clear_places(second.lines)
  var steps = reruns(second.lines)
  for at, section in found.sections {
    invariant every done in found.sections[..at] { spares(steps, done.rows, picks) }

    invariant if picks.has(:every_one) {
      every units: Int {
        times_due(units, steps)
          == found.sections[..at].sum(done => times_on_first(units, done.rows))
      }
    }

    steps += entry_steps(section, picks, places)
  }

  // The sort is stable and the rows follow the first tape, so entries in one place keep its order.
  steps.sort_by_int(step => step.position())
  steps
}

fn Step.position(self) -> Int {
  match self {
    :rerun(line) => 2 * line
    :agreed(entry) | :unpicked(entry) | :follow(_, entry) => 2 * entry.line
    :put_in(_, below) => 2 * below + 1
  }
}

fn reruns(lines: [Line]) -> List<Step> {
  claim every step in result { step is :rerun(_) }

  var steps = List<Step>()
  for at, line in lines {
    if piles.entered(line, lines[..at]) is none { steps.push(:rerun(at + 1)) }
  }

  steps
}

fn entry_steps(section: Section, picks: Set<Pick>, places: [Int]) -> List<Step> {
  claim spares(result, section.rows, picks)
  claim if picks.has(:every_one) {
    every step in result { step is not :unpicked(_) }
  }

  claim if picks.has(:every_one) {
    every units: Int {
      times_due(units, result) == times_on_first(units, section.rows)
    }
  }

  var steps = List<Step>()
  var below = if section.second.entries.first() is some(top) { top.line - 1 } else { 0 }
  for at, row in section.rows {
    invariant if picks.has(:every_one) {
      every units: Int {
        times_due(units, steps) == times_on_first(units, section.rows[..at])
      }
    }

    if row is :pair(_, partner) { below = partner.line }
    if step_for(row, is_picked(row, picks), places[below]) is some(step) { steps.push(step) }
  }

  steps
}

fn step_for(row: Row, picked: Bool, place: Int) -> Step? {
  match row {
    :pair(first, second) if picked => :follow(first, second)
    :pair(first, second) if first.amount == second.amount => :agreed(second)
    :only_first(entry) if picked => :put_in(entry, place)
    :only_second(_) if picked => none
    :pair(_, entry) | :only_second(entry) => :unpicked(entry)
    :only_first(_) | :rounding(_, _) => none
  }
}

// An entry mustn't come between a figure and a line that uses it. So one that's meant to go below
// line n goes below line result[n], where 0 is the top.
fn clear_places(lines: [Line]) -> List<Int> {
  var places: List<Int> = List.filled_by(lines.size + 1, at => at)
  var moved: Int? = none
  for at in reverse 0..lines.size {
    if lines[at].figure is not none {
      moved = if lines[at].stroke.key.uses_figure_above() { places[at + 1] } else { none }
    }

    places[at] = moved else at
  }

  places
}
