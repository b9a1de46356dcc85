// Lays out the lines of a settled tape. Their keys are chosen later, as it's run.
import ./comparison { Comparison, Row, Section }
import ./picking { Pick, is_picked }
import ./piles { Entry }
import ./tape { Line, Tape }

// One line of the settled tape. Line numbers are those that the tapes were compared with.
pub type Step =
  | rerun(line: Int)                     // a line of the second tape that isn't an entry
  | agreed(Entry)                        // an entry on the second tape that equals its partner
  | unpicked(Entry)                      // one whose discrepancy wasn't picked
  | follow(first: Entry, second: Entry)  // a picked pair
  | put_in(Entry, below: Int)            // a picked entry that's only on the first tape

// An entry that's to be removed gets no step.
pub fn plan(found: Comparison, picks: Set<Pick>, second: Tape) -> List<Step> {
  places = clear_places(second.lines)
  var steps = reruns(second.lines)
  for section in found.sections { steps += entry_steps(section, picks, places) }

  // The sort is stable and the rows follow the first tape, so entries in one place keep its order.
  steps.sort_by_int(step => step.position())
  steps
}

fn Step.position(self) -> Int {
  match self {
    :rerun(line) => 2 * line
    :agreed(entry) | :unpicked(entry) | :follow(_, entry) => 2 * entry.line
    :put_in(_, below) => 2 * below + 1
  }
}

fn reruns(lines: [Line]) -> List<Step> {
  var steps = List<Step>()
  for at, line in lines {
    if piles.entered(line, lines[..at]) is none { steps.push(:rerun(at + 1)) }
  }

  steps
}

fn entry_steps(section: Section, picks: Set<Pick>, places: [Int]) -> List<Step> {
  var steps = List<Step>()
  var below = if section.second.entries.first() is some(top) { top.line - 1 } else { 0 }
  for row in section.rows {
    if row is :pair(_, partner) { below = partner.line }
    if step_for(row, is_picked(row, picks), places[below]) is some(step) { steps.push(step) }
  }

  steps
}

fn step_for(row: Row, picked: Bool, place: Int) -> Step? {
  match row {
    :pair(first, second) if picked => :follow(first, second)
    :pair(first, second) if first.amount == second.amount => :agreed(second)
    :only_first(entry) if picked => :put_in(entry, place)
    :only_second(_) if picked => none
    :pair(_, entry) | :only_second(entry) => :unpicked(entry)
    :only_first(_) | :rounding(_, _) => none
  }
}

// An entry mustn't come between a figure and a line that uses it. So one that's meant to go below
// line n goes below line result[n], where 0 is the top.
fn clear_places(lines: [Line]) -> List<Int> {
  var places: List<Int> = List.filled_by(lines.size + 1, at => at)
  var moved: Int? = none
  for at in reverse 0..lines.size {
    if lines[at].figure is not none {
      moved = if lines[at].stroke.key.uses_figure_above() { places[at + 1] } else { none }
    }

    places[at] = moved else at
  }

  places
}
