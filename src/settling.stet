// Makes the second tape follow the first in the picked discrepancies. It's keyed again from the
// top, since the keys that a line needs depend on the changes above it.
import ./amount { Amount }
import ./comparison { Comparison }
import ./keys { Key, Stroke }
import ./machine { Fault }
import ./picking { Pick }
import ./piles { Entry, entered }
import ./planning { Step }
import ./tape { Line, Tape }

// Where a settled line came from, by the number that it was compared with.
pub type Origin = kept(line: Int) | rewritten(line: Int) | from_first(line: Int)

// There's an origin for each line of the tape.
pub data Settlement { tape: Tape, origins: List<Origin> }

pub type Obstacle = jams(Origin, Key, Fault) | changes_agreed(Entry)

// `found` is the comparison of these two tapes. Fails with an Obstacle.
pub fn settle(first: Tape, second: Tape, found: Comparison, picks: Set<Pick>) -> Settlement {
  var settled = Tape.new(), origins = List<Origin>()
  for step in planning.plan(found, picks, second) {
    (stroke, origin) = choose(step, first, second, settled)
    key = stroke.key
    value = would_enter(key, settled)
    settled.press(stroke) catch jam { fail Obstacle.jams(origin, key, jam.fault) }
    if step is :agreed(entry) and value != entry.amount { fail Obstacle.changes_agreed(entry) }
    origins.push(origin)
  }

  Settlement { tape: settled, origins }
}

// What to key for a step, below the lines that have been settled.
fn choose(step: Step, first: Tape, second: Tape, settled: Tape) -> (Stroke, Origin) {
  match step {
    :rerun(line) => (second.lines[line - 1].stroke, :kept(line))
    :agreed(entry) | :unpicked(entry) => {
      stroke = second.lines[entry.line - 1].stroke
      if repeats_entry(entry.line - 1, second.lines)
          and would_enter(stroke.key, settled) != entry.amount {
        (Stroke { ..stroke, key: plain_key(entry.amount) }, :rewritten(entry.line))
      } else {
        (stroke, :kept(entry.line))
      }
    }
    :follow(wanted, entry) => {
      stroke = second.lines[entry.line - 1].stroke
      if would_enter(stroke.key, settled) == wanted.amount { return (stroke, :kept(entry.line)) }
      var replacement = copied(wanted, first, settled)
      if not stroke.note.is_empty() { replacement.note = stroke.note }
      (replacement, :from_first(wanted.line))
    }
    :put_in(wanted, _) => (copied(wanted, first, settled), :from_first(wanted.line))
  }
}

// An entry of the first tape, with its own keys if they come to the same amount here.
fn copied(entry: Entry, first: Tape, settled: Tape) -> Stroke {
  stroke = first.lines[entry.line - 1].stroke
  if would_enter(stroke.key, settled) == entry.amount { return stroke }
  Stroke { ..stroke, key: plain_key(entry.amount) }
}

fn plain_key(value: Amount) -> Key {
  if value < 0 { :post(:plain(-value), :subtract) } else { :post(:plain(value), :add) }
}

// The amount of the entry that this key would make next, if it would run and make one.
fn would_enter(key: Key, settled: Tape) -> Amount? {
  var machine = copy settled.machine
  figure = machine.press(key) catch _ { return none }
  entered(Line { stroke: Stroke { key }, figure, before: settled.machine }, settled.lines)
}

// Whether a line posts the figure above, and that figure is an entry's.
fn repeats_entry(at: Int, lines: [Line]) -> Bool {
  lines[at].stroke.key is :post(:plain(none), _)
    and lines[..at].find_last_where(line => line.figure is not none) is some(source)
    and entered(lines[source], lines[..source]) is not none
}
