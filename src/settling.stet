// Makes the second tape follow the first in the picked discrepancies. It's keyed again from the
// top, since the keys that a line needs depend on the changes above it.
import ./amount { Amount }
import ./comparison { Comparison }
import ./keys { Key, Stroke }
import ./machine { Fault }
import ./picking { Pick, is_named }
import ./piles { Entry, entered, entry_units, times_entered, total_above }
import ./planning { Step, times_due, times_on_first }
import ./tape { Line, Tape }

// Where a settled line came from, by the number that it was compared with.
pub type Origin = kept(line: Int) | rewritten(line: Int) | from_first(line: Int)

// There's an origin for each line of the tape.
pub data Settlement { tape: Tape, origins: List<Origin> }

pub type Obstacle = jams(Origin, Key, Fault) | changes_agreed(Entry)

// `found` is the comparison of these two tapes. Fails with an Obstacle.
pub fn settle(first: Tape, second: Tape, found: Comparison, picks: Set<Pick>) -> Settlement {
  // An entry that agreed keeps its amount, and a plain amount that wasn't picked keeps its line.
  claim if succeeds {
    every section in found.sections {
      every row in section.rows {
        if row is :pair(partner, entry) and partner.amount == entry.amount {
          result.keeps_amount(entry)
        }
      }
    }
  }

  claim if succeeds {
    every section in found.sections {
      every row in section.rows {
        if row.second() is some(entry) and not is_named(row, picks) {
          result.keeps_stroke(entry.line, second)
        }
      }
    }
  }

  claim if succeeds and picks.has(:every_one) {
    every units: Int {
      times_entered(units, result.tape.lines)
        == found.sections.sum(section => times_on_first(units, section.rows))
    }
  }

  key_in(planning.plan(found, picks, second), first, second)
}

spec fn Settlement.keeps_amount(self, entry: Entry) -> Bool {
  any at, line in @tape.lines {
    (@origins.get(at) == Origin.kept(entry.line)
        or @origins.get(at) == Origin.rewritten(entry.line))
      and entry_units(line, @tape.lines[..at]) == entry.amount.units
  }
}

// Unless it was a bare + or -, that line of the earlier tape still has its keys and its note.
spec fn Settlement.keeps_stroke(self, number: Int, earlier: Tape) -> Bool {
  any at, line in @tape.lines {
    @origins.get(at) is some(origin) and is_unchanged(line, origin, number, earlier)
  }
}

spec fn is_unchanged(line: Line, origin: Origin, number: Int, earlier: Tape) -> Bool {
  earlier.lines.get(number - 1) is some(was)
    and (was.stroke.key is :post(:plain(none), _)
      or (origin is :kept(source) and source == number and line.stroke == was.stroke))
}

spec fn carries_out(step: Step, line: Line, above: [Line], origin: Origin, second: Tape) -> Bool {
  match step {
    :agreed(entry) => is_unchanged(line, origin, entry.line, second)
      and (origin == :kept(entry.line) or origin == :rewritten(entry.line))
      and entry_units(line, above) == entry.amount.units
    :unpicked(entry) => is_unchanged(line, origin, entry.line, second)
    else => true
  }
}

fn key_in(steps: [Step], first: Tape, second: Tape) -> Settlement {
  claim if succeeds {
    result.tape.lines.size == steps.size
      and result.origins.size == steps.size
      and every at, step in steps {
        carries_out(
          step,
          result.tape.lines[at],
          result.tape.lines[..at],
          result.origins[at],
          second,
        )
      }
  }

  spec is_all_due = every step in steps { step is not :unpicked(_) }
  claim if succeeds and is_all_due {
    every units: Int {
      times_entered(units, result.tape.lines) == times_due(units, steps)
    }
  }

  var settled = Tape.new(), origins = List<Origin>()
  for at, step in steps {
    invariant settled.lines.size == at and origins.size == at
    invariant every done in 0..at {
      carries_out(steps[done], settled.lines[done], settled.lines[..done], origins[done], second)
    }

    invariant if is_all_due {
      every units: Int {
        times_entered(units, settled.lines) == times_due(units, steps[..at])
      }
    }

    (stroke, origin) = choose(step, first, second, settled)
    key = stroke.key
    settled.press(stroke) catch jam { fail Obstacle.jams(origin, key, jam.fault) }
    value = entered(settled.lines[at], settled.lines[..at])
    if step is :rerun(_) and value is not none {
      panic("nothing comes between a total and its carry")
    }

    if step is :agreed(entry) and value != entry.amount { fail Obstacle.changes_agreed(entry) }
    origins.push(origin)
  }

  Settlement { tape: settled, origins }
}

// What to key for a step, below the lines that have been settled.
fn choose(step: Step, first: Tape, second: Tape, settled: Tape) -> (Stroke, Origin) {
  claim if step is :follow(wanted, _) | :put_in(wanted, _) {
    makes(result.0.key, wanted.amount, settled)
  }

  match step {
    :rerun(line) => (second.lines[line - 1].stroke, :kept(line))
    :agreed(entry) | :unpicked(entry) => {
      stroke = second.lines[entry.line - 1].stroke
      if repeats_entry(entry.line - 1, second.lines)
          and would_enter(stroke.key, settled) != entry.amount {
        (Stroke { ..stroke, key: plain_key(entry.amount) }, :rewritten(entry.line))
      } else {
        (stroke, :kept(entry.line))
      }
    }
    :follow(wanted, entry) => {
      stroke = second.lines[entry.line - 1].stroke
      if would_enter(stroke.key, settled) == wanted.amount { return (stroke, :kept(entry.line)) }
      var replacement = copied(wanted, first, settled)
      if not stroke.note.is_empty() { replacement.note = stroke.note }
      (replacement, :from_first(wanted.line))
    }
    :put_in(wanted, _) => (copied(wanted, first, settled), :from_first(wanted.line))
  }
}

// Whether this key, if it's pressed next, is an entry for this amount.
spec fn makes(key: Key, value: Amount, settled: Tape) -> Bool {
  settled.machine.model().prints(key) returns printed and match key {
    :post(:plain(none), :add) if total_above(settled.lines) is not none => false
    :post(_, :add) => printed == value.units
    :post(_, :subtract) => printed == -value.units
    else => false
  }
}

// An entry of the first tape, with its own keys if they come to the same amount here.
fn copied(entry: Entry, first: Tape, settled: Tape) -> Stroke {
  stroke = first.lines[entry.line - 1].stroke
  if would_enter(stroke.key, settled) == entry.amount { return stroke }
  Stroke { ..stroke, key: plain_key(entry.amount) }
}

fn plain_key(value: Amount) -> Key {
  if value < 0 { :post(:plain(-value), :subtract) } else { :post(:plain(value), :add) }
}

// The amount of the entry that this key would make next, if it would run and make one.
fn would_enter(key: Key, settled: Tape) -> Amount? {
  claim if result is some(value) { makes(key, value, settled) }

  var machine = copy settled.machine
  figure = machine.press(key) catch _ { return none }
  entered(Line { stroke: Stroke { key }, figure, before: settled.machine }, settled.lines)
}

// Whether a line posts the figure above, and that figure is an entry's.
fn repeats_entry(at: Int, lines: [Line]) -> Bool {
  lines[at].stroke.key is :post(:plain(none), _)
    and lines[..at].find_last_where(line => line.figure is not none) is some(source)
    and entered(lines[source], lines[..source]) is not none
}
