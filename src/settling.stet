// Makes the second tape follow the first in the picked discrepancies. It's keyed again from the
// top, since the keys that a line needs depend on the changes above it.
import ./amount { Amount }
import ./comparison { Comparison }
import ./keys { Key, Stroke }
import ./machine { Fault }
import ./picking { Pick, is_named }
import ./piles { Entry, entered, entry_units, times_entered, total_above }
import ./planning { Step, times_due, times_on_first }
import ./tape { Line, Tape }

// Where a settled line came from, by the number that it was compared with.
pub type Origin = kept(line: Int) | rewritten(line: Int) | from_first(line: Int)

// There's an origin for each line of the tape.
pub data Settlement { tape: Tape, origins: List<Origin> }

// The index of the first line that was put in, rewritten or removed, or none if the `earlier` tape
// is as it was.
pub fn Settlement.first_change(self, earlier: Tape) -> Size? {
  for at in 0..max(@origins.size, earlier.lines.size) {
    if @origins.get(at) != Origin.kept(at + 1) { return at }
  }

  none
}

pub type Obstacle = jams(Origin, Key, Fault) | changes_agreed(Entry)

// `found` is the comparison of the first tape with `second`. Fails with an Obstacle.
pub fn settle(second: Tape, found: Comparison, picks: Set<Pick>) -> Settlement {
  // An entry that agreed keeps its amount, and a plain amount that wasn't picked keeps its line.
  claim if succeeds {
    every section in found.sections {
      every row in section.rows {
        if row is :pair(partner, entry) and partner.amount == entry.amount {
          result.keeps_amount(entry)
        }
      }
    }
  }

  claim if succeeds {
    every section in found.sections {
      every row in section.rows {
        if row.second() is some(entry) and not is_named(row, picks) { result.keeps_stroke(entry) }
      }
    }
  }

  claim if succeeds and picks.has(:every_one) {
    every units: Int {
      times_entered(units, result.tape.lines)
        == found.sections.sum(section => times_on_first(units, section.rows))
    }
  }

  key_in(planning.plan(found, picks, second), second)
}

spec fn Settlement.keeps_amount(self, entry: Entry) -> Bool {
  any at, line in @tape.lines {
    (@origins.get(at) == Origin.kept(entry.line)
        or @origins.get(at) == Origin.rewritten(entry.line))
      and entry_units(line, @tape.lines[..at]) == entry.amount.units
  }
}

// Unless it was a bare + or -, the entry's line still has its keys and its note.
spec fn Settlement.keeps_stroke(self, entry: Entry) -> Bool {
  any at, line in @tape.lines {
    @origins.get(at) is some(origin) and is_unchanged(line, origin, entry)
  }
}

spec fn is_unchanged(line: Line, origin: Origin, entry: Entry) -> Bool {
  entry.key is :post(:plain(none), _)
    or (origin == :kept(entry.line) and line.stroke == entry.seen().stroke)
}

spec fn carries_out(step: Step, line: Line, above: [Line], origin: Origin) -> Bool {
  match step {
    :agreed(entry) => is_unchanged(line, origin, entry)
      and (origin == :kept(entry.line) or origin == :rewritten(entry.line))
      and entry_units(line, above) == entry.amount.units
    :unpicked(entry) => is_unchanged(line, origin, entry)
    else => true
  }
}

fn key_in(steps: [Step], second: Tape) -> Settlement {
  claim if succeeds {
    result.tape.lines.size == steps.size
      and result.origins.size == steps.size
      and every at, step in steps {
        carries_out(step, result.tape.lines[at], result.tape.lines[..at], result.origins[at])
      }
  }

  spec is_all_due = every step in steps { step is not :unpicked(_) }
  claim if succeeds and is_all_due {
    every units: Int {
      times_entered(units, result.tape.lines) == times_due(units, steps)
    }
  }

  var settled = Tape.new(), origins = List<Origin>()
  for at, step in steps {
    invariant settled.lines.size == at and origins.size == at
    invariant every done in 0..at {
      carries_out(steps[done], settled.lines[done], settled.lines[..done], origins[done])
    }

    invariant if is_all_due {
      every units: Int {
        times_entered(units, settled.lines) == times_due(units, steps[..at])
      }
    }

    (stroke, origin) = choose(step, second, settled)
    key = stroke.key
    settled.press(stroke) catch jam { fail Obstacle.jams(origin, key, jam.fault) }
    value = entered(settled.lines[at], settled.lines[..at])
    if step is :rerun(_) and value is not none {
      panic("nothing comes between a total and its carry")
    }

    if step is :agreed(entry) and value != entry.amount { fail Obstacle.changes_agreed(entry) }
    origins.push(origin)
  }

  Settlement { tape: settled, origins }
}

// What to key for a step, below the lines that have been settled.
fn choose(step: Step, second: Tape, settled: Tape) -> (Stroke, Origin) {
  claim if step is :follow(wanted, _) | :put_in(wanted, _) {
    makes(result.0.key, wanted.amount, settled)
  }

  match step {
    :rerun(line) => (second.lines[line - 1].stroke, :kept(line))
    :agreed(entry) | :unpicked(entry) => {
      if repeats_entry(entry, second.lines) and would_enter(entry.key, settled) != entry.amount {
        (Stroke { key: plain_key(entry.amount), note: entry.note }, :rewritten(entry.line))
      } else {
        (entry.stroke(), :kept(entry.line))
      }
    }
    :follow(wanted, entry) => {
      if would_enter(entry.key, settled) == wanted.amount {
        return (entry.stroke(), :kept(entry.line))
      }

      var replacement = copied(wanted, settled)
      if not entry.note.is_empty() { replacement.note = entry.note }
      (replacement, :from_first(wanted.line))
    }
    :put_in(wanted, _) => (copied(wanted, settled), :from_first(wanted.line))
  }
}

// Whether this key, if it's pressed next, is an entry for this amount.
spec fn makes(key: Key, value: Amount, settled: Tape) -> Bool {
  settled.machine.model().prints(key) returns printed and match key {
    :post(:plain(none), :add) if total_above(settled.lines) is not none => false
    :post(_, :add) => printed == value.units
    :post(_, :subtract) => printed == -value.units
    else => false
  }
}

// An entry of the first tape, with its own keys if they come to the same amount here.
fn copied(entry: Entry, settled: Tape) -> Stroke {
  if would_enter(entry.key, settled) == entry.amount { return entry.stroke() }
  Stroke { key: plain_key(entry.amount), note: entry.note }
}

fn plain_key(value: Amount) -> Key {
  if value < 0 { :post(:plain(-value), :subtract) } else { :post(:plain(value), :add) }
}

// The amount of the entry that this key would make next, if it would run and make one.
fn would_enter(key: Key, settled: Tape) -> Amount? {
  claim if result is some(value) { makes(key, value, settled) }

  var machine = copy settled.machine
  figure = machine.press(key) catch _ { return none }
  entered(Line { stroke: Stroke { key }, figure, before: settled.machine }, settled.lines)
}

// Whether an entry posts the figure above it on its tape, and that figure is another entry's.
fn repeats_entry(entry: Entry, lines: [Line]) -> Bool {
  entry.key is :post(:plain(none), _)
    and lines[..entry.line - 1].find_last_where(line => line.figure is not none) is some(source)
    and entered(lines[source], lines[..source]) is not none
}
