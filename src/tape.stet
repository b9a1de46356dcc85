// A tape is what the machine prints for a list of keystrokes.
import ./amount { Amount }
import ./keys { Stroke }
import ./machine { Fault, Machine }
import ./model { replay, units_of }
import ./rounding { Switch, is_rounded }

// `before` is the machine as the key found it, which is what the line's annotation explains.
pub data Line { stroke: Stroke, figure: Amount?, before: Machine }

pub type Tape { pub readonly lines: List<Line> = [], pub readonly machine: Machine = Machine {} }
  claim every at in 0..@lines.size { sums_up(@lines[at], @lines[..at]) }
  claim every at in 0..@lines.size {
    @lines[at].before.sum.units == entries_since_total(@lines[..at])
  }
  claim @machine.sum.units == entries_since_total(@lines)
  claim @machine.switch == switch_after(@lines)
  claim every at in 0..@lines.size { recalls(@lines[at], @lines[..at]) }
  claim @machine.memory.units == memory_since_clear(@lines)
  claim every at in 0..@lines.size { repeats(@lines[at], @lines[..at]) }
  claim units_of(@machine.above) == last_figure(@lines)

  // However a tape was made, it's what keying its lines on a cleared machine prints.
  claim every at, line in @lines { follows(line, @lines[..at].map(each => each.stroke)) }
  claim replay(@lines.map(line => line.stroke)) returns now and @machine.model() == now

// The line, counted from 1, at which the machine stopped.
pub data Jam { line: Int, stroke: Stroke, fault: Fault }

// If the line is a subtotal or a total, it's the entries above it under the switch then in force.
spec fn sums_up(line: Line, above: [Line]) -> Bool {
  if line.stroke.key is :subtotal | :total {
    line.figure is some(figure)
      and is_rounded(figure.units, entries_since_total(above), 1, switch_after(above))
  } else {
    true
  }
}

// What a reader gets by adding up the printed figures, in millionths.
pub spec fn entries_since_total(lines: [Line]) -> Int {
  last = lines.last() else return 0
  earlier = entries_since_total(lines[..lines.size - 1])
  match (last.stroke.key, last.figure) {
    (:total, _) => 0
    (:post(_, :add), some(figure)) => earlier + figure.units
    (:post(_, :subtract), some(figure)) => earlier - figure.units
    else => earlier
  }
}

// If the line is MR, it's what the M+ and M- lines above it add up to, back to the last MC.
spec fn recalls(line: Line, above: [Line]) -> Bool {
  line.stroke.key is not :recall_memory or units_of(line.figure) == memory_since_clear(above)
}

spec fn memory_since_clear(lines: [Line]) -> Int {
  last = lines.last() else return 0
  earlier = memory_since_clear(lines[..lines.size - 1])
  match (last.stroke.key, last.figure) {
    (:clear_memory, _) => 0
    (:post(_, :memory_add), some(figure)) => earlier + figure.units
    (:post(_, :memory_subtract), some(figure)) => earlier - figure.units
    else => earlier
  }
}

// If the line posts no amount of its own, it's the last figure printed above it.
spec fn repeats(line: Line, above: [Line]) -> Bool {
  line.stroke.key is not :post(:plain(none), _) or units_of(line.figure) == last_figure(above)
}

pub spec fn last_figure(lines: [Line]) -> Int? {
  last = lines.last() else return none
  units_of(last.figure) else last_figure(lines[..lines.size - 1])
}

pub spec fn switch_after(lines: [Line]) -> Switch {
  last = lines.last() else return Switch { direction: :half, places: 2 }
  earlier = switch_after(lines[..lines.size - 1])
  match last.stroke.key {
    :direction(direction) => Switch { ..earlier, direction }
    :places(places) => Switch { ..earlier, places }
    else => earlier
  }
}

pub fn Tape.new() -> Tape { Tape {} }

// Runs the keystrokes on a cleared machine. Fails with a Jam.
pub fn run(strokes: [Stroke]) -> Tape {
  claim if succeeds { result.lines.map(line => line.stroke) == strokes }

  // It stops just where the model does, and otherwise every line is what the model prints.
  claim succeeds == (replay(strokes) succeeds)
  claim if fails Jam(jam) {
    1 <= jam.line <= strokes.size
      and replay(strokes[..jam.line - 1]) returns before
      and before.after(jam.stroke.key) fails fault
      and fault == jam.fault
      and jam.stroke == strokes[jam.line - 1]
  }

  claim if succeeds {
    every at, line in result.lines { follows(line, strokes[..at]) }
  }

  var tape = Tape {}
  for at, stroke in strokes {
    invariant tape.lines.size == at
      and replay(strokes[..at]) returns now
      and tape.machine.model() == now

    tape.press(stroke)
  }

  tape
}

pub spec fn follows(line: Line, above: [Stroke]) -> Bool {
  replay(above) returns before
    and line.before.model() == before
    and before.prints(line.stroke.key) returns printed
    and units_of(line.figure) == printed
}

// Fails with a Jam.
pub fn Tape.press(edit self, stroke: Stroke) {
  before = @machine
  figure = @machine.press(stroke.key) catch fault {
    fail Jam { line: @lines.size + 1, stroke, fault }
  }

  @lines.push(Line { stroke, figure, before })
}
