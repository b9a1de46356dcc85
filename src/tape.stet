// A tape is what the machine prints for a list of keystrokes.
import ./amount { Amount }
import ./keys { Stroke }
import ./machine { Fault, Machine }
import ./rounding { Switch, is_rounded }

// `before` is the machine as the key found it, which is what the line's annotation explains.
pub data Line { stroke: Stroke, figure: Amount?, before: Machine }

pub type Tape { pub readonly lines: List<Line> = [], pub readonly machine: Machine = Machine {} }
  claim every at in 0..@lines.size { sums_up(@lines[at], @lines[..at]) }
  claim every at in 0..@lines.size {
    @lines[at].before.sum.units == entries_since_total(@lines[..at])
  }
  claim @machine.sum.units == entries_since_total(@lines)
  claim @machine.switch == switch_after(@lines)

// The line, counted from 1, at which the machine stopped.
pub data Jam { line: Int, stroke: Stroke, fault: Fault }

// If the line is a subtotal or a total, it's the entries above it under the switch then in force.
spec fn sums_up(line: Line, above: [Line]) -> Bool {
  if line.stroke.key is :subtotal | :total {
    line.figure is some(figure)
      and is_rounded(figure.units, entries_since_total(above), 1, switch_after(above))
  } else {
    true
  }
}

// What a reader gets by adding up the printed figures, in millionths.
pub spec fn entries_since_total(lines: [Line]) -> Int {
  last = lines.last() else return 0
  earlier = entries_since_total(lines[..lines.size - 1])
  match (last.stroke.key, last.figure) {
    (:total, _) => 0
    (:post(_, :add), some(figure)) => earlier + figure.units
    (:post(_, :subtract), some(figure)) => earlier - figure.units
    else => earlier
  }
}

pub spec fn switch_after(lines: [Line]) -> Switch {
  last = lines.last() else return Switch { direction: :half, places: 2 }
  earlier = switch_after(lines[..lines.size - 1])
  match last.stroke.key {
    :direction(direction) => Switch { ..earlier, direction }
    :places(places) => Switch { ..earlier, places }
    else => earlier
  }
}

// Runs the keystrokes on a cleared machine. Fails with a Jam.
pub fn run(strokes: [Stroke]) -> Tape {
  claim if succeeds { result.lines.map(line => line.stroke) == strokes }

  var tape = Tape {}
  for stroke in strokes { tape.press(stroke) }
  tape
}

fn Tape.press(edit self, stroke: Stroke) {
  before = @machine
  figure = @machine.press(stroke.key) catch fault {
    fail Jam { line: @lines.size + 1, stroke, fault }
  }

  @lines.push(Line { stroke, figure, before })
}
