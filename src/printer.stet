// Prints a tape, with a line number, a figure, a key and an annotation on each line.
import printf
import unicode
import ./amount { Amount }
import ./correction { Correction }
import ./keys { Calculation, Stroke }
import ./machine { Machine }
import ./rounding { Exact }
import ./settling { Settlement }
import ./tape { Line, Tape, run }
import ./typing

// What a line was before a change: the figure that it printed, or a line of the other tape.
type Past = was(Amount?) | from_first(line: Int)

// Leaves out the first `skipped` lines.
pub fn print(tape: Tape, skipped: Size = 0) -> Text { print_from(tape, skipped, _ => none) }

// Prints what a correction took out, and the lines that it reran, marking each figure that changed.
pub fn print_rerun(tape: Tape, correction: Correction, earlier: [Stroke]) -> Text {
  start = correction.line - 1
  heading = if correction.removed() == 0 { "" } else { taken_out(correction.line, earlier[start]) }

  // A file that was edited by hand may not have run, and then it has no figures to compare with.
  before = run(earlier) catch _ { return heading + print(tape, start) }
  heading
    + print_from(tape, start, at => :was(before.lines[try correction.earlier_index(at)].figure))
}

// Prints the same for settling the `earlier` tape, or nothing if that changed no line.
pub fn print_settled(settlement: Settlement, earlier: Tape) -> Text {
  start = settlement.first_change(earlier) else return ""
  origins = settlement.origins
  var is_kept = List.filled(earlier.lines.size, false)
  for origin in origins {
    if origin is :kept(line) { is_kept[line - 1] = true }
  }

  var heading = ""
  for at, line in earlier.lines {
    if not is_kept[at] { heading += taken_out(at + 1, line.stroke) }
  }

  heading + print_from(settlement.tape, start, at => match origins[at] {
    :kept(line) => :was(earlier.lines[line - 1].figure)
    :rewritten(_) => none
    :from_first(line) => :from_first(line)
  })
}

fn taken_out(number: Int, stroke: Stroke) -> Text {
  "Line {number} was: {printf.replace_control_chars(typing.stroke_text(stroke))}\n"
}

fn print_from(tape: Tape, skipped: Size, past: fn(Size) -> Past?) -> Text {
  var rows = List<List<Text>>()
  for at in skipped..tape.lines.size { rows.push(row(at + 1, tape.lines[at], past(at))) }
  if tape.machine.items > 0 { rows.push(untotaled_row(tape.machine)) }
  amount.align_points(edit rows, 1)
  unicode.format_table(rows, [:right, :right])
}

fn row(number: Int, line: Line, past: Past?) -> List<Text> {
  places = line.before.switch.places
  figure = line.figure.map(value => amount.show(value, places)) else ""
  var annotation = explanation(line)
  if past is some(:was(some(was))) and line.figure != was {
    annotation += " (was {amount.show(was, places)})"
  }

  if past is some(:from_first(source)) { annotation += " (from A{source})" }
  if not line.stroke.note.is_empty() { annotation += " # {line.stroke.note}" }
  ["{number}", figure, symbol(line), annotation.trim()]
}

fn untotaled_row(machine: Machine) -> List<Text> {
  sum = amount.show(machine.sum, machine.switch.places)
  ["", sum, "", "sum so far of {items(machine)}"]
}

fn symbol(line: Line) -> Text {
  match line.stroke.key {
    :post(_, posting) => posting.key
    :equals(_) => "="
    else => typing.key_text(line.stroke.key)
  }
}

fn explanation(line: Line) -> Text {
  match line.stroke.key {
    :post(:plain(some(_)), _) | :non_add => ""
    :post(:plain(none), _) => "the figure above"
    :post(:calculated(calculation), _) | :equals(calculation) => {
      working_explanation(calculation, line) catch _ { panic("the machine has worked this out") }
    }
    :subtotal => "subtotal of {items(line.before)}{rounded_from(Exact.of(line.before.sum), line)}"
    :total => "total of {items(line.before)}{rounded_from(Exact.of(line.before.sum), line)}"
    :recall_memory => "memory"
    :clear_memory => "memory cleared"
    :direction(direction) => direction.description
    :places(places) => "round to {places.with_noun("decimal", "decimals")}"
  }
}

fn working_explanation(calculation: Calculation, line: Line) -> Text {
  working = line.before.working(calculation)
  left = amount.show(working.left, 0)
  right = amount.show(working.right, 0)
  steps = match working.operator {
    :times | :divided_by => "{left} {working.operator.key} {right}"
    :times_percent => "{right}% of {left}"
  }

  steps + rounded_from(working.exact(), line)
}

fn rounded_from(exact: Exact, line: Line) -> Text {
  // A figure goes without a remark just when it's exact.
  claim if line.figure is some(printed) {
    result.is_empty() == (printed.units * exact.denominator == exact.numerator)
  }

  figure = line.figure else panic("a result is printed")
  if exact.equals(figure) { "" } else { ", rounded from {exact.show()}" }
}

fn items(machine: Machine) -> Text { machine.items.with_noun("item", "items") }
