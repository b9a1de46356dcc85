// Prints a tape, with a line number, a figure, a key and an annotation on each line.
import printf
import unicode
import ./amount { Amount }
import ./correction { Correction }
import ./keys { Calculation, Stroke }
import ./machine { Machine }
import ./rounding { Exact }
import ./tape { Line, Tape, run }
import ./typing

// Leaves out the first `skipped` lines.
pub fn print(tape: Tape, skipped: Size = 0) -> Text { print_from(tape, skipped, _ => none) }

// Prints what a correction took out, and the lines that it reran, marking each figure that changed.
pub fn print_rerun(tape: Tape, correction: Correction, earlier: [Stroke]) -> Text {
  start = correction.line - 1
  heading = if correction.removed() == 0 {
    ""
  } else {
    "Line {correction.line} was: {printf.replace_control_chars(typing.stroke_text(earlier[start]))}\n"
  }

  // A file that was edited by hand may not have run, and then it has no figures to compare with.
  before = run(earlier) catch _ { return heading + print(tape, start) }
  heading + print_from(tape, start, at => before.lines[try correction.earlier_index(at)].figure)
}

fn print_from(tape: Tape, skipped: Size, earlier_figure: fn(Size) -> Amount?) -> Text {
  var rows = List<List<Text>>()
  for at in skipped..tape.lines.size { rows.push(row(at + 1, tape.lines[at], earlier_figure(at))) }
  if tape.machine.items > 0 { rows.push(untotaled_row(tape.machine)) }
  amount.align_points(edit rows, 1)
  unicode.format_table(rows, [:right, :right])
}

fn row(number: Int, line: Line, earlier_figure: Amount?) -> List<Text> {
  places = line.before.switch.places
  figure = line.figure.map(value => amount.show(value, places)) else ""
  var annotation = explanation(line)
  if earlier_figure is some(was) and line.figure != was {
    annotation += " (was {amount.show(was, places)})"
  }

  if not line.stroke.note.is_empty() { annotation += " # {line.stroke.note}" }
  ["{number}", figure, symbol(line), annotation.trim()]
}

fn untotaled_row(machine: Machine) -> List<Text> {
  sum = amount.show(machine.sum, machine.switch.places)
  ["", sum, "", "sum so far of {items(machine)}"]
}

fn symbol(line: Line) -> Text {
  match line.stroke.key {
    :post(_, posting) => posting.key
    :equals(_) => "="
    else => typing.key_text(line.stroke.key)
  }
}

fn explanation(line: Line) -> Text {
  match line.stroke.key {
    :post(:plain(some(_)), _) | :non_add => ""
    :post(:plain(none), _) => "the figure above"
    :post(:calculated(calculation), _) | :equals(calculation) => {
      working_explanation(calculation, line) catch _ { panic("the machine has worked this out") }
    }
    :subtotal => "subtotal of {items(line.before)}{rounded_from(Exact.of(line.before.sum), line)}"
    :total => "total of {items(line.before)}{rounded_from(Exact.of(line.before.sum), line)}"
    :recall_memory => "memory"
    :clear_memory => "memory cleared"
    :direction(direction) => direction.description
    :places(places) => "round to {places.with_noun("decimal", "decimals")}"
  }
}

fn working_explanation(calculation: Calculation, line: Line) -> Text {
  working = line.before.working(calculation)
  left = amount.show(working.left, 0)
  right = amount.show(working.right, 0)
  steps = match working.operator {
    :times | :divided_by => "{left} {working.operator.key} {right}"
    :times_percent => "{right}% of {left}"
  }

  steps + rounded_from(working.exact(), line)
}

fn rounded_from(exact: Exact, line: Line) -> Text {
  // A figure goes without a remark just when it's exact.
  claim if line.figure is some(printed) {
    result.is_empty() == (printed.units * exact.denominator == exact.numerator)
  }

  figure = line.figure else panic("a result is printed")
  if exact.equals(figure) { "" } else { ", rounded from {exact.show()}" }
}

fn items(machine: Machine) -> Text { machine.items.with_noun("item", "items") }
