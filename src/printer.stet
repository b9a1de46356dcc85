// Prints a tape, with a line number, a figure, a key and an annotation on each line.
import unicode
import ./amount
import ./machine { Machine }
import ./tape { Line, Tape }
import ./typing

pub fn print(tape: Tape) -> Text {
  var rows = List<List<Text>>()
  for at, line in tape.lines { rows.push(row(at + 1, line)) }
  if tape.machine.items > 0 { rows.push(untotaled_row(tape.machine)) }
  amount.align_points(edit rows, 1)
  unicode.format_table(rows, [:right, :right])
}

fn row(number: Int, line: Line) -> List<Text> {
  figure = line.figure.map(value => amount.show(value, line.before.switch.places)) else ""
  note = if line.stroke.note.is_empty() { "" } else { "# {line.stroke.note}" }
  ["{number}", figure, symbol(line), "{explanation(line)} {note}".trim()]
}

fn untotaled_row(machine: Machine) -> List<Text> {
  sum = amount.show(machine.sum, machine.switch.places)
  ["", sum, "", "sum so far of {items(machine)}"]
}

fn symbol(line: Line) -> Text {
  if line.stroke.key is :post(_, posting) { posting.key } else { typing.key_text(line.stroke.key) }
}

fn explanation(line: Line) -> Text {
  match line.stroke.key {
    :post(:keyed(_), _) | :non_add => ""
    :post(:above, _) => "the figure above"
    :subtotal => sum_explanation("subtotal", line)
    :total => sum_explanation("total", line)
    :direction(direction) => direction.description
    :places(places) => "round to {places.with_noun("decimal", "decimals")}"
  }
}

fn sum_explanation(name: Str, line: Line) -> Text {
  sum = line.before.sum
  rounding = if line.figure == sum { "" } else { ", rounded from {amount.show(sum, 0)}" }
  "{name} of {items(line.before)}{rounding}"
}

fn items(machine: Machine) -> Text { machine.items.with_noun("item", "items") }
