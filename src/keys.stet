// What can be keyed. Each Stroke prints one line of a tape.
import ./amount { Keyed, Places }
import ./rounding { Direction }

pub data Stroke { key: Key, note: Text = "" }

pub type Key =
  | post(Figure, Posting)
  | equals(Calculation)  // Prints a result without posting it.
  | subtotal
  | total
  | recall_memory
  | clear_memory
  | direction(Direction)
  | places(Places)
  | non_add  // A line that only holds a note.

pub type Register = sum | memory

pub table Posting | key: Str | register: Register | sign: Int {
  add             | "+"      | :sum               | 1
  subtract        | "-"      | :sum               | -1
  memory_add      | "M+"     | :memory            | 1
  memory_subtract | "M-"     | :memory            | -1
}

// Wherever a first amount is left out, the machine uses the last figure that it printed.
pub type Figure = plain(Keyed?) | calculated(Calculation)

pub type Calculation = binary(Keyed?, Operator, Keyed) | percent_of_sum(Keyed)

pub table Operator | key: Str | suffix: Str {
  times            | "x"      | ""
  divided_by       | "/"      | ""
  times_percent    | "x"      | "%"
}

pub fn Key.uses_figure_above(self) -> Bool {
  match self {
    :post(:plain(keyed), _) => keyed is none
    :post(:calculated(calculation), _) | :equals(calculation) => calculation is :binary(none, _, _)
    else => false
  }
}
