// What can be keyed. Each Stroke prints one line of a tape.
import ./amount { Keyed, Places }
import ./rounding { Direction }

pub data Stroke { key: Key, note: Text = "" }

pub type Key =
  | post(Figure, Posting)
  | subtotal
  | total
  | direction(Direction)
  | places(Places)
  | non_add  // A line that only holds a note.

pub table Posting | key: Str | sign: Int {
  add             | "+"      | 1
  subtract        | "-"      | -1
}

// `above` is the last figure that was printed, which a posting key uses if it's pressed by itself.
pub type Figure = keyed(Keyed) | above
