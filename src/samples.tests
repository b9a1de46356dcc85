// Helpers for tests that key or generate tapes, and read what's printed for them.
import ./amount { Money }
import ./keys { Key, Stroke }
import ./machine { Machine }
import ./tape { Tape }
import ./typing

pub fn run_keys(typed: Str) -> Tape { tape.run(typing.read(typed)) }

// Leaves out each key that would jam the machine, since most long lists of generated keys have one.
pub fn runnable(pressed: [Key]) -> List<Stroke> {
  var machine = Machine {}, strokes = List<Stroke>()
  for key in pressed {
    _ = machine.press(key) catch _ { continue }
    strokes.push(Stroke { key })
  }

  strokes
}

pub table Note | typed: Str {
  blank        | ""
  taxi         | " # taxi"
  like_keys    | " # 5+ #2 T"
}

pub data Typed { key: Key, note: Note = :blank }
pub type Few<T> = List<T> where it.size <= 8

pub fn keyed_in(lines: [Typed]) -> Text {
  lines
    .map(line => {
      note = if line.key is :non_add and line.note is :blank { "#" } else { line.note.typed }
      "{typing.key_text(line.key)}{note}\n"
    })
    .join("")
}

// Reads a printed figure without the program's own reader.
pub fn figure_in(printed: Str) -> Money {
  Money.read(printed.replace(",", "").trim_prefix("+")) else panic("{printed} isn't a figure")
}
