// Keystrokes as text, which is how they're typed and how a tape's file keeps them.
import scan { Scanner }
import ./amount { Keyed, Places }
import ./keys { Calculation, Figure, Key, Posting, Stroke }
import ./rounding { Direction }

// The line is counted from 1, in the text that was read.
pub data Mistake { line: Int, message: Text }

data Misread { message: Text }

const in_amount = ascii_set("0123456789.,")
const in_word = ascii_set_where(byte => byte.is_letter())

// Reads any number of keystrokes to a line. Fails with a Mistake.
pub fn read(text: Str) -> List<Stroke> {
  var strokes = List<Stroke>()
  for at, line in with_plain_line_ends(text).trim_prefix("\u{feff}").lines() {
    strokes += read_line(line) catch e { fail Mistake { line: at + 1, message: e.message } }
  }

  strokes
}

pub fn reads_as_strokes(text: Str) -> Bool {
  strokes = read(text) catch _ { return false }
  not strokes.is_empty()
}

// Writes one keystroke to a line, so that a file's lines are numbered as its tape's are.
pub fn write(strokes: [Stroke]) -> Text {
  strokes.map(stroke => "{stroke_text(stroke)}\n").join("")
}

pub fn stroke_text(stroke: Stroke) -> Text {
  key = key_text(stroke.key)
  if stroke.note.is_empty() and stroke.key is not :non_add { return key }
  "{key} # {stroke.note}".trim()
}

pub fn key_text(key: Key) -> Text {
  match key {
    :post(:plain(none), posting) => posting.key
    :post(:plain(some(value)), posting) => "{amount.show(value, 2)} {posting.key}"
    :post(:calculated(calculation), posting) => "{calculation_text(calculation)} {posting.key}"
    :equals(calculation) => "{calculation_text(calculation)} ="
    :subtotal => "S"
    :total => "T"
    :recall_memory => "MR"
    :clear_memory => "MC"
    :direction(direction) => direction.key
    :places(places) => "D{places}"
    :non_add => ""
  }
}

fn calculation_text(calculation: Calculation) -> Text {
  match calculation {
    :percent_of_sum(rate) => "{amount.show(rate, 0)}%"
    :binary(left, operator, right) => {
      first = left.map(value => "{amount.show(value, 0)} ") else ""
      "{first}{operator.key} {amount.show(right, 0)}{operator.suffix}"
    }
  }
}

// Whatever an editor shows as the end of a line has to end a note, or the note would hide entries.
fn with_plain_line_ends(text: Str) -> Text {
  var plain = text.replace("\r\n", "\n")
  for line_end in ["\r", "\u{b}", "\u{c}", "\u{85}", "\u{2028}", "\u{2029}"] {
    plain = plain.replace(line_end, "\n")
  }

  plain
}

// A note runs from # to the end of the line, and belongs to the key before it.
fn read_line(line: Str) -> List<Stroke> {
  (typed, note) = line.cut('#')
  var scanner = scan.new(typed), strokes = List<Stroke>()
  while scanner.skip_to_token() is not none { strokes.push(Stroke { key: read_key(edit scanner) }) }

  if note is some(words) {
    if strokes.is_empty() { strokes.push(Stroke { key: :non_add }) }
    strokes[strokes.size - 1].note = words.trim()
  }

  strokes
}

fn read_key(edit scanner: Scanner) -> Key {
  start = scanner.offset()
  figure = read_figure(edit scanner)
  typed = scanner.text_since(start).trim()
  name = read_name(edit scanner)

  // The machine would read `10+ -3+` as "add 10, subtract it again, add 3", which nobody means. So
  // a + or - can touch the next amount only if it also touches a figure of its own, as in `10-3+`.
  touches_figure = not typed.is_empty() and scanner.text_since(start).ends_with(typed + name)
  touches_next = scanner.peek_byte() is some(next) and in_amount.has(next)
  if name is "+" | "-" and touches_next and not touches_figure {
    word = word_around(scanner)
    fail Misread { message: "the sign goes after the amount, and not before it as in \"{word}\"" }
  }

  if Posting.all.first_where(posting => posting.key == name) is some(posting) {
    return :post(figure, posting)
  }

  match figure {
    :calculated(calculation) if name == "=" => :equals(calculation)
    :calculated(_) => fail Misread { message: "\"{typed}\" needs +, - or = after it" }
    :plain(_) if name == "=" => fail Misread { message: "= ends x, / or %. For a sum, key S or T" }
    :plain(some(_)) => fail Misread { message: "\"{typed}\" needs + or - after it" }
    :plain(none) => named_key(name)
      else fail Misread { message: "there's no key called \"{name}\"" }
  }
}

// The scanner has to be in the middle of a word.
fn word_around(scanner: Scanner) -> Text {
  behind = scanner.text_since(0).words().last() else panic("a key has been read")
  ahead = scanner.rest.words().first() else panic("an amount follows")
  behind + ahead
}

fn read_figure(edit scanner: Scanner) -> Figure {
  left = read_amount(edit scanner)
  if left is some(rate) and scanner.eat_token("%") { return :calculated(:percent_of_sum(rate)) }
  if scanner.eat_token("/") {
    return :calculated(:binary(left, :divided_by, read_factor(edit scanner, "/")))
  }

  if not (scanner.eat_token("x") or scanner.eat_token("X")) { return :plain(left) }
  right = read_factor(edit scanner, "x")
  :calculated(:binary(left, if scanner.eat_token("%") { :times_percent } else { :times }, right))
}

fn read_factor(edit scanner: Scanner, operator: Str) -> Keyed {
  read_amount(edit scanner) else fail Misread { message: "{operator} needs an amount after it" }
}

fn read_amount(edit scanner: Scanner) -> Keyed? {
  digits = scanner.eat_word(in_amount)
  if digits.is_empty() { return none }
  amount.read(digits) catch e { fail Misread { message: "\"{digits}\" {e.message}" } }
}

// Reads a word or one other character, in capitals.
fn read_name(edit scanner: Scanner) -> Text {
  _ = scanner.skip_to_token()
  start = scanner.offset()
  match scanner.eat_while(in_word) {
    "" => _ = scanner.next()
    "M" | "m" => _ = scanner.eat("+") or scanner.eat("-")
    "D" | "d" => scanner.skip_while(in_amount)
    else => {}
  }

  scanner.text_since(start).upper_ascii()
}

fn named_key(name: Str) -> Key? {
  match name {
    "S" => :subtotal
    "T" => :total
    "MR" => :recall_memory
    "MC" => :clear_memory
    // Just one digit, so that `D05+` is refused and isn't taken for `D5 +`.
    _ if name.strip_prefix("D") is some(digit) and digit.size == 1 =>
      :places(try Places.of(try digit.to_int()))
    else => :direction(try Direction.all.first_where(direction => direction.key == name))
  }
}
