// The numbers that the machine holds, and how they're keyed and printed.

// Wide enough for the sum or the difference of two Amounts.
pub type Money = Decimal(6)

// What fits in the machine: 12 digits before the point and 6 after.
pub type Amount = Money where -999_999_999_999.999999 <= it <= 999_999_999_999.999999

// The same limit for claims, on a number of millionths.
pub spec fn fits(units: Int) -> Bool { units.abs() < 10.power(18) }

// An amount as it's keyed. Its sign comes from the key that follows it.
pub type Keyed = Amount where it >= 0

pub type Places = Int where 0 <= it <= 6

pub table Unreadable | message: Str {
  malformed          | "isn't an amount"
  too_large          | "overflows: it has more than 12 digits before the point"
  too_fine           | "overflows: it has more than 6 digits after the point"
}

// Reads digits with an optional point. Commas have to mark thousands, so that 12,50 is never taken
// for 1250.
pub fn read(text: Str) -> Keyed {
  (grouped, after_point) = text.cut('.')
  whole = grouped.replace(",", "")
  fraction = after_point else ""
  digits = whole + fraction
  if digits.is_empty() or not digits.bytes.all(byte => byte.is_digit()) {
    fail Unreadable.malformed
  }

  if grouped != whole and (grouped != whole.with_commas() or whole.starts_with("0")) {
    fail Unreadable.malformed
  }

  if fraction.bytes[min(6, fraction.size)..].any(digit => digit != '0') { fail Unreadable.too_fine }
  value = Money.read("{whole}.{fraction}") else fail Unreadable.too_large
  Keyed.of(value) else fail Unreadable.too_large
}

// Prints at least `places` decimals, and more if the value has them.
pub fn show(value: Money, places: Places) -> Text { trim_zeros(value.text().with_commas(), places) }

// Prints a difference with its sign, to at least two decimals. It's in millionths, since a sum of
// differences may be too large for Money.
pub fn show_signed(units: i128) -> Text {
  sign = if units < 0 { "-" } else if units > 0 { "+" } else { "" }
  var digits = units.abs().text().pad_start(7, '0')
  digits.insert(digits.size - 6, ".")
  sign + trim_zeros(digits.with_commas(), 2)
}

// `text` has six decimals.
fn trim_zeros(take text: Text, places: Places) -> Text {
  for _ in places..6 {
    if text.ends_with("0") { _ = text.pop() }
  }

  if text.ends_with(".") { _ = text.pop() }
  text
}

// Pads a column of printed amounts on the right, so that their points line up when it's set flush
// right.
pub fn align_points(edit rows: [List<Text>], column: Size) {
  widest = rows.map(row => decimals_width(row[column])).max() else return
  for edit row in rows {
    row[column].add(" ".repeat(widest - decimals_width(row[column])))
  }
}

fn decimals_width(printed: Str) -> Int { printed.size - printed.find_or_end('.') }
