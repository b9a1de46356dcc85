// The machine's two switches: how many decimals a result keeps, and which way it's rounded.
import ./amount { Amount, Money, Places, fits }

pub table Direction | key: Str | mode: Round | description: Str {
  half              | "HALF"   | :half_up    | "round to the nearest, halves away from zero"
  even              | "EVEN"   | :half_even  | "round to the nearest, halves to even"
  up                | "UP"     | :up         | "round away from zero"
  cut               | "CUT"    | :down       | "round toward zero"
}

pub data Switch { direction: Direction = :half, places: Places = 2 }

// The last decimal that a switch keeps, in millionths.
pub table step(places: Places) -> Int {
  0    => 1_000_000
  1    => 100_000
  2    => 10_000
  3    => 1000
  4    => 100
  5    => 10
  else => 1
}

// A result before it's rounded, as a fraction of millionths.
pub data Exact { numerator: i128, denominator: Int } where denominator >= 1

// Whether `units` is `numerator / denominator` under the switch. All of them count millionths.
pub spec fn is_rounded(units: Int, numerator: Int, denominator: Int, switch: Switch) -> Bool {
  last_digit = 10.power(6 - switch.places)
  gap = last_digit * denominator
  excess = units * denominator - numerator
  outward = if numerator < 0 { -excess } else { excess }
  units % last_digit == 0 and match switch.direction {
    :up => 0 <= outward < gap
    :cut => -gap < outward <= 0
    :half => -gap < 2 * outward <= gap
    :even => -gap < 2 * outward < gap
      or ((2 * outward == gap or 2 * outward == -gap) and units / last_digit % 2 == 0)
  }
}

// The one number that is_rounded accepts, on a machine of any size.
pub spec fn rounded(numerator: Int, denominator: Int, switch: Switch) -> Int {
  claim if denominator >= 1 { is_rounded(result, numerator, denominator, switch) }

  if denominator < 1 { return 0 }
  last_digit = 10.power(6 - switch.places)
  gap = last_digit * denominator
  steps = numerator.abs() / gap
  left_over = numerator.abs() % gap
  goes_outward = match switch.direction {
    :up => left_over > 0
    :cut => false
    :half => 2 * left_over >= gap
    :even => 2 * left_over > gap or (2 * left_over == gap and steps % 2 == 1)
  }

  size = (if goes_outward { steps + 1 } else { steps }) * last_digit
  if numerator < 0 { -size } else { size }
}

// Returns none just when the result doesn't fit in the machine.
pub fn Switch.round(self, exact: Exact) -> Amount? {
  claim if result is some(value) {
    is_rounded(value.units, exact.numerator, exact.denominator, self)
  }

  spec due = rounded(exact.numerator, exact.denominator, self)
  claim if result is some(value) { value.units == due } else { not fits(due) }

  spec surely_fits = 999_999_999_999_000_000 * exact.denominator
  claim if -surely_fits <= exact.numerator <= surely_fits { result is not none }

  last_digit = step(@places)
  steps = exact.numerator.div_round(i128(exact.denominator) * last_digit, @direction.mode)
    else panic("the divisor is positive")
  prove steps * last_digit == due
  spec most_steps = 999_999_999_999_000_000 / last_digit
  prove most_steps * last_digit == 999_999_999_999_000_000
  prove if -surely_fits <= exact.numerator <= surely_fits { -most_steps <= steps <= most_steps }

  units = try Int.of(try steps.checked_mul(last_digit))
  Amount.of(Money.units(units))
}

pub fn Exact.of(value: Amount) -> Exact { Exact { numerator: value.units, denominator: 1 } }

pub fn Exact.equals(self, value: Amount) -> Bool { @numerator == i128(value.units) * @denominator }

// Prints up to six decimals, and then dots if there are more. It has to be near an Amount.
pub fn Exact.show(self) -> Text {
  sign = if @numerator < 0 { "-" } else { "" }
  size = Money.units(Int(@numerator.abs() / @denominator))
  if @numerator % @denominator == 0 {
    sign + amount.show(size, 0)
  } else {
    "{sign}{amount.show(size, 6)}..."
  }
}
