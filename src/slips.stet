// The slips of the fingers that turn one amount into another.
import ./amount { Amount, Money }

pub type Slip = slipped_point(places: Int) | swapped_digits | wrong_sign

// Where two slips fit, as for 0.05 and 0.50, it's taken to be the point.
pub fn between(first: Amount, second: Amount) -> Slip? {
  miskeyings(first).first_where(((_, miskeyed)) => miskeyed == second)?.0
}

// Every other amount that one slip could make of this one. Looking these up is much quicker than
// trying each entry of one tape against each entry of the other.
pub fn miskeyings(value: Amount) -> List<(Slip, Amount)> {
  var found = List<(Slip, Amount)>()
  if value == 0 { return found }
  add_slipped_points(edit found, value)
  add_swapped_digits(edit found, value)
  found.push((:wrong_sign, -value))
  found
}

pub fn miskeyed(value: Amount) -> List<Amount> { miskeyings(value).map(((_, other)) => other) }

fn add_slipped_points(edit found: List<(Slip, Amount)>, value: Amount) {
  var factor = 1
  for places in 1..18 {
    factor *= 10
    if value.units.checked_mul(factor) is some(units)
        and Amount.of(Money.units(units)) is some(larger) {
      found.push((:slipped_point(places), larger))
    }

    if value.units % factor == 0 {
      found.push((:slipped_point(places), Money.units(value.units / factor)))
    }
  }
}

// A swap keeps the number of digits before the point, so 105 and 15 aren't one, but 1.05 and 0.15
// are.
fn add_swapped_digits(edit found: List<(Slip, Amount)>, value: Amount) {
  var digits = List<Digit>(), rest = value.units.abs(), weight = 1
  while rest > 0 or weight <= 1_000_000 {
    digits.push(Digit { value: rest % 10, weight })
    rest /= 10
    weight *= 10
  }

  for at, high in digits {
    is_leading = at == digits.size - 1 and high.weight > 1_000_000
    for low in digits[..at] {
      if low.value == high.value or (is_leading and low.value == 0) { continue }
      change = (low.value - high.value) * (high.weight - low.weight)
      found.push((:swapped_digits, Money.units(value.units + change * value.units.sign())))
    }
  }
}

data Digit { value: Int, weight: Int }
