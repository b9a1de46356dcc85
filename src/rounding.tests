fn round_to(value: Money, direction: Direction, places: Places) -> Amount? {
  Switch { direction, places }.round(Exact { numerator: value.units, denominator: 1 })
}

table Case | value: Money | half: Amount | even: Amount | up: Amount | cut: Amount {
  whole    | 1.12         | 1.12         | 1.12         | 1.12       | 1.12
  low      | 1.120001     | 1.12         | 1.12         | 1.13       | 1.12
  tie_even | 1.125        | 1.13         | 1.12         | 1.13       | 1.12
  tie_odd  | 1.135        | 1.14         | 1.14         | 1.14       | 1.13
  high     | 1.129999     | 1.13         | 1.13         | 1.13       | 1.12
}

test "each direction treats a credit as it treats a debit" {
  case = each(Case.all)
  sign = each(1, -1)
  expect round_to(case.value * sign, :half, 2) == case.half * sign
  expect round_to(case.value * sign, :even, 2) == case.even * sign
  expect round_to(case.value * sign, :up, 2) == case.up * sign
  expect round_to(case.value * sign, :cut, 2) == case.cut * sign
}

test "a fraction is rounded once, from its exact value" {
  // 0.0049999995 would reach 0.01 if it were first rounded to six places.
  expect Switch {}.round(Exact { numerator: 49_999_995, denominator: 10_000 }) == 0
  expect Switch { direction: :up }.round(Exact { numerator: 1, denominator: 1000 }) == 0.01
}

test "rounding can itself overflow" {
  expect round_to(999_999_999_999.5, :half, 0) is none
  expect round_to(999_999_999_999.5, :cut, 0) == 999_999_999_999
}
