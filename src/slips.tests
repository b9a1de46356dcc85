test "swapped digits" {
  expect between(45, 54) == :swapped_digits
  expect between(-12.34, -13.24) == :swapped_digits
  expect between(123, 321) == :swapped_digits
  expect between(1.05, 1.5) == :swapped_digits
  expect between(1.05, 0.15) == :swapped_digits
  expect between(899_999_999_999.999999, 999_999_999_999.999998) == :swapped_digits
}

test "a slipped point" {
  expect between(12.5, 125) == :slipped_point(1)
  expect between(-1250, -12.5) == :slipped_point(2)
  expect between(0.05, 0.5) == :slipped_point(1)
  expect between(0.000001, 100_000_000_000) == :slipped_point(17)
}

test "a wrong sign, and what's no slip" {
  expect between(3, -3) == :wrong_sign
  expect between(45, each(45, -54, -450, 63, 0)) is none
  expect between(105, 15) is none
  expect between(123, 231) is none
  expect between(0, 0) is none
}

test "it doesn't matter which tape has the slip" (value: Amount) {
  for (slip, miskeyed) in miskeyings(value) {
    expect miskeyed != value
    expect between(miskeyed, value) is not none
    expect between(miskeyed, value) == between(value, miskeyed)

    // The bookkeeper's test: a swap or a slide leaves a difference that divides by nine.
    if slip is not :wrong_sign { expect (miskeyed - value).units % 9 == 0 }
  }
}

test "every swap in a printed amount is found" (value: amount.Keyed) {
  printed = value.text()
  for high in 0..printed.size {
    for low in high + 1..printed.size {
      if printed[high] == '.' or printed[low] == '.' { continue }
      var swapped = copy printed.bytes
      swapped.swap(high, low)
      other = Money.read(swapped.utf8_lossy()) else panic("these are digits and a point")
      if other != value and other.text().size == printed.size {
        expect between(value, other) is not none
      }
    }
  }
}
