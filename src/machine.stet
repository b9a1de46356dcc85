// The adding machine: its registers, and what each key does to them.
import ./amount { Amount, Money }
import ./keys { Figure, Key, Posting }
import ./rounding { Exact, Switch }

pub data Machine {
  sum: Amount = 0,        // of the entries since the last total, and never rounded
  items: Size = 0,        // how many entries those are
  above: Amount? = none,  // the last figure that was printed
  switch: Switch = Switch {},
}

pub table Fault   | message: Str {
  sum_overflow    | "overflow: the sum needs more than 12 digits before the point"
  result_overflow | "overflow: the result needs more than 12 digits before the point"
  nothing_above   | "there's no figure above this line for it to use"
}

// Returns the figure that the key prints, if it prints one.
pub fn Machine.press(edit self, key: Key) -> Amount? {
  claim if fails { self == old self }

  // A keyed amount is added to its last digit, and is refused just when the sum wouldn't fit.
  claim if key is :post(:keyed(keyed), posting) {
    spec units = (old @sum).units + keyed.units * posting.sign
    if units.abs() < 10.power(18) { succeeds and @sum.units == units } else { fails }
  }

  printed: Amount? = match key {
    :post(figure, posting) => {
      value = @value_of(figure)
      @post(value, posting)
      value
    }
    :subtotal => @subtotal()
    :total => {
      total = @subtotal()
      @sum = 0
      @items = 0
      total
    }
    :direction(direction) => {
      @switch.direction = direction
      none
    }
    :places(places) => {
      @switch.places = places
      none
    }
    :non_add => none
  }

  @above = printed else @above
  printed
}

pub fn Machine.subtotal(self) -> Amount {
  @switch.round(Exact { numerator: @sum.units, denominator: 1 }) else fail Fault.result_overflow
}

fn Machine.value_of(self, figure: Figure) -> Amount {
  match figure {
    :keyed(value) => value
    :above => @above else fail Fault.nothing_above
  }
}

fn Machine.post(edit self, value: Amount, posting: Posting) {
  @sum = Amount.of(@sum + value * posting.sign) else fail Fault.sum_overflow
  @items += 1
}
