// The adding machine: its registers, and what each key does to them.
import ./amount { Amount, Keyed, fits }
import ./keys { Calculation, Figure, Key, Operator, Posting, Register }
import ./model { Model, units_of }
import ./rounding { Exact, Switch, is_rounded, rounded }

pub data Machine {
  sum: Amount = 0,  // of the entries since the last total, and never rounded
  items: Size = 0,  // how many entries those are
  memory: Amount = 0,
  above: Amount? = none,  // the last figure that was printed
  switch: Switch = Switch {},
}

pub table Fault    | message: Str {
  sum_overflow     | "overflow: the sum needs more than 12 digits before the point"
  memory_overflow  | "overflow: the memory needs more than 12 digits before the point"
  result_overflow  | "overflow: the result needs more than 12 digits before the point"
  nothing_above    | "there's no figure above this line for it to use"
  no_entries       | "there are no entries to take a percentage of. For the figure above, use x and %"
  division_by_zero | "division by zero"
}

// A calculation with its figures filled in.
pub data Working { left: Amount, operator: Operator, right: Amount }

spec fn Machine.held(self, register: Register) -> Int {
  if register is :sum { @sum.units } else { @memory.units }
}

pub spec fn Machine.model(self) -> Model {
  Model {
    sum: @sum.units,
    items: @items,
    memory: @memory.units,
    above: units_of(@above),
    switch: @switch,
  }
}

// Returns the figure that the key prints, if it prints one.
pub fn Machine.press(edit self, key: Key) -> Amount? {
  claim if fails { self == old self }

  // A keyed amount is added to its last digit, and is refused just when the result wouldn't fit.
  claim if key is :post(:plain(some(keyed)), posting) {
    spec units = (old self).held(posting.register) + keyed.units * posting.sign
    if units.abs() < 10.power(18) { succeeds and @held(posting.register) == units } else { fails }
  }

  // Every key does what the model does, and is refused just when the model refuses it.
  spec before = (old self).model()
  claim if before.after(key) fails fault { fails fault }
  claim if before.after(key) returns next {
    succeeds and @model() == next and units_of(result) == before.prints(key)
  }

  // Only an entry or a total changes the sum, and only M+, M- or MC changes the memory.
  claim if key is not :post(_, :add | :subtract) | :total {
    @sum == old @sum and @items == old @items
  }

  claim if key is not :post(_, :memory_add | :memory_subtract) | :clear_memory {
    @memory == old @memory
  }

  printed: Amount? = match key {
    :post(figure, posting) => {
      value = @value_of(figure)
      @post(value, posting)
      value
    }
    :equals(calculation) => @working(calculation).result(@switch)
    :subtotal => @subtotal()
    :total => {
      total = @subtotal()
      @sum = 0
      @items = 0
      total
    }
    :recall_memory => @memory
    :clear_memory => {
      @memory = 0
      none
    }
    :direction(direction) => {
      @switch.direction = direction
      none
    }
    :places(places) => {
      @switch.places = places
      none
    }
    :non_add => none
  }

  @above = printed else @above
  printed
}

pub fn Machine.subtotal(self) -> Amount {
  spec due = rounded(@sum.units, 1, @switch)
  claim if fits(due) { succeeds and result.units == due } else { fails :result_overflow }

  @switch.round(Exact.of(@sum)) else fail Fault.result_overflow
}

fn Machine.value_of(self, figure: Figure) -> Amount {
  match figure {
    :plain(keyed) => @keyed_or_above(keyed)
    :calculated(calculation) => @working(calculation).result(@switch)
  }
}

fn Machine.keyed_or_above(self, keyed: Keyed?) -> Amount {
  if keyed is some(value) { value } else { @above else fail Fault.nothing_above }
}

pub fn Machine.working(self, calculation: Calculation) -> Working {
  match calculation {
    :binary(left, operator, right) => Working { left: @keyed_or_above(left), operator, right }
    :percent_of_sum(rate) => {
      // Just after a total, this would be a percentage of zero, which nobody means.
      if @items == 0 { fail Fault.no_entries }
      Working { left: @sum, operator: :times_percent, right: rate }
    }
  }
}

fn Machine.post(edit self, value: Amount, posting: Posting) {
  change = value * posting.sign
  match posting.register {
    :sum => {
      @sum = Amount.of(@sum + change) else fail Fault.sum_overflow
      @items += 1
    }
    :memory => @memory = Amount.of(@memory + change) else fail Fault.memory_overflow
  }
}

pub fn Working.exact(self) -> Exact {
  left = i128(@left.units)
  right = @right.units
  match @operator {
    :times => Exact { numerator: left * right, denominator: 1_000_000 }
    :times_percent => Exact { numerator: left * right, denominator: 100_000_000 }
    :divided_by => {
      if right == 0 { fail Fault.division_by_zero }
      Exact { numerator: left * 1_000_000 * right.sign(), denominator: right.abs() }
    }
  }
}

fn Working.result(self, switch: Switch) -> Amount {
  // The result is rounded once, from all of its digits.
  spec left = @left.units
  spec right = @right.units
  claim if succeeds {
    match @operator {
      :times => is_rounded(result.units, left * right, 1_000_000, switch)
      :times_percent => is_rounded(result.units, left * right, 100 * 1_000_000, switch)
      :divided_by if right < 0 => is_rounded(result.units, -left * 1_000_000, -right, switch)
      :divided_by => is_rounded(result.units, left * 1_000_000, right, switch)
    }
  }

  switch.round(@exact()) else fail Fault.result_overflow
}
