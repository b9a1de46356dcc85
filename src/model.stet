// What each key has to do, for claims to judge the machine by. Its numbers count millionths, and
// have no limit. It leaves the machine's code and the keys' tables alone, so that a slip in those
// isn't made here too.
import ./amount { Amount, Keyed, fits }
import ./keys { Calculation, Key, Stroke }
import ./machine { Fault }
import ./rounding { Switch, rounded }

pub spec data Model { sum: Int, items: Int, memory: Int, above: Int?, switch: Switch }

pub spec fn units_of(figure: Amount?) -> Int? {
  if figure is some(value) { value.units } else { none }
}

// The machine after these keystrokes, starting from a cleared one.
pub spec fn replay(strokes: [Stroke]) -> Model fails Fault {
  last = strokes.last() else return Model {
    sum: 0,
    items: 0,
    memory: 0,
    above: none,
    switch: Switch { direction: :half, places: 2 },
  }

  replay(strokes[..strokes.size - 1]).after(last.key)
}

// These are all the reasons that a key may be refused for.
pub spec fn Model.after(self, key: Key) -> Model fails Fault {
  printed = @prints(key)
  units = printed else 0
  moved = Model { ..self, above: printed else @above }
  next = match key {
    :post(_, :add) => Model { ..moved, sum: @sum + units, items: @items + 1 }
    :post(_, :subtract) => Model { ..moved, sum: @sum - units, items: @items + 1 }
    :post(_, :memory_add) => Model { ..moved, memory: @memory + units }
    :post(_, :memory_subtract) => Model { ..moved, memory: @memory - units }
    :total => Model { ..moved, sum: 0, items: 0 }
    :clear_memory => Model { ..moved, memory: 0 }
    :direction(direction) => Model { ..moved, switch: Switch { ..@switch, direction } }
    :places(places) => Model { ..moved, switch: Switch { ..@switch, places } }
    :equals(_) | :subtotal | :recall_memory | :non_add => moved
  }

  if not fits(next.sum) { fail :sum_overflow }
  if not fits(next.memory) { fail :memory_overflow }
  next
}

pub spec fn Model.prints(self, key: Key) -> Int? fails Fault {
  match key {
    :post(:plain(keyed), _) => @first_figure(keyed)
    :post(:calculated(calculation), _) | :equals(calculation) => @worked_out(calculation)
    :subtotal | :total => @result_of(@sum, 1)
    :recall_memory => @memory
    :clear_memory | :direction(_) | :places(_) | :non_add => none
  }
}

pub spec fn Model.worked_out(self, calculation: Calculation) -> Int fails Fault {
  match calculation {
    :percent_of_sum(rate) => {
      if @items == 0 { fail :no_entries }
      @result_of(@sum * rate.units, 100 * 1_000_000)
    }
    :binary(keyed, operator, right) => {
      left = @first_figure(keyed)
      match operator {
        :times => @result_of(left * right.units, 1_000_000)
        :times_percent => @result_of(left * right.units, 100 * 1_000_000)
        :divided_by if right == 0 => fail :division_by_zero
        :divided_by => @result_of(left * 1_000_000, right.units)
      }
    }
  }
}

spec fn Model.first_figure(self, keyed: Keyed?) -> Int fails Fault {
  if keyed is some(value) { value.units } else { @above else fail :nothing_above }
}

spec fn Model.result_of(self, numerator: Int, denominator: Int) -> Int fails Fault {
  units = rounded(numerator, denominator, @switch)
  if not fits(units) { fail :result_overflow }
  units
}
