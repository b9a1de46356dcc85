import ./amount { Money }
import ./keys { Key }
import ./samples { figure_in, run_keys, runnable }

fn printed(typed: Str) -> Text { print(run_keys(typed)).trim_suffix("\n") }

test "a tape is numbered and annotated, and its points line up" {
  expect printed("# March\n1200+ #rent\n+ .125- S CUT D0 T 5+") == """
    1                  # March
    2  1,200.00   +    # rent
    3  1,200.00   +    the figure above
    4      0.125  -
    5  2,399.88   S    subtotal of 3 items, rounded from 2,399.875
    6             CUT  round toward zero
    7             D0   round to 0 decimals
    8  2,399      T    total of 3 items, rounded from 2,399.875
    9      5      +
           5           sum so far of 1 item
    """
}

test "a note can't send commands to the terminal" {
  expect not printed("1+ # \u{1b}[2J").contains("\u{1b}")
}

test "a result shows its working, and says if it was rounded" {
  expect printed("3x4.25+ 8.25%+ T /7= .01- T x.00001=") == """
    1  12.75  +  3 x 4.25
    2   1.05  +  8.25% of 12.75, rounded from 1.051875
    3  13.80  T  total of 2 items
    4   1.97  =  13.8 / 7, rounded from 1.971428...
    5   0.01  -
    6  -0.01  T  total of 1 item
    7   0.00  =  -0.01 x 0.00001, rounded from -0.000000...
    """
}

// What a line stands for before it's rounded, as a fraction of millionths.
fn unrounded(key: Key, sum: Money, above: Money, memory: Money) -> (i128, i128)? {
  match key {
    :post(:plain(keyed), _) => (i128((keyed else above).units), 1)
    :post(:calculated(calculation), _) | :equals(calculation) => match calculation {
      :percent_of_sum(rate) => (i128(sum.units) * rate.units, 100_000_000)
      :binary(keyed, operator, right) => {
        left = i128((keyed else above).units)
        match operator {
          :times => (left * right.units, 1_000_000)
          :times_percent => (left * right.units, 100_000_000)
          :divided_by => (left * 1_000_000, i128(right.units))
        }
      }
    }
    :subtotal | :total => (i128(sum.units), 1)
    :recall_memory => (i128(memory.units), 1)
    :clear_memory | :direction(_) | :places(_) | :non_add => none
  }
}

// This follows the tape by its printed figures, and never looks inside the machine.
test "a printed figure is exact, or says what it was rounded from" (pressed: List<Key>) {
  strokes = runnable(pressed)
  ran = run(strokes)
  text = print(ran)
  rows = text.lines()
  var sum: Money = 0, above: Money = 0, memory: Money = 0, has_entries = false
  for at, stroke in strokes {
    words = rows[at].words().list()
    expect words[0] == "{at + 1}"
    if stroke.key is :clear_memory { memory = 0 }
    (numerator, denominator) = unrounded(stroke.key, sum, above, memory) else continue
    figure = figure_in(words[1])
    expect figure == ran.lines[at].figure

    (_, remark) = rows[at].cut_text(", rounded from ")
    expect (remark is none) == (figure.units * denominator == numerator)
    if remark is some(exact) {
      expect figure_in(exact.trim_suffix("...")).units == numerator / denominator
      expect exact.ends_with("...") == (numerator % denominator != 0)
      expect exact.starts_with("-") == (numerator < 0)
    }

    above = figure
    match words[2] {
      "+" => (sum, has_entries) = (sum + figure, true)
      "-" => (sum, has_entries) = (sum - figure, true)
      "T" => (sum, has_entries) = (0, false)
      "M+" => memory += figure
      "M-" => memory -= figure
      else => {}
    }
  }

  untotaled = rows[strokes.size..].map(row => figure_in(row.trim().cut(' ').0))
  expect untotaled == if has_entries { [sum] } else { [] }
}
