fn printed(typed: Str) -> Text { print(run(typing.read(typed))).trim_suffix("\n") }

test "a tape is numbered and annotated, and its points line up" {
  expect printed("# March\n1200+ #rent\n+ .125- S CUT D0 T 5+") == """
    1                  # March
    2  1,200.00   +    # rent
    3  1,200.00   +    the figure above
    4      0.125  -
    5  2,399.88   S    subtotal of 3 items, rounded from 2,399.875
    6             CUT  round toward zero
    7             D0   round to 0 decimals
    8  2,399      T    total of 3 items, rounded from 2,399.875
    9      5      +
           5           sum so far of 1 item
    """
}

test "a note can't send commands to the terminal" {
  expect not printed("1+ # \u{1b}[2J").contains("\u{1b}")
}

test "a result shows its working, and says if it was rounded" {
  expect printed("3x4.25+ 8.25%+ T /7= .01- T x.00001=") == """
    1  12.75  +  3 x 4.25
    2   1.05  +  8.25% of 12.75, rounded from 1.051875
    3  13.80  T  total of 2 items
    4   1.97  =  13.8 / 7, rounded from 1.971428...
    5   0.01  -
    6  -0.01  T  total of 1 item
    7   0.00  =  -0.01 x 0.00001, rounded from -0.000000...
    """
}
