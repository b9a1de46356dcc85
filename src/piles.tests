import ./samples { run_keys, runnable }

fn piles_of(typed: Str) -> List<Pile> { split(run_keys(typed)) }

test "each total ends a pile, and what's left over is one too" {
  piles = piles_of("T 1+ 9M+ 2x2= S 3- T T UP .001+")
  expect piles.map(pile => pile.entries.map(entry => (entry.line, entry.amount)))
    == [[(2, 1), (6, -3)], [(10, 0.001)]]
  expect piles.map(pile => (pile.total, pile.rounding)) == [(-2, 0), (0.01, 0.009)]
  expect merge(piles).total == -1.99
}

fn amounts_in(typed: Str) -> List<List<Amount>> {
  piles_of(typed).map(pile => pile.entries.map(entry => entry.amount))
}

test "a + is a carry only if the last figure above it is a total" {
  expect amounts_in("5- T #page 1\n#page 2\nUP D3 MC + 1+") == [[-5, 1]]
  expect amounts_in("5+ T + +") == [[5, 5]]
  expect amounts_in("5+ S +") == [[5, 5]]
  expect amounts_in("5+ T -") == [[5], [-5]]
  expect amounts_in("5+ T {each("M+ +", "M+ MR +", "x1+", "x1= +", "5+")}") == [[5], [5]]
  expect amounts_in("5+ T S +") == [[5], [0]]
}

test "a total with no entries is no pile, even if it's carried" {
  expect amounts_in("T + T +").is_empty()
  expect amounts_in("5+ T T + 1+") == [[5], [1]]
}

test "a pile's rounding is that of all of its totals" {
  expect piles_of("UP D0 .1+ T + .1+ T + .1+").map(pile => (pile.total, pile.rounding))
    == [(3, 2.7)]
  expect piles_of("1.5+ T D0 +").map(pile => (pile.total, pile.rounding)) == [(2, 0.5)]
  expect piles_of("1.5+ T D0").map(pile => (pile.total, pile.rounding)) == [(1.5, 0)]
}

test "a total that doesn't fit is refused" {
  expect piles_of("999999999999.999+") fails TotalOverflow {}
  expect merge(piles_of("999999999999+ T 1+ T")) fails TotalOverflow {}
}

test "a total that only just fits isn't refused" {
  expect merge(piles_of("D6 999999999999+ T .999999+")).total == 999_999_999_999.999999
  expect merge(piles_of("999999999999+ T + T + T")).total == 999_999_999_999
  expect merge(piles_of("CUT 999999999999.999-")).total == -999_999_999_999.99
}

test "a total that fits isn't refused for the order of its piles" {
  expect merge(piles_of("999999999999+ T 5- T 1+ T")).total == 999_999_999_995
  expect merge(piles_of("999999999999+ T 1+ T 5- T")).total == 999_999_999_995
}

test "piles may add up to more than an Int holds on the way" {
  large = "999999999999+ T ".repeat(10)
  expect merge(piles_of("{large} {large.replace("+", "-")} 1+")).total == 1
  expect merge(piles_of(large)) fails TotalOverflow {}
}

test "a line is entered just when it's in a pile" (pressed: List<Key>, rest: List<Key>) {
  ran = tape.run(runnable(pressed + [:total, :non_add, :post(:plain(none), :add)] + rest))
  piles = split(ran) catch _ { return }
  amounts = List.filled_by(ran.lines.size, at => entered(ran.lines[at], ran.lines[..at]))
  entries = piles.flat_map(pile => pile.entries)
  expect entries.all(entry => amounts[entry.line - 1] == entry.amount)
  expect entries.size == amounts.count(value => value is not none)
}
