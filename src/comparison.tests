import random
import ./amount { Keyed }
import ./rounding { Direction }
import ./samples { run_keys }
import ./slips

fn compare_typed(first: Str, second: Str) -> Comparison {
  compare(run_keys(first), run_keys(second))
}

fn differences(comparison: Comparison) -> List<List<Money>> {
  comparison.sections.map(
    section => section.rows.filter(row => row.is_discrepancy()).map(row => row.difference())
  )
}

test "discrepancies are listed in the order of the tapes" {
  expect differences(compare_typed("1+ 2+ 45+ 3+ 8- T", "7+ 1+ 6+ 2+ 54+ 3+ T")) == [[7, 6, 9, 8]]
  expect differences(compare_typed("0+ 1+", "1+")) == [[0]]
}

test "rounding is a discrepancy of its own" {
  expect differences(compare_typed("1.005+ T", "CUT 1.005+ T")) == [[-0.01]]
}

test "a receipt in the wrong pile is noticed, unless the piles can't be matched up" {
  expect differences(compare_typed("1+ 2+ T 3+ T", "1+ T 2+ 3+ T")) == [[-2], [2]]
  expect differences(compare_typed("1+ 2+ T 3+ T", "1+ 2+ 3+ T")) == [[]]
}

// These few amounts are often equal, or one slip apart.
table Receipt | keys: Str {
  plain       | "45+"
  swapped     | "54+"
  slipped     | "4.5+"
  credit      | "45-"
  fine        | ".005+"
  zero        | "0+"
  product     | "1.5x3+"
}

type Step = receipt(Receipt) | total | switch(Direction)

fn typed_steps(steps: [Step]) -> Text {
  steps
    .map(step => match step {
      :receipt(receipt) => receipt.keys
      :total => "T"
      :switch(direction) => direction.key
    })
    .join(" ")
}

test "every entry is in just one row, and the rows add up" (first: List<Step>, second: List<Step>) {
  comparison = compare_typed(typed_steps(first), typed_steps(second))
  for section in comparison.sections {
    expect section.rows.filter_map(row => if row is :pair(entry, _) | :only_first(entry) {
      entry
    } else {
      none
    }) == section.first.entries

    expect section.rows
        .filter_map(row => if row is :pair(_, entry) | :only_second(entry) { entry } else { none })
        .sorted_by(entry => entry.line)
      == section.second.entries
  }

  expect differences(comparison).sum(listed => listed.sum())
    == comparison.second_total - comparison.first_total
}

test "the same receipts in another order are no discrepancy" (receipts: List<Receipt>, seed: u64) {
  var shuffled = receipts.map(receipt => receipt.keys), rng = random.new(seed)
  in_order = shuffled.join(" ")
  rng.shuffle(edit shuffled)
  expect differences(compare_typed(in_order, shuffled.join(" "))).all(listed => listed.is_empty())
}

type Small = Keyed where it <= 1_000_000

// Some amounts come up many times, and others are one slip from them.
test "an extra receipt is the only discrepancy in a shuffled pile" (
  receipts: List<Receipt>,
  others: List<Small>,
  extra: Receipt,
  seed: u64,
) {
  var keyed: List<Text> =
    receipts.map(receipt => "{receipt.keys}") + others.map(value => "{value}+")
  in_order = "D6 1+ {keyed.join(" ")} T"
  keyed += ["1+", extra.keys]
  var rng = random.new(seed)
  rng.shuffle(edit keyed)
  expect differences(compare_typed(in_order, "D6 {keyed.join(" ")} T"))
    == differences(compare_typed("D6", "D6 {extra.keys}"))
}

fn receipt_amount(receipt: Receipt) -> Amount {
  piles.split(run_keys(receipt.keys))[0].entries[0].amount
}

fn discrepancies(first: [Receipt], second: [Receipt]) -> List<Row> {
  compare_typed(
    "{first.map(receipt => receipt.keys).join(" ")} D6 T",
    "{second.map(receipt => receipt.keys).join(" ")} D6 T",
  ).sections[0].rows.filter(row => row.is_discrepancy())
}

test "one slip is one discrepancy, however many receipts are equal" (receipts: List<Receipt>) {
  is_turned_over = each(false, true)
  for at, right in receipts {
    for wrong in Receipt.all {
      if slips.between(receipt_amount(right), receipt_amount(wrong)) is none { continue }
      var keyed = copy receipts
      keyed[at] = wrong
      if is_turned_over { keyed.reverse() }
      found = discrepancies(receipts, keyed)
      expect found is [:pair(_, _)]
      [:pair(first, second)] = found else panic("this was just tested")
      expect (first.amount, second.amount) == (receipt_amount(right), receipt_amount(wrong))

      // A pile that's turned over may read as well forward, with the slip on another line.
      if not is_turned_over { expect (first.line, second.line) == (at + 1, at + 1) }
    }
  }
}

// The ways to go on to a new page, if this one is full.
table PageBreak | keys: Str {
  stays         | ""
  carries       | "T +"
  noted         | "T #page 1\n# page 2\n+ #brought forward\n"
  switched      | "T CUT D4 MC +"
  checked       | "S T + S"
  carries_twice | "T + T +"
}

// No total is rounded here, so each has to be just its receipts.
test "wherever totals are carried, each receipt counts once" (
  drawn: List<List<(Receipt, PageBreak)>>,
) {
  set_time_limit(120s)
  paged = drawn.map(pile => pile.map(((receipt, then)) => "{receipt.keys} {then.keys}").join(" "))
  unpaged = drawn.map(pile => pile.map(((receipt, _)) => receipt.keys).join(" "))
  found = compare_typed("D6 {paged.join(" T ")} {each("", "T")}", "D6 {unpaged.join(" T ")}")
  receipts = drawn
    .filter(pile => not pile.is_empty())
    .map(pile => pile.map(((receipt, _)) => receipt_amount(receipt)))
  expect found.sections.map(section => section.first.entries.map(entry => entry.amount)) == receipts
  expect found.first_total == receipts.sum(pile => pile.sum())
  expect found.discrepancy_count() == 0
}

table Note | text: Str {
  blank    | ""
  bus      | "bus"
  stamps   | "stamps"
  capitals | "Bus"
}

data Noted { receipt: Receipt, note: Note }

fn Noted.is_like(self, other: Noted?) -> Bool {
  other is some(known)
    and @note == known.note
    and receipt_amount(@receipt) == receipt_amount(known.receipt)
}

// The lines that each discrepancy names on the two tapes, with 0 for none.
fn blamed_lines(first: [Noted], second: [Noted]) -> List<(Int, Int)> {
  found = compare_typed(typed_with_notes(first), typed_with_notes(second))
  found.sections.flat_map(section => section.rows).filter_map(row => match row {
    :pair(entry, partner) if row.is_discrepancy() => (entry.line, partner.line)
    :only_first(entry) => (entry.line, 0)
    :only_second(entry) => (0, entry.line)
    else => none
  })
}

fn typed_with_notes(pile: [Noted]) -> Text {
  pile.map(noted => "{noted.receipt.keys} #{noted.note.text}\n").join("")
}

test "just the surplus of a receipt with a note can be blamed" (
  first: List<Noted>,
  second: List<Noted>,
) {
  blamed = blamed_lines(first, second)
  for noted in first.filter(each => each.note is not :blank) {
    surplus = first.count(each => noted.is_like(each)) - second.count(each => noted.is_like(each))
    expect blamed.count(((line, _)) => noted.is_like(first.get(line - 1))) <= max(surplus, 0)
    expect blamed.count(((_, line)) => noted.is_like(second.get(line - 1))) <= max(-surplus, 0)
  }
}

test "one slip is one discrepancy, whatever the notes are" (notes: List<Note>, spot: u8) {
  first = (notes + [:bus]).map(note => Noted { receipt: :plain, note })
  var second = copy first
  second[spot % first.size].receipt = :swapped
  if each(false, true) { second[spot % first.size].note = :blank }
  if each(false, true) { second.reverse() }
  expect blamed_lines(first, second).size == 1
}

test "notes that the tapes don't share change no pairing" (
  first: List<Receipt>,
  second: List<Noted>,
) {
  bare = first.map(receipt => Noted { receipt, note: :blank })
  expect blamed_lines(bare, second)
    == blamed_lines(bare, second.map(noted => Noted { ..noted, note: :blank }))
}
