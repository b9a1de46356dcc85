import random
import ./samples { run_keys }

// The line of the second tape that goes with each line of the first, or 0.
fn aligned(first: Str, second: Str) -> List<Int> {
  partners(entries(first), entries(second)).map(partner => partner.map(at => at + 1) else 0)
}

fn entries(typed: Str) -> List<Entry> { piles.merge(piles.split(run_keys(typed))).entries }

test "equal amounts are paired, in any order" {
  expect aligned("1+ 2+ 3+", "1+ 3+") == [1, 0, 2]
  expect aligned("1+ 2+ 3+ 4+", "3+ 1+ 4+ 2+") == [2, 4, 1, 3]
  expect aligned("45+ 54+ 7+", "54+ 45+ 7+") == [2, 1, 3]
  expect aligned("", "1+") == []
  expect aligned("1+", "") == [0]
}

test "equal amounts with just the same note pair first, and the rest by their order" {
  expect aligned("5+ #a\n1+ 5+ #b", "5+ #b\n1+ 5+ #a\n2+") == [3, 2, 1]
  expect aligned("1+ 5+ #a\n2+ 5+ #a\n3+", "1+ 2+ 5+ #a\n3+") == [1, 0, 2, 3, 4]
  expect aligned("1+ 5+ 2+", "1+ 5+ #a\n2+ 5+") == [1, 2, 3]
  expect aligned("1+ 5+ #a\n2+", "1+ 5+ #b\n2+ 5+ #A") == [1, 2, 3]
  expect aligned("5+ #a", "6+ #a\n5+ #b") == [2]
}

test "a slip is looked for in the same place first, and then anywhere" {
  expect aligned("45+ 1+ 2+ 450+", "1+ 2+ 4.5+") == [0, 1, 2, 3]
  expect aligned("45+ 1+ 2+", "1+ 2+ 54+") == [3, 1, 2]
}

test "other amounts are paired only if they fill the same place" {
  expect aligned("1+ 28.17+ 3+", "1+ 28.47+ 3+") == [1, 2, 3]
  expect aligned("1+ 2+ 3+ 28.17+ 4+", "4+ 28.47+ 3+ 2+ 1+") == [5, 4, 3, 2, 1]
  expect aligned("28.17+ 1+ 3+", "1+ 3+ 28.47+") == [0, 1, 2]
}

test "a double entry isn't taken for a slip elsewhere" {
  expect aligned("5+ 5+ 1+ 2+", "5+ 1+ 2+ 50+").count(line => line == 0) == 1
}

test "the same calculation is paired, whatever it came to" {
  expect aligned("100+ 7+ 8%+", "100+ 8%+") == [1, 0, 2]
}

test "amounts in the same place are one receipt if they're under 0.10 apart" {
  expect aligned("12+ 3+ 21.099999+", "12.099999+ 3+ 21+") == [1, 2, 3]
  expect aligned("12+ 3+ 21.10+", "12.10+ 3+ 21+") == [3, 2, 1]
  expect aligned("20+ 50+", "50.01+ 20.01+") == [2, 1]
  expect aligned("10+ 0.85+ 8%+", "10+ 8%+ 3+") == [1, 2, 3]
}

test "a place is counted from the paired entries around it, or from the ends of the piles" {
  expect aligned("3+ 5+ #a\n12.34+ 9+", "3+ 5+ #b\n5+ #a\n12.35+ 9+") == [1, 3, 4, 5]
  expect aligned("1+ 2+ 12.34+ 3+ 4+", "3+ 4+ 12.35+ 1+ 2+") == [4, 5, 3, 1, 2]
}

test "equal amounts are paired before near ones" {
  expect aligned("5+ 5.01+ 7+ 8+", "5.01+ 5+ 7+ 8+") == [2, 1, 3, 4]
}

test "a near amount isn't paired if it has moved, or is beside an omission or its twin" {
  expect aligned("3+ 12.34+ 61.07+ 7+", "7+ 3+ 61.07+ 12.35+") == [2, 0, 3, 1]
  expect aligned("3+ 12.34+ 61.07+ 7+", "3+ 12.35+ 7+") == [1, 0, 0, 3]
  expect aligned("3+ 7.50+ 7.50+ 9+", "3+ 7.50+ 7.51+ 9+") == [1, 2, 0, 4]
}

// Many of these are one slip from another, either as they are or a few cents out.
const prices = [1995, 9193, 525, 625, 1234, 2135, 4500, 5400, 450, -450, -4502]

// An entry on both tapes, in cents.
data Place { first: Int?, second: Int? }

fn keyed(cents: [Int]) -> Text {
  cents
    .map(
      value => "{value.abs() / 100}.{(value.abs() % 100).zero_pad(2)}{if value < 0 { "-" } else { "+" }}"
    )
    .join(" ")
}

// Prices come up again, but not side by side, where one would be taken for a double entry.
fn drawn_places(edit rng: random.Rng, offered: [Int]) -> List<Place> {
  var drawn = List.filled_by(rng.below(9), _ => offered[rng.below(offered.size)])
  drawn.dedup()
  drawn.map(price => a_little_out(edit rng, price))
}

fn a_little_out(edit rng: random.Rng, price: Int) -> Place {
  Place { first: price, second: price + [0, 0, 0, 1, 1, -1, -2, 9, -9][rng.below(9)] }
}

// In either order, and whichever tape is first, the amounts that are paired are those of a place.
fn expect_paired_by_place(places: [Place]) {
  first = places.filter_map(place => place.first)
  var second = places.filter_map(place => place.second)
  expected = places.filter_map(place => (try place.first, try place.second)).sorted()
  for _ in 0..2 {
    expect paired_cents(first, second).sorted() == expected
    expect paired_cents(second, first).map(((b, a)) => (a, b)).sorted() == expected
    second.reverse()
  }
}

fn paired_cents(first: [Int], second: [Int]) -> List<(Int, Int)> {
  var pairs = List<(Int, Int)>()
  for at, line in aligned(keyed(first), keyed(second)) {
    if line > 0 { pairs.push((first[at], second[line - 1])) }
  }

  pairs
}

test "receipts that are a few cents out are paired, however often a price comes up" (seed: u64) {
  var rng = random.new(seed)
  for _ in 0..10 {
    expect_paired_by_place(drawn_places(edit rng, prices[..2 + rng.below(10)]))
  }
}

test "receipts that are a few cents out are paired, with omissions elsewhere" (seed: u64) {
  var rng = random.new(seed), drawn: List<Int> = copy prices[..]
  rng.shuffle(edit drawn)
  var places = drawn[..rng.below(9)].map(price => a_little_out(edit rng, price))
  at = rng.below(places.size + 1)
  omission: List<Place> = [
    Place { first: 77700, second: 77700 },
    Place { first: 88800, second: none },
    Place { first: 66600, second: 66600 },
  ]

  expect_paired_by_place(places[..at] + omission + places[at..])
}

test "the same keys pair below a pair, even if that's paired by its keys too" {
  expect aligned("300+ 2%+ T 45+ 8%+ 2%+ T", "70+ 8%+ S 2%+ T") == [0, 0, 0, 2, 3]
  expect aligned("300+ 8%+ T 45+ 8%+ T", "70+ 8%+ T") == [0, 2, 0, 0]
}

// What became of a pile's two receipts on the second tape.
type Fate = missing | untaxed | last_slipped | first_omitted

const endings: List<Text> = ["8%+", "S 8%+", "8%+ 3%-", "x2+ 8%+ 8%+"]

// No two of these piles have amounts that are equal, near or one slip apart.
const taxed_piles = [(113, 307), (1039, 4561), (17203, 52877), (210011, 693407)]

test "whichever piles are missing or moved, each tax goes with its own pile's" (seed: u64) {
  var rng = random.new(seed), first = List<Text>(), second = List<Text>()
  for number, (top, last) in taxed_piles {
    // The notes only mark which lines belong together, since they pair no unequal amounts.
    keys = endings[rng.below(endings.size)].words().list()
    ending = List.filled_by(keys.size, at => "{keys[at]} #{number}.{at}\n").join("")
    first.push("{top}+ {last}+ {ending} T")
    match Fate.all[rng.below(Fate.all.size)] {
      :missing => {}
      :untaxed => second.push("{top}+ {last}+ T")
      :last_slipped => second.push("{top}+ {last}0+ {ending} T")
      :first_omitted => second.push("{last}+ {ending} T")
    }
  }

  if each(false, true) { rng.shuffle(edit second) }
  if each(false, true) { swap(edit first, edit second) }
  (a, b) = (entries(first.join(" ")), entries(second.join(" ")))
  for at, partner in partners(a, b) {
    if a[at].note.is_empty() { continue }
    expect partner == b.find_where(entry => entry.note == a[at].note)
  }
}
