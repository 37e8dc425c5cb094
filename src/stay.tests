import time
import ./sheet { Sheet }

// Prices the nights of July 2027 from `first` to `last`, in a room that costs 100 until the 20th.
fn july(footnote: Str, first: Int, last: Int) -> Quote {
  unfolded = Sheet.read("Room | 1-20 Jul 2027\nTwin | 100*\n* {footnote}", reads_terms: true)
  before = (time.Date.of(2027, 6, 30) else panic("a date")).day_number()
  quote(unfolded.rooms[0], before + first, before + last + 1)
}

test "a stay's total is its rates and supplements" {
  expect july("2-3 Jul: +20.50; 4 Jul: +1", 1, 4).total == 442
}

test "the whole stay counts toward the minimum of each of its nights" {
  footnote = "5 Jul: min 3 nights"
  (first, last, total) = each((3, 5, 300), (5, 7, 300), (3, 4, 200), (6, 6, 100))
  expect july(footnote, first, last).total == Money.units(100 * total)
  short = july(footnote, each(4, 5), 5)
  expect short.total is none and short.shortfall == Shortfall { minimum: 3, line: 3 }
}

test "a short stay is told of its longest minimum, and the first typed if they tie" {
  footnote = "1 Jul: min 4 nights\n  3 Jul: min 5 nights\n  2 Jul: min 5 nights"
  expect july(footnote, 1, 3).shortfall == Shortfall { minimum: 5, line: 4 }
}

test "a minimum counts only on a priced night, but an unpriced night counts toward it" {
  expect july("min 3 nights", 20, 21).shortfall is not none
  expect july("min 3 nights", 20, 22).shortfall is none
  expect july("5 Jul: closed; 5 Jul: min 3 nights", 4, 5).shortfall is none
}

test "a cost that's too large to hold is refused" {
  expect july("+92233720368547758", 1, 1) fails CostTooLarge {}
}
