// With so few nights, generated spans often touch and overlap.
type Near = Int where 0 <= it <= 20

fn build(ends: [(Near, Near)]) -> Nights {
  Nights.of(ends.map(((a, b)) => Span { first: min(a, b), last: max(a, b) }))
}

fn listed(ends: [(Near, Near)], night: Int) -> Bool {
  ends.any(((a, b)) => a <= night <= b or b <= night <= a)
}

test "sets of nights agree with a test of each night" (
  a: List<(Near, Near)>,
  b: List<(Near, Near)>,
) {
  left = build(a)
  right = build(b)
  var is_within = true, is_same = true, size = 0
  for night in -1..=21 {
    (in_left, in_right) = (listed(a, night), listed(b, night))
    expect left.has(night) == in_left
    expect Nights.of(left.spans + right.spans).has(night) == (in_left or in_right)
    expect left.intersection(right).has(night) == (in_left and in_right)
    expect left.without(right).has(night) == (in_left and not in_right)
    if in_left { size += 1 }
    if in_left and not in_right { is_within = false }
    if in_left != in_right { is_same = false }
  }

  expect left.size == size
  expect left.is_within(right) == is_within
  expect (left == right) == is_same
}

test "Fridays and Saturdays are picked out" {
  // Night 0 is Thursday 1 January 1970.
  expect build([(0, 8)]).on_weekdays([5, 6]) == build([(1, 2), (8, 8)])
}
