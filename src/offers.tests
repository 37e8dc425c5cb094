import ./nights { Span }

const footnote: Kind = :footnote(Marked { seasons: [0] })

fn offer(kind: Kind, printed: Str, first: Int, last: Int, rooms: [Int] = [0]) -> Offer {
  content: Content = match printed {
    "" => :blank
    "closed" => :withheld(printed)
    else => if Figure.read(printed) is some(figure) { :price(figure) } else { :unclear(printed) }
  }

  Offer {
    source: Source { content, line: 1, place: "" },
    kind,
    nights: Frozen.of(Nights.of([Span { first, last }])),
    rooms: Frozen.of(Set.of(rooms)),
  }
}

// The order of the offers never matters.
fn rate_on(night: Int, offers: [Offer]) -> Rate {
  rate = decide(offers, night).rate
  expect decide(offers.reversed(), night).rate == rate
  rate
}

test "a footnote overrides its cell on its own nights" {
  offers = [offer(:cell(0), "100", 1, 30), offer(footnote, "150", 10, 12)]
  expect rate_on(each(1, 9, 13, 30), offers) == :priced(100)
  expect rate_on(each(10, 12), offers) == :priced(150)
  expect rate_on(each(0, 31), offers) == :unpriced(:no_season)
}

test "footnotes that overlap conflict, unless they agree or one is inside the other" {
  wide = offer(footnote, "150", 10, 20, rooms: [0, 1])
  expect rate_on(20, [wide, offer(footnote, "170", 20, 25)]) == :unpriced(:conflict)
  expect rate_on(20, [wide, offer(footnote, "170", 10, 20, [0, 1])]) == :unpriced(:conflict)
  expect rate_on(20, [wide, offer(footnote, "170", 20, 20, [0, 2])]) == :unpriced(:conflict)
  expect rate_on(20, [wide, offer(footnote, "150.00", 20, 25)]) == :priced(150)
  expect rate_on(20, [wide, offer(footnote, "170", 20, 20, [0, 1])]) == :priced(170)
  expect rate_on(20, [wide, offer(footnote, "170", 10, 20)]) == :priced(170)
}

test "a season inside another wins, even if it's blank" {
  summer = offer(:cell(0), "100", 1, 30)
  expect rate_on(11, [summer, offer(:cell(1), "200", 10, 12)]) == :priced(200)
  expect rate_on(11, [summer, offer(:cell(1), "", 10, 12)]) == :unpriced(:blank)
}

test "seasons that share a night have to agree on it" {
  summer = offer(:cell(0), "100", 1, 30)
  expect rate_on(30, [summer, offer(:cell(1), "100", 30, 40)]) == :priced(100)
  expect rate_on(30, [summer, offer(:cell(1), each("90", "closed"), 30, 40)])
    == :unpriced(:conflict)
  expect rate_on(30, [summer, offer(:cell(1), "", 30, 40)]) == :unpriced(:blank)
  expect rate_on(30, [summer, offer(:cell(1), "9O", 30, 40)]) == :unpriced(:unclear)
}

test "a footnote on one season doesn't override a narrower season" {
  seasons = [offer(:cell(0), "100", 1, 30), offer(:cell(1), "200", 10, 12)]
  expect rate_on(11, seasons + [offer(footnote, "120", 5, 25)]) == :unpriced(:conflict)
  expect rate_on(11, seasons + [offer(footnote, "120", 11, 11)]) == :priced(120)
}

test "nothing overrides a doubt" {
  offers = [offer(:doubt, "?", 1, 30, rooms: [0, 1]), offer(footnote, "150", 10, 10)]
  expect rate_on(10, offers) == :unpriced(:unclear)
}
