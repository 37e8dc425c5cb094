import ./figures { Figure }
import ./nights { Span }
import ./offers { Content, Demand, Kind, Marked, Source }

fn figure(printed: Str) -> Figure { Figure.read(printed) else panic("not a price") }

fn run_of(first: Int, last: Int) -> Frozen<Nights> { Frozen.of(Nights.of([Span { first, last }])) }

fn offer(kind: Kind, content: Content, first: Int, last: Int) -> Offer {
  Offer {
    source: Source { content, line: 1, place: "" },
    kind,
    nights: run_of(first, last),
    rooms: Frozen.of(Set.of([0])),
  }
}

fn summer() -> Offer { offer(:cell(0), :price(figure("100")), 1, 30) }

// The term is marked on season 0.
fn term(line: Int, demand: Demand, first: Int, last: Int, rooms: [Int] = [0]) -> RoomTerm {
  RoomTerm {
    term: Term { demand, line, place: "" },
    seasons: [0],
    nights: run_of(first, last),
    rooms: Frozen.of(Set.of(rooms)),
  }
}

fn plus(printed: Str) -> Demand { :supplement(figure(printed)) }

// Returns the night's rate, and the lines of its terms.
fn settled(night: Int, room_offers: [Offer], terms: [RoomTerm]) -> Text {
  verdict = settle(room_offers, terms, night)
  lines = verdict.terms.map(each => each.line)
  match verdict.rate {
    :priced(amount) => "{amount} {lines}"
    :unpriced(problem) => "{problem.name} {lines}"
  }
}

test "a night has the supplement and then the minimum that reach it" {
  terms = [term(5, :minimum(3), 10, 20), term(6, plus("25"), 5, 10)]
  expect [4, 5, 10, 11, 21].map(night => settled(night, [summer()], terms))
    == ["100.00 []", "100.00 [6]", "100.00 [6, 5]", "100.00 [5]", "100.00 []"]
}

test "an unpriced night stays as it is" {
  content = each(Content.blank, Content.withheld("closed"), Content.unclear("?"))
  room_offers = [offer(:cell(0), content, 1, 30)]
  terms = [term(5, :minimum(3), 1, 40), term(6, plus("25"), 1, 40), term(7, plus("9"), 10, 10)]
  night = each(9, 10, 31)
  expect settle(room_offers, terms, night) == offers.decide(room_offers, night)
}

test "two supplements conflict, even if they're equal or one is narrower" {
  second = term(7, plus(each("25", "9")), each(1, 10), 30)
  terms = [term(5, :minimum(3), 1, 30), term(6, plus("25"), 1, 30), second]
  expect settled(10, [summer()], terms) == "conflict [6, 7]"
}

test "a supplement conflicts with a footnote's price, or one from a season that it isn't on" {
  other = each(
    offer(:footnote(Marked { seasons: [0] }), :price(figure("100")), 10, 12),
    offer(:cell(1), :price(figure("150")), 10, 12),
    offer(:cell(1), :price(figure("100")), 10, 40),
  )
  terms = [term(6, plus("25"), 1, 30)]
  expect settled(10, [summer(), other], terms) == "conflict [6]"
  expect settled(9, [summer(), other], terms) == "100.00 [6]"
}

test "a supplement is charged where its season overrides one that it isn't on" {
  year = offer(:cell(1), :price(figure("80")), 1, 365)
  expect settled(10, [summer(), year], [term(6, plus("25"), 1, 30)]) == "100.00 [6]"
}

test "the narrower minimum wins, and then the longest, and then the first typed" {
  wide = term(5, :minimum(5), 10, 20, rooms: [0, 1])
  (other, line) = each(
    (term(6, :minimum(2), 20, 20, [0, 1]), 6),
    (term(6, :minimum(2), 10, 20), 6),
    (term(6, :minimum(2), 20, 25), 5),
    (term(6, :minimum(2), 20, 20, [0, 2]), 5),
    (term(6, :minimum(7), 20, 25), 6),
    (term(6, :minimum(5), 10, 20, [0, 1]), 5),
  )
  expect settled(20, [summer()], [wide, other]) == "100.00 [{line}]"
}
