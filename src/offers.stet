// Settles what a night costs, from all that the sheet says about it.
import ./figures { Figure, Money }
import ./nights { Nights, is_subset }

pub type Content =
  | price(Figure)
  | withheld(Text)  // The hotel says that there's no price, as in "closed".
  | blank
  | unclear(Text)  // This holds the reason.

// What the sheet says, and where. `place` names the cell or the footnote, and any marks that
// carried the content from there.
pub data Source { content: Content, line: Int, place: Text }

// The seasons that a footnote's marks reach in one room. `cells` has just those where the mark is
// on the room's cell, or is carried there.
pub data Marked { seasons: List<Int>, cells: List<Int> = [] }

pub type Kind =
  | cell(season: Int)
  | footnote(Marked)
  | doubt  // A footnote that can't be followed, and so might override anything that it reaches.

// One thing that the sheet says about some nights in one room. `rooms` has every room that the
// same mark reaches.
pub data Offer { source: Source, kind: Kind, nights: Frozen<Nights>, rooms: Frozen<Set<Int>> }
  where kind is not :doubt or source.content is :unclear(_)

// The nights that a mark reaches in one room, and every room that it reaches.
pub data Reach { nights: read Nights, rooms: read Set<Int> }

pub table Problem | label: Str    | needs_query: Bool {
  conflict        | "conflict"    | true
  unclear         | "unclear"     | true
  blank           | "blank"       | true
  not_offered     | "not offered" | false
  no_season       | "no season"   | false
}

pub type Rate = priced(Money) | unpriced(Problem)

pub type StayLength = Int where it >= 1

pub type Demand = supplement(Figure) | minimum(StayLength)

// What a footnote asks of a guest besides the rate, and where.
pub data Term { demand: Demand, line: Int, place: Text }

// `sources` has every mark that no other overrides. On a priced night, `terms` has its supplement
// and then its minimum. Otherwise it has only the supplements that made the night a conflict.
pub data Verdict { rate: Rate, sources: List<Source>, terms: List<Term> = [] }

pub fn Term.minimum(self) -> StayLength? {
  if @demand is :minimum(length) { length } else { none }
}

pub fn Source.amount(self) -> Money? {
  if @content is :price(figure) { figure.amount } else { none }
}

fn Offer.reach(self) -> Reach { Reach { nights: @nights, rooms: @rooms } }

spec fn lies_inside(inner: Reach, outer: Reach) -> Bool {
  is_subset(inner.nights, outer.nights) and every room in inner.rooms { outer.rooms.has(room) }
}

pub spec fn lies_strictly_inside(inner: Reach, outer: Reach) -> Bool {
  lies_inside(inner, outer) and not lies_inside(outer, inner)
}

// The rule in README.md and NOTES.md, in terms of which rooms and nights each offer reaches.
spec fn is_more_specific(a: Offer, b: Offer) -> Bool {
  opaque
  match b.kind {
    :doubt => false
    :footnote(_) =>
      a.kind is :doubt or (a.kind is :footnote(_) and lies_strictly_inside(a.reach(), b.reach()))
    :cell(season) => a.kind is :doubt
      or (a.kind is :footnote(marked)
        and if a.source.content is :price(_) and b.source.content is :withheld(_) {
          marked.cells.has(season)
        } else {
          marked.seasons.has(season) or is_subset(a.nights, b.nights)
        })
      or (a.kind is :cell(_) and lies_strictly_inside(a.reach(), b.reach()))
  }
}

proof fn compare_sizes(inner: Reach, outer: Reach) {
  require lies_inside(inner, outer)
  claim inner.rooms.size <= outer.rooms.size and inner.nights.size <= outer.nights.size
  claim (inner.rooms.size == outer.rooms.size and inner.nights.size == outer.nights.size)
    == lies_inside(outer, inner)

  nights.compare_sizes(inner.nights, outer.nights)
  pigeonhole(inner.rooms.keys(), room => room, outer.rooms.keys())
  if lies_inside(outer, inner) {
    pigeonhole(outer.rooms.keys(), room => room, inner.rooms.keys())
  }
}

// The sizes are compared first because that's quick, and settles a mark against itself.
pub fn Reach.is_narrower(self, other: Reach) -> Bool {
  claim result == lies_strictly_inside(self, other)

  proof {
    if lies_inside(self, other) { compare_sizes(self, other) }
  }

  (@rooms.size, @nights.size) < (other.rooms.size, other.nights.size)
    and other.rooms.has_all(@rooms)
    and @nights.is_within(other.nights)
}

fn Offer.is_footnote_price(self) -> Bool { @kind is :footnote(_) and @source.content is :price(_) }

fn Offer.is_closed_cell(self) -> Bool { @kind is :cell(_) and @source.content is :withheld(_) }

// Two offers are equally specific if neither overrides the other.
fn Offer.overrides(self, other: Offer) -> Bool {
  claim result == is_more_specific(self, other)

  match (@kind, other.kind) {
    (_, :doubt) | (:cell(_), :footnote(_)) => false
    (:doubt, _) => true
    (:footnote(marked), :cell(season)) => if @is_footnote_price() and other.is_closed_cell() {
      marked.cells.has(season)
    } else {
      marked.seasons.has(season) or @nights.is_within(other.nights)
    }
    (:footnote(_), :footnote(_)) | (:cell(_), :cell(_)) => @reach().is_narrower(other.reach())
  }
}

// The order in which marks are typed never breaks a tie, since two offers can't both win.
pub proof fn one_winner(a: Offer, b: Offer) { claim not (a.overrides(b) and b.overrides(a)) }

// Says whether the offer reaches the night, and nothing that reaches the night overrides it.
spec fn is_unbeaten(offer: Offer, offers: [Offer], night: Int) -> Bool {
  offer.nights.has(night) and every other in offers {
    not (other.nights.has(night) and is_more_specific(other, offer))
  }
}

// Says whether a cell doesn't offer the night, and an unbeaten footnote prices it.
spec fn is_closure_contested(offers: [Offer], night: Int) -> Bool {
  opaque
  (any cell in offers {
    cell.kind is :cell(_) and cell.source.content is :withheld(_) and cell.nights.has(night)
  })
    and any offer in offers {
      offer.kind is :footnote(_)
        and offer.source.content is :price(_)
        and is_unbeaten(offer, offers, night)
    }
}

// Says whether `a` is a footnote with no price, and `b` is a cell that isn't offered either.
spec fn repeats(a: Offer, b: Offer) -> Bool {
  a.kind is :footnote(_)
    and a.source.content is not :price(_)
    and b.kind is :cell(_)
    and b.source.content is :withheld(_)
}

// Says whether the offer has a say in the night's rate. Against a footnote's price, a closed cell
// has one even if another footnote repeats it.
pub spec fn stands(offer: Offer, offers: [Offer], night: Int) -> Bool {
  offer.nights.has(night) and every other in offers {
    if other.nights.has(night) and is_more_specific(other, offer) {
      repeats(other, offer) and is_closure_contested(offers, night)
    }
  }
}

// Says whether there's a closed cell, and a footnote's price that nothing overrides. Looking for
// the cell is quick, so it comes first.
fn contests_closure(reaching: [Offer]) -> Bool {
  reaching.any(offer => offer.is_closed_cell())
    and reaching.any(
      offer => offer.is_footnote_price() and not reaching.any(other => other.overrides(offer))
    )
}

proof fn contest_is_found(offers: [Offer], night: Int) {
  require offers.size <= Size.max_items()

  spec reaching = offers.filter(offer => offer.nights.has(night))
  claim contests_closure(reaching) == is_closure_contested(offers, night)

  prove every offer in reaching {
    reaching.any(other => other.overrides(offer)) != is_unbeaten(offer, offers, night)
  }
}

// A footnote that repeats a closed cell may itself be overridden, and that mustn't open the cell.
fn Offer.silences(self, other: Offer, is_contested: Bool) -> Bool {
  claim result == (is_more_specific(self, other) and not (repeats(self, other) and is_contested))

  is_closure = @kind is :footnote(_) and not @is_footnote_price()
  @overrides(other) and not (is_contested and is_closure and other.is_closed_cell())
}

// An offer only overrides one of a later rank, so overriding can't go round in a circle.
spec fn rank(offer: Offer) -> (Int, Int, Int) {
  level = match offer.kind {
    :doubt => 0
    :footnote(_) => 1
    :cell(_) => 2
  }

  (level, offer.rooms.size, offer.nights.size)
}

proof fn winner_ranks_first(a: Offer, b: Offer) {
  require is_more_specific(a, b)
  claim rank(a) < rank(b)

  if lies_inside(a.reach(), b.reach()) { compare_sizes(a.reach(), b.reach()) }
}

proof fn one_stands(offers: [Offer], night: Int, offer: Offer) {
  require offers.has(offer), offer.nights.has(night)
  decreases (rank(offer).0, rank(offer).1, rank(offer).2)
  claim any winner in offers {
    is_unbeaten(winner, offers, night) and rank(winner).0 <= rank(offer).0
  }

  if offers.find_where(other => other.nights.has(night) and is_more_specific(other, offer))
      is some(at) {
    winner_ranks_first(offers[at], offer)
    one_stands(offers, night, offers[at])
  }
}

spec fn prints(source: Source, amount: Money) -> Bool {
  source.content is :price(figure) and figure.amount == amount
}

// Returns the offers that have a say in the night's rate.
pub fn standing_offers(offers: [Offer], night: Int) -> List<Offer> {
  claim every offer in offers {
    if stands(offer, offers, night) {
      any kept in result { identical(kept, offer) }
    }
  }

  claim every kept in result {
    any offer in offers { identical(kept, offer) and stands(offer, offers, night) }
  }

  reaching = offers.filter(offer => offer.nights.has(night))
  is_contested = contests_closure(reaching)
  proof contest_is_found(offers, night)
  prove is_contested == is_closure_contested(offers, night)
  prove every offer in reaching {
    reaching.any(other => other.silences(offer, is_contested)) != stands(offer, offers, night)
  }

  reaching.filter(offer => not reaching.any(other => other.silences(offer, is_contested)))
}

pub fn decide(offers: [Offer], night: Int) -> Verdict {
  // The sources are the offers that stand, and no others.
  claim every offer in offers {
    if stands(offer, offers, night) { result.sources.has(offer.source) }
  }

  claim every source in result.sources {
    any offer in offers { stands(offer, offers, night) and offer.source == source }
  }

  // A rate has a source, and is the number that each of its sources prints.
  claim if result.rate is :priced(amount) {
    result.sources.size > 0 and every source in result.sources { prints(source, amount) }
  }

  // A blank, or anything else that isn't a price, is never priced.
  claim every offer in offers {
    if stands(offer, offers, night) and offer.source.content is not :price(_) {
      result.rate is :unpriced(_)
    }
  }

  // Equally specific marks that differ are reported as a conflict.
  claim every a in offers {
    every b in offers {
      if stands(a, offers, night)
          and stands(b, offers, night)
          and a.source.content is :price(x)
          and b.source.content is :price(y)
          and x.amount != y.amount {
        result.rate == :unpriced(:conflict)
      }
    }
  }

  // Only a night that the hotel plainly withholds passes as "not offered", which needs no query.
  claim (result.rate == :unpriced(:not_offered))
    == (result.sources.size > 0
      and every source in result.sources { source.content is :withheld(_) })

  // A night whose sources agree on a price gets it.
  claim every amount: Money {
    if result.sources.size > 0 and every source in result.sources { prints(source, amount) } {
      result.rate == :priced(amount)
    }
  }

  // Offers can't all override each other, so a night that any of them reaches isn't lost.
  claim (result.rate == :unpriced(:no_season))
    == every offer in offers { not offer.nights.has(night) }

  // No price gets past a footnote that can't be followed.
  claim every offer in offers {
    if offer.kind is :doubt and offer.nights.has(night) { result.rate == :unpriced(:unclear) }
  }

  proof {
    if offers.find_where(offer => offer.nights.has(night)) is some(at) {
      one_stands(offers, night, offers[at])
    }
  }

  standing = standing_offers(offers, night)
  sources = standing.map(offer => offer.source)
  prove every offer in offers {
    if stands(offer, offers, night) { sources.has(offer.source) }
  }

  prove every at in 0..sources.size { sources[at] == standing[at].source }
  prove every source in sources {
    any offer in offers { stands(offer, offers, night) and offer.source == source }
  }

  prove every doubt in offers {
    if doubt.kind is :doubt and doubt.nights.has(night) {
      every offer in offers {
        if stands(offer, offers, night) { offer.kind is :doubt }
      }
    }
  }

  prove every doubt in offers {
    if doubt.kind is :doubt and doubt.nights.has(night) {
      every source in sources { source.content is :unclear(_) }
    }
  }

  Verdict { rate: agreed_rate(sources), sources }
}

// An offer that's more specific than all the others on a night sets its rate.
pub proof fn most_specific_wins(offers: [Offer], night: Int, at: Size) {
  require at < offers.size, offers[at].nights.has(night)
  require every i in 0..offers.size {
    if i != at and offers[i].nights.has(night) { is_more_specific(offers[at], offers[i]) }
  }

  claim if offers[at].source.content is :price(figure) {
    decide(offers, night).rate == :priced(figure.amount)
  }

  prove every other in offers {
    not (is_more_specific(other, offers[at]) and is_more_specific(offers[at], other))
  }

  prove stands(offers[at], offers, night)
  prove every i in 0..offers.size {
    if stands(offers[i], offers, night) { i == at }
  }

  verdict = decide(offers, night)
  prove verdict.sources.has(offers[at].source)
  prove every source in verdict.sources { source == offers[at].source }
}

// The only two things that may put a price on a night that the cell doesn't offer.
spec fn may_open(offer: Offer, cell: Offer) -> Bool {
  cell.kind is :cell(season) and match offer.kind {
    :footnote(marked) => marked.cells.has(season) and offer.source.content is :price(_)
    :cell(_) => lies_strictly_inside(offer.reach(), cell.reach())
    :doubt => false
  }
}

// A closed room isn't sold, whatever else is marked on it.
pub proof fn closed_stays_closed(offers: [Offer], night: Int, at: Size) {
  require at < offers.size, offers[at].nights.has(night)
  require offers[at].kind is :cell(_), offers[at].source.content is :withheld(_)
  claim if decide(offers, night).rate is :priced(_) {
    any other in offers { other.nights.has(night) and may_open(other, offers[at]) }
  }

  // If any footnote reaches the night, then one is unbeaten, and a priced night has its price.
  if offers.find_where(other => other.nights.has(night) and other.kind is :footnote(_))
      is some(note) {
    one_stands(offers, night, offers[note])
  }
}

// Taking an offer away changes nothing on a night that it doesn't reach.
pub proof fn other_nights_are_unchanged(offers: [Offer], at: Size, night: Int) {
  require at < offers.size <= Size.max_items(), not offers[at].nights.has(night)
  claim decide(offers.without(at), night) == decide(offers, night)

  prove identical(
    offers.without(at).filter(offer => offer.nights.has(night)),
    offers.filter(offer => offer.nights.has(night)),
  )
}

// Two nights that the same offers reach have one verdict.
pub proof fn same_verdict(offers: [Offer], a: Int, b: Int) {
  require offers.size <= Size.max_items(),
    every offer in offers { offer.nights.has(a) == offer.nights.has(b) }
  claim decide(offers, a) == decide(offers, b)

  prove identical(
    offers.filter(offer => offer.nights.has(a)),
    offers.filter(offer => offer.nights.has(b)),
  )
}

fn agreed_rate(sources: [Source]) -> Rate {
  claim (result == :unpriced(:no_season)) == sources.is_empty()
  claim every amount: Money {
    (result == :priced(amount))
      == (sources.size > 0 and every source in sources { prints(source, amount) })
  }

  claim (result == :unpriced(:not_offered))
    == (sources.size > 0 and every source in sources { source.content is :withheld(_) })
  claim if sources.size > 0 and every source in sources { source.content is :unclear(_) } {
    result == :unpriced(:unclear)
  }

  claim every a in sources {
    every b in sources {
      if a.content is :price(x) and b.content is :price(y) and x.amount != y.amount {
        result == :unpriced(:conflict)
      }
    }
  }

  if sources.is_empty() { return :unpriced(:no_season) }
  amounts = sources.filter_map(source => source.amount())
  if amounts.first() is some(amount) {
    if amounts.any(other => other != amount) { return :unpriced(:conflict) }
    if sources.all(source => source.content is :price(_)) { return :priced(amount) }
    if sources.any(source => source.content is :withheld(_)) { return :unpriced(:conflict) }
  }

  if sources.any(source => source.content is :unclear(_)) { return :unpriced(:unclear) }
  if sources.any(source => source.content is :blank) { return :unpriced(:blank) }
  :unpriced(:not_offered)
}
