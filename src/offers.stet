// Settles what a night costs, from all that the sheet says about it.
import ./figures { Figure, Money }
import ./nights { Nights }

pub type Content =
  | price(Figure)
  | withheld(Text)  // The hotel says that there's no price, as in "closed".
  | blank
  | unclear(Text)  // This holds the reason.

// What the sheet says, and where. `place` names the cell or the footnote, and any marks that
// carried the content from there.
pub data Source { content: Content, line: Int, place: Text }

pub type Kind =
  | cell(season: Int)
  | footnote(marked_seasons: List<Int>)
  | doubt  // A footnote that can't be followed, and so might override anything that it reaches.

// One thing that the sheet says about some nights in one room. `rooms` has every room that the
// same mark reaches.
pub data Offer { source: Source, kind: Kind, nights: Frozen<Nights>, rooms: Frozen<Set<Int>> }

pub table Problem | label: Str    | needs_query: Bool {
  conflict        | "conflict"    | true
  unclear         | "unclear"     | true
  blank           | "blank"       | true
  not_offered     | "not offered" | false
  no_season       | "no season"   | false
}

pub type Rate = priced(Money) | unpriced(Problem)

// `sources` has every mark that no other overrides.
pub data Verdict { rate: Rate, sources: List<Source> }

pub fn Source.amount(self) -> Money? {
  if @content is :price(figure) { figure.amount } else { none }
}

// The sizes are compared first because that's quick, and settles an offer against itself.
fn Offer.is_narrower(self, other: Offer) -> Bool {
  (@rooms.size, @nights.size) < (other.rooms.size, other.nights.size)
    and other.rooms.has_all(@rooms)
    and @nights.is_within(other.nights)
}

// Two offers are equally specific if neither overrides the other.
fn Offer.overrides(self, other: Offer) -> Bool {
  match (@kind, other.kind) {
    (_, :doubt) | (:cell(_), :footnote(_)) => false
    (:doubt, _) => true
    (:footnote(marked), :cell(season)) => marked.has(season) or @nights.is_within(other.nights)
    (:footnote(_), :footnote(_)) | (:cell(_), :cell(_)) => @is_narrower(other)
  }
}

// The order in which marks are typed never breaks a tie, since two offers can't both win.
pub proof fn one_winner(a: Offer, b: Offer) { claim not (a.overrides(b) and b.overrides(a)) }

// Says whether the offer reaches the night, and nothing that reaches the night overrides it.
spec fn stands(offer: Offer, offers: [Offer], night: Int) -> Bool {
  offer.nights.has(night)
    and every other in offers { not (other.nights.has(night) and other.overrides(offer)) }
}

spec fn prints(source: Source, amount: Money) -> Bool {
  source.content is :price(figure) and figure.amount == amount
}

pub fn decide(offers: [Offer], night: Int) -> Verdict {
  // The sources are the offers that stand, and no others.
  claim every offer in offers {
    if stands(offer, offers, night) { result.sources.has(offer.source) }
  }

  claim every source in result.sources {
    any offer in offers { stands(offer, offers, night) and offer.source == source }
  }

  // A rate has a source, and is the number that each of its sources prints.
  claim if result.rate is :priced(amount) {
    result.sources.size > 0 and every source in result.sources { prints(source, amount) }
  }

  // A blank, or anything else that isn't a price, is never priced.
  claim every offer in offers {
    if stands(offer, offers, night) and offer.source.content is not :price(_) {
      result.rate is :unpriced(_)
    }
  }

  // Equally specific marks that differ are reported as a conflict.
  claim every a in offers {
    every b in offers {
      if stands(a, offers, night)
          and stands(b, offers, night)
          and a.source.content is :price(x)
          and b.source.content is :price(y)
          and x.amount != y.amount {
        result.rate == :unpriced(:conflict)
      }
    }
  }

  // A night whose sources agree on a price gets it.
  claim every amount: Money {
    if result.sources.size > 0 and every source in result.sources { prints(source, amount) } {
      result.rate == :priced(amount)
    }
  }

  reaching = offers.filter(offer => offer.nights.has(night))
  standing = reaching.filter(offer => not reaching.any(other => other.overrides(offer)))
  sources = standing.map(offer => offer.source)
  Verdict { rate: agreed_rate(sources), sources }
}

fn agreed_rate(sources: [Source]) -> Rate {
  if sources.is_empty() { return :unpriced(:no_season) }
  amounts = sources.filter_map(source => source.amount())
  if amounts.first() is some(amount) {
    if amounts.any(other => other != amount) { return :unpriced(:conflict) }
    if sources.all(source => source.content is :price(_)) { return :priced(amount) }
    if sources.any(source => source.content is :withheld(_)) { return :unpriced(:conflict) }
  }

  if sources.any(source => source.content is :unclear(_)) { return :unpriced(:unclear) }
  if sources.any(source => source.content is :blank) { return :unpriced(:blank) }
  :unpriced(:not_offered)
}
