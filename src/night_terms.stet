// Adds supplements and minimum stays to a night, once its rate is settled.
import ./nights { Nights }
import ./offers { Offer, Reach, Term, Verdict, lies_strictly_inside, stands }

// A term as it reaches one room, where its footnote is marked on `seasons`. It's no Offer, so it
// has no say in a night's rate.
pub data RoomTerm {
  term: Term,
  seasons: List<Int>,
  nights: Frozen<Nights>,
  rooms: Frozen<Set<Int>>,
}

fn RoomTerm.reach(self) -> Reach { Reach { nights: @nights, rooms: @rooms } }

spec fn supplements_on(terms: [RoomTerm], night: Int) -> [RoomTerm] {
  terms.filter(each => each.nights.has(night) and each.term.demand is :supplement(_))
}

// Says whether the sheet fails to say what adds up on a priced night.
spec fn is_disputed(room_offers: [Offer], terms: [RoomTerm], night: Int) -> Bool {
  supplements = supplements_on(terms, night)
  supplements.size > 1
    or (supplements.size == 1 and any offer in room_offers {
      stands(offer, room_offers, night)
        and not (offer.kind is :cell(season) and supplements[0].seasons.has(season))
    })
}

// Says whether this is a minimum that reaches the night, and no narrower one does.
spec fn is_left(minimum: RoomTerm, terms: [RoomTerm], night: Int) -> Bool {
  minimum.nights.has(night) and minimum.term.demand is :minimum(_) and every other in terms {
    not (other.nights.has(night)
      and other.term.demand is :minimum(_)
      and lies_strictly_inside(other.reach(), minimum.reach()))
  }
}

// Says whether both are minimums, and `a` is longer, or is as long and isn't on a later line.
pub spec fn outranks(a: Term, b: Term) -> Bool {
  a.demand is :minimum(x) and b.demand is :minimum(y) and (x > y or (x == y and a.line <= b.line))
}

// `terms` are in the order typed.
pub fn settle(room_offers: [Offer], terms: [RoomTerm], night: Int) -> Verdict {
  spec plain = offers.decide(room_offers, night)

  // A term never changes a rate to another number, or prices a night that had no price.
  claim if result.rate is :priced(_) { result.rate == plain.rate }
  claim result.sources == plain.sources

  // An unpriced night stays as it is, and has no terms.
  claim if plain.rate is :unpriced(_) { result.rate == plain.rate and result.terms.is_empty() }

  // A priced night is a conflict just when the sheet doesn't say what adds up.
  claim if plain.rate is :priced(_) {
    result.rate
      == if is_disputed(room_offers, terms, night) { :unpriced(:conflict) } else { plain.rate }
  }

  // It cites each supplement that reaches it, in order, and then its minimum if it's still priced.
  claim if plain.rate is :priced(_) {
    result.terms
      == supplements_on(terms, night).map(each => each.term)
        + if result.rate is :priced(_) and minimum_on(terms, night) is some(term) {
          [term]
        } else {
          []
        }
  }

  verdict = offers.decide(room_offers, night)
  if terms.is_empty() or verdict.rate is :unpriced(_) { return verdict }

  supplements = terms.filter(each => each.nights.has(night) and each.term.demand is :supplement(_))
  var cited = supplements.map(each => each.term)
  if not adds_up(supplements, room_offers, night) {
    return Verdict { rate: :unpriced(:conflict), sources: verdict.sources, terms: cited }
  }

  if minimum_on(terms, night) is some(minimum) { cited.push(minimum) }
  Verdict { ..verdict, terms: cited }
}

// Two nights that the same offers and terms reach have one verdict.
pub proof fn same_verdict(room_offers: [Offer], terms: [RoomTerm], a: Int, b: Int) {
  require room_offers.size <= Size.max_items(), terms.size <= Size.max_items()
  require every offer in room_offers { offer.nights.has(a) == offer.nights.has(b) }
  require every each in terms { each.nights.has(a) == each.nights.has(b) }
  claim settle(room_offers, terms, a) == settle(room_offers, terms, b)

  offers.same_verdict(room_offers, a, b)
}

// One supplement may be charged, and only on top of the cells that it's marked on.
fn adds_up(supplements: [RoomTerm], room_offers: [Offer], night: Int) -> Bool {
  [only] = supplements else return supplements.is_empty()
  offers.standing_offers(room_offers, night)
    .all(offer => offer.kind is :cell(season) and only.seasons.has(season))
}

fn minimum_on(terms: [RoomTerm], night: Int) -> Term? {
  // The narrower of two minimums wins, and the longest of those that are left holds.
  claim if result is some(term) {
    any each in terms { is_left(each, terms, night) and each.term == term }
  }

  claim every each in terms {
    if is_left(each, terms, night) { result is some(term) and outranks(term, each.term) }
  }

  minimums = terms.filter(each => each.nights.has(night) and each.term.demand is :minimum(_))
  left = minimums.filter(each => not minimums.any(other => other.reach().is_narrower(each.reach())))
  prove every each in minimums {
    minimums.any(other => other.reach().is_narrower(each.reach())) != is_left(each, terms, night)
  }

  prove every each in left { is_left(each, terms, night) }
  candidates = left.map(each => each.term)
  prove every each in terms {
    if is_left(each, terms, night) { candidates.has(each.term) }
  }

  prove every at in 0..candidates.size { candidates[at] == left[at].term }
  prove every term in candidates {
    any each in terms { is_left(each, terms, night) and each.term == term }
  }

  longest_minimum(candidates)
}

// Returns the first typed if they tie.
pub fn longest_minimum(terms: [Term]) -> Term? {
  claim if result is some(longest) { longest.demand is :minimum(_) and terms.has(longest) }
  claim every term in terms {
    if term.demand is :minimum(_) { result is some(longest) and outranks(longest, term) }
  }

  terms
    .filter(term => term.minimum() is not none)
    .min_by(term => (-(term.minimum() else 0), term.line))
}
