// A room with all that the sheet says about it, and the runs of nights that this comes to.
import ./night_terms { RoomTerm }
import ./nights { Night, Nights, Span, covers }
import ./offers { Offer, Verdict }

pub data Room {
  name: Text,
  offers: List<Offer>,
  terms: List<RoomTerm>,  // In the order typed.
  remarks: List<Text>,    // The room's footnotes that change no price.
}

pub data Period { span: Span, verdict: Verdict }

pub fn Room.verdict(self, night: Int) -> Verdict { night_terms.settle(@offers, @terms, night) }

// Returns every night from the room's first offer to its last, in runs that have one verdict.
pub fn Room.periods(self) -> List<Period> {
  // Each night in a run has the verdict that a stay would give it.
  claim every period in result { @agrees_with(period) }

  // No night is skipped or listed twice, and a run only ends where the verdict changes.
  claim is_chain(result)

  // Every night that the sheet says anything about is listed.
  claim every night: Night {
    if @is_reached(night) {
      any period in result { period.span.holds(night) }
    }
  }

  // The list goes no further than those nights.
  claim result.is_empty()
    or (@is_reached(result[0].span.first) and @is_reached(result[result.size - 1].span.last))

  edges = @edges()
  proof last_edge_ends_an_offer(self, edges)
  var periods = List<Period>()
  for at in 1..edges.size {
    // The runs so far are right.
    invariant every period in periods { @agrees_with(period) }

    // They follow each other with no gaps.
    invariant is_chain(periods)
    invariant at == 1
      or (periods[0].span.first == edges[0]
        and periods[periods.size - 1].span.last == edges[at - 1] - 1)
    invariant at == 1 or every night in edges[0]..edges[at - 1] {
      any period in periods { period.span.holds(night) }
    }

    verdict = @verdict(edges[at - 1])
    last = edges[at] - 1
    prove every night in edges[at - 1]..=last { @verdict(night) == verdict } by {
      nothing_changes_between_edges(self, edges, at, night)
    }

    if edit periods.last() is some(previous) and previous.verdict == verdict {
      previous.span = Span { first: previous.span.first, last }
    } else {
      periods.push(Period { span: Span { first: edges[at - 1], last }, verdict })
    }
  }

  periods
}

pub spec fn Room.is_reached(self, night: Int) -> Bool {
  any offer in @offers { covers(offer.nights.spans, night) }
}

pub spec fn Room.agrees_with(self, period: Period) -> Bool {
  every night in period.span.first..=period.span.last { period.verdict == @verdict(night) }
}

spec fn is_chain(periods: [Period]) -> Bool {
  every at in 1..periods.size {
    periods[at].span.first == periods[at - 1].span.last + 1
      and periods[at].verdict != periods[at - 1].verdict
  }
}

// A verdict can only change where an offer or a term begins or ends. Returns those nights in order,
// as far as the offers go.
fn Room.edges(self) -> List<Int> {
  claim every i in 0..result.size {
    every j in i + 1..result.size { result[i] < result[j] }
  }

  claim every offer in @offers {
    every span in offer.nights.spans { result.has(span.first) and result.has(span.last + 1) }
  }

  claim every each in @terms {
    every span in each.nights.spans {
      is_split_at(result, span.first) and is_split_at(result, span.last + 1)
    }
  }

  claim result.is_empty() or (@is_offer_edge(result[0]) and @is_offer_edge(result[result.size - 1]))

  var edges = span_edges(@offers.map(offer => offer.nights))
  (some(start), some(end)) = (edges.min(), edges.max()) else return edges
  prove @is_offer_edge(start) and @is_offer_edge(end)
  term_edges = span_edges(@terms.map(each => each.nights))
  edges.append(term_edges.filter(edge => start < edge < end))
  edges.sort()
  edges.dedup()
  prove edges.has(start) and edges.has(end)
  prove every edge in edges { start <= edge <= end }
  prove every edge in term_edges { is_split_at(edges, edge) }
  edges
}

// Returns each span's first night, and the night after its last.
fn span_edges(sets: [Frozen<Nights>]) -> List<Int> {
  claim every set in sets {
    every span in set.spans { result.has(span.first) and result.has(span.last + 1) }
  }

  claim every edge in result {
    any set in sets {
      any span in set.spans { edge == span.first or edge == span.last + 1 }
    }
  }

  var edges = List<Int>()
  for set in sets {
    for span in set.spans { edges.extend([Int(span.first), span.last + 1]) }
  }

  edges
}

spec fn is_split_at(edges: [Int], night: Int) -> Bool {
  edges.is_empty() or night <= edges[0] or night >= edges[edges.size - 1] or edges.has(night)
}

spec fn Room.is_offer_edge(self, edge: Int) -> Bool {
  any offer in @offers {
    any span in offer.nights.spans { edge == span.first or edge == span.last + 1 }
  }
}

proof fn nothing_changes_between_edges(room: Room, edges: [Int], at: Int, night: Int) {
  require edges == room.edges(), 1 <= at < edges.size, edges[at - 1] <= night < edges[at]
  claim room.verdict(night) == room.verdict(edges[at - 1])

  night_terms.same_verdict(room.offers, room.terms, night, edges[at - 1])
}

proof fn last_edge_ends_an_offer(room: Room, edges: [Int]) {
  require edges == room.edges()
  claim if edges.last() is some(end) { room.is_reached(end - 1) }
}
