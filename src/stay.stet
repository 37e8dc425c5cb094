// Prices a stay, a night at a time.
import ./figures { Money }
import ./night_terms
import ./nights { Night }
import ./offers { StayLength, Term, Verdict }
import ./rooms { Room }

// `verdicts` has one for each night, from `arrival` on.
pub data Quote { arrival: Night, verdicts: List<Verdict>, shortfall: Shortfall?, total: Money? }

// The longest minimum that a stay doesn't meet, and the line that it's on.
pub data Shortfall { minimum: StayLength, line: Int }

pub type TotalTooLarge {}
pub type CostTooLarge {}

// The guest leaves on the morning of `departure`, so that night isn't charged.
pub fn quote(room: Room, arrival: Night, departure: Night) -> Quote {
  require arrival < departure

  // Each night is listed once, in order, with the sheet's rate and terms for it.
  claim if succeeds {
    result.arrival == arrival
      and result.verdicts.size == departure - arrival
      and every at in 0..result.verdicts.size { result.verdicts[at] == room.verdict(arrival + at) }
  }

  // There's a total just when every night has a price and its minimum is met. It's the sum of their
  // rates and supplements.
  claim if succeeds {
    (result.total is not none)
      == every verdict in result.verdicts { can_be_sold(verdict, departure - arrival) }
  }

  claim if succeeds and result.total is some(total) {
    total.units == result.verdicts.sum(verdict => cents(verdict))
  }

  claim if succeeds { is_shortfall(result.shortfall, result.verdicts) }

  var verdicts = List<Verdict>()
  for night in arrival..departure { verdicts.push(room.verdict(night)) }
  shortfall = shortfall_of(verdicts)
  total = if shortfall is none { total_of(verdicts) } else { none }
  Quote { arrival, verdicts, shortfall, total }
}

// Says whether the night may be part of a stay of this length.
pub spec fn can_be_sold(verdict: Verdict, length: Int) -> Bool {
  verdict.rate is :priced(_) and allows(verdict, length)
}

spec fn allows(verdict: Verdict, length: Int) -> Bool {
  every term in verdict.terms {
    if term.demand is :minimum(least) { least <= length }
  }
}

// A stay that's too short is told of its longest minimum, and of the first typed if they tie.
spec fn is_shortfall(shortfall: Shortfall?, verdicts: [Verdict]) -> Bool {
  match shortfall {
    some(short) => verdicts.size < short.minimum
      and (any verdict in verdicts {
        any term in verdict.terms {
          term.demand == :minimum(short.minimum) and term.line == short.line
        }
      })
      and every verdict in verdicts {
        every term in verdict.terms {
          if term.demand is :minimum(least) {
            least < short.minimum or (least == short.minimum and short.line <= term.line)
          }
        }
      }
    none => every verdict in verdicts { allows(verdict, verdicts.size) }
  }
}

fn shortfall_of(verdicts: [Verdict]) -> Shortfall? {
  claim is_shortfall(result, verdicts)

  longest = try night_terms.longest_minimum(verdicts.flat_map(verdict => verdict.terms))
  minimum = try longest.minimum()
  if verdicts.size < minimum { Shortfall { minimum, line: longest.line } } else { none }
}

spec fn supplement_cents(term: Term) -> Int {
  if term.demand is :supplement(figure) { figure.amount.units } else { 0 }
}

spec fn cents(verdict: Verdict) -> Int {
  if verdict.rate is :priced(amount) {
    amount.units + verdict.terms.sum(term => supplement_cents(term))
  } else {
    0
  }
}

// Returns a night's rate plus its supplement, or none if it's unpriced.
pub fn cost_of(verdict: Verdict) -> Money? {
  claim if succeeds { (result is not none) == (verdict.rate is :priced(_)) }
  claim if succeeds and result is some(cost) { cost.units == cents(verdict) }

  :priced(rate) = verdict.rate else return none
  var cost = rate
  for term in verdict.terms {
    :supplement(figure) = term.demand else continue
    cost = cost.checked_add(figure.amount) else fail CostTooLarge {}
  }

  cost
}

fn total_of(verdicts: [Verdict]) -> Money? {
  claim if succeeds {
    (result is not none) == verdicts.all(verdict => verdict.rate is :priced(_))
  }

  claim if succeeds and result is some(sum) { sum.units == verdicts.sum(verdict => cents(verdict)) }

  var total: Money = 0
  for verdict in verdicts {
    total = total.checked_add(try cost_of(verdict)) else fail TotalTooLarge {}
  }

  total
}
