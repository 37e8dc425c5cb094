// Prices a stay, a night at a time.
import ./figures { Money }
import ./nights { Night }
import ./offers { Offer, Verdict }

// `verdicts` has one for each night, from `arrival` on.
pub data Quote { arrival: Night, verdicts: List<Verdict>, total: Money? }

pub type TotalTooLarge {}

// The guest leaves on the morning of `departure`, so that night isn't charged.
pub fn quote(room_offers: [Offer], arrival: Night, departure: Night) -> Quote {
  require arrival < departure

  // Each night is listed once, in order, at the sheet's rate for it.
  claim if succeeds {
    result.arrival == arrival
      and result.verdicts.size == departure - arrival
      and every at in 0..result.verdicts.size {
        result.verdicts[at] == offers.decide(room_offers, arrival + at)
      }
  }

  // There's a total just when every night has a price, and then it's their sum.
  claim if succeeds { is_total(result.total, result.verdicts) }

  var verdicts = List<Verdict>()
  for night in arrival..departure { verdicts.push(offers.decide(room_offers, night)) }
  total = total_of(verdicts)
  Quote { arrival, verdicts, total }
}

spec fn cents(verdict: Verdict) -> Int {
  if verdict.rate is :priced(amount) { amount.units } else { 0 }
}

spec fn is_total(total: Money?, verdicts: [Verdict]) -> Bool {
  match total {
    some(sum) => verdicts.all(verdict => verdict.rate is :priced(_))
      and sum.units == verdicts.sum(verdict => cents(verdict))
    none => verdicts.any(verdict => verdict.rate is :unpriced(_))
  }
}

fn total_of(verdicts: [Verdict]) -> Money? {
  claim if succeeds { is_total(result, verdicts) }

  var total: Money = 0
  for verdict in verdicts {
    :priced(amount) = verdict.rate else return none
    total = total.checked_add(amount) else fail TotalTooLarge {}
  }

  total
}
