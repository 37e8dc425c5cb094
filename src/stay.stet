// Prices a stay, a night at a time.
import ./figures { Money }
import ./nights { Night }
import ./offers { Offer, Verdict }

// `verdicts` has one for each night, from `arrival` on.
pub data Quote { arrival: Night, verdicts: List<Verdict>, total: Money? }

pub type TotalTooLarge {}

// The guest leaves on the morning of `departure`, so that night isn't charged.
pub fn quote(room_offers: [Offer], arrival: Night, departure: Night) -> Quote {
  require arrival < departure

  var verdicts = List<Verdict>()
  for night in arrival..departure { verdicts.push(offers.decide(room_offers, night)) }
  total = total_of(verdicts)
  Quote { arrival, verdicts, total }
}

fn total_of(verdicts: [Verdict]) -> Money? {
  var total: Money = 0
  for verdict in verdicts {
    :priced(amount) = verdict.rate else return none
    total = total.checked_add(amount) else fail TotalTooLarge {}
  }

  total
}
