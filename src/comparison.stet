// Works out whether exclusivity pays, from one trade's offers for one event.
import ./terms { Kind, Terms }

// A figure is 0 if nobody has made that kind of offer.
pub data Comparison { ordinary_total: Int, best_exclusive: Int, recommended: Kind }

pub fn compare(offers: [Terms]) -> Comparison {
  claim result.ordinary_total == offers.sum(offer => Int(offer.ordinary else 0))
  claim every offer in offers { (offer.exclusive else 0) <= result.best_exclusive }
  claim result.best_exclusive == 0
    or any offer in offers { (offer.exclusive else 0) == result.best_exclusive }

  // Exclusivity has to beat the ordinary total, so a tie goes to the ordinary sponsors.
  claim (result.recommended is :exclusive) == (result.best_exclusive > result.ordinary_total)

  // Taking the advice never raises less than the ordinary offers would, or any exclusive one.
  claim result.raised_by(result.recommended) >= result.ordinary_total
  claim every offer in offers {
    result.raised_by(result.recommended) >= (offer.exclusive else 0)
  }

  ordinary_total = offers.sum(offer => Int(offer.ordinary else 0))
  best_exclusive = offers.map(offer => Int(offer.exclusive else 0)).max() else 0
  recommended = if best_exclusive > ordinary_total { Kind.exclusive } else { Kind.ordinary }
  Comparison { ordinary_total, best_exclusive, recommended }
}

pub fn Comparison.raised_by(self, kind: Kind) -> Int {
  match kind {
    :ordinary => @ordinary_total
    :exclusive => @best_exclusive
  }
}
