// What fundraisers are told about a contest, and about a choice that they're about to make.
import ../../src/contest { Bid, Contest }
import ../../src/terms { Kind }
import ./words { dollars }

pub fn recommendation(contest: Contest) -> Text {
  compared = contest.comparison
  gap = dollars((compared.best_exclusive - compared.ordinary_total).abs())
  if contest.bids.all(bid => bid.status is :declined) {
    "Every offer from this trade has been declined."
  } else if compared.recommended is :exclusive {
    "Recommended: the best exclusive offer, which raises {gap} more."
  } else if compared.best_exclusive == 0 {
    "Recommended: ordinary sponsors. Nobody has asked to be the only one."
  } else if compared.best_exclusive == compared.ordinary_total {
    "Recommended: ordinary sponsors, since it's a tie."
  } else {
    "Recommended: ordinary sponsors, who raise {gap} more."
  }
}

// Says who would have to be released before the recommendation could be followed, if anyone would.
pub fn obstacle(contest: Contest) -> Text? {
  compared = contest.comparison
  if contest.opening is :shared and compared.recommended is :exclusive {
    return "To take it, you'd have to release this trade's sponsors first."
  }

  sponsor = try contest.bids.first_where(bid => bid.status is :accepted(:exclusive))
  if compared.recommended is :ordinary {
    "To take them, you'd have to release {sponsor.name} first."
  } else if sponsor.terms.exclusive != compared.best_exclusive {
    "To take it, you'd have to release {sponsor.name} first."
  } else {
    none
  }
}

pub fn question(contest: Contest, bid: Bid, kind: Kind, amount: Int) -> Text {
  match kind {
    :ordinary => "Accept {dollars(amount)} from {bid.name}?"
    :exclusive => "Make {bid.name} the only {contest.trade} sponsor, for {dollars(amount)}?"
  }
}

// Says what accepting `amount` rules out, and what that costs if it goes against the
// recommendation.
pub fn consequence(contest: Contest, kind: Kind, amount: Int) -> Text {
  compared = contest.comparison
  if kind is :exclusive {
    loss = max(compared.best_exclusive, compared.ordinary_total) - amount
    closing = "Nobody else from this trade can then sponsor the event."
    if loss > 0 {
      "That's {dollars(loss)} less than the recommendation. {closing}"
    } else {
      closing
    }
  } else if contest.opening is :open and compared.recommended is :exclusive {
    loss = compared.best_exclusive - compared.ordinary_total
    "This rules out an exclusive offer that's {dollars(loss)} more than all the ordinary ones."
  } else {
    "Others from this trade can still join as ordinary sponsors."
  }
}
