// A contest is one trade's offers for one event, as fundraisers see them.
import codec
import json { Json }
import sha256
import server/backend { Staff }
import ./access
import ./account
import ./comparison { Comparison }
import ./offer { Offer, OfferKey, Reason, Status }
import ./promises
import ./sponsorship { Opening }
import ./state { State }
import ./terms { Kind, Terms }

// An offer, with its amounts in the open.
pub data Bid {
  key business_id: Text,
  name: Text,
  trade_id: Text,
  terms: Terms,
  made_at: Moment,
  status: Status,
  declined_as: Reason?,
  acceptable: List<Kind>,  // Which of its amounts there's room for.
  accepted_by: Text?,
}

Bid is Json

pub data Contest {
  event_id: Text,
  key trade_id: Text,
  trade: Text,
  bids: List<Bid>,  // oldest first
  comparison: Comparison,
  put_forward: Text?,  // The business that made the earliest of the best exclusive offers.
  opening: Opening,
  version: ContestVersion,
}

// Stands for a contest as it was at one time. A decision brings this, since enough offers would
// make the contest itself too large to send.
pub data ContestVersion { event_id: Text, trade_id: Text, fingerprint: Text }

// The rest of a contest is worked out from these.
pub fn fingerprint(trade: Str, bids: List<Bid>) -> Text {
  codec.hex(sha256.sha256(json.encode(bids) + trade))
}

// What its sponsors have agreed to pay.
pub fn Contest.raised(self) -> Int {
  @bids.sum(bid => if bid.status is :accepted(kind) {
    Int(bid.terms.amount(kind) else panic("`State.invariants` says that a sponsor has that amount"))
  } else {
    0
  })
}

// The most that it could raise from today's offers, without releasing a sponsor.
pub fn Contest.within_reach(self) -> Int {
  match @opening {
    :open => @comparison.raised_by(@comparison.recommended)
    :shared => @comparison.ordinary_total
    :taken => @raised()
  }
}

// What the other kind of offer comes to, for the report. Unlike the comparison, this counts the
// offers that were declined as "Not this time", so it doesn't matter whether that came first.
pub fn Contest.passed_up_by(self, chosen: Kind) -> Int {
  claim promises.is_passed_up(result, @bids, chosen)

  suitable = @bids.filter(bid => bid.declined_as != :not_suitable)
  other = if chosen is :exclusive { Kind.ordinary } else { Kind.exclusive }
  comparison.compare(suitable.map(bid => bid.terms)).raised_by(other)
}

// Gives a contest for each trade that has an offer, in the order of the trades' names.
pub fn all_for(db: State, staff: Staff, event_id: Str) -> List<Contest> {
  claim if succeeds {
    every shown in result {
      shown.event_id == event_id
        and promises.stands_for(shown.version, shown)
        and promises.are_the_offers(db, event_id, shown.trade_id, shown.bids)
    }
  }

  claim if succeeds {
    every shown in result {
      promises.recommends_the_greater(shown) and promises.puts_forward_the_earliest_best(shown)
    }
  }

  // No trade is left out, or split in two.
  claim every id: Text {
    if succeeds and promises.trade_of_offer(db, (event_id, id)) is some(trade_id) {
      any shown in result { shown.trade_id == trade_id }
    }
  }

  claim if succeeds { result.all_distinct(shown => shown.trade_id) }

  by_trade = all_bids(db, staff, event_id).group_by(bid => copy bid.trade_id)
  prove every trade_id, bids in by_trade { promises.are_the_offers(db, event_id, trade_id, bids) }
  prove every id: Text {
    if promises.trade_of_offer(db, (event_id, id)) is some(trade_id) { by_trade.has(trade_id) }
  }

  var contests = List<Contest>()
  for trade_id, bids in by_trade {
    invariant every shown in contests {
      shown.event_id == event_id
        and not _rest.has(shown.trade_id)
        and promises.stands_for(shown.version, shown)
        and promises.are_the_offers(db, event_id, shown.trade_id, shown.bids)
    }

    invariant every shown in contests {
      promises.recommends_the_greater(shown) and promises.puts_forward_the_earliest_best(shown)
    }

    invariant every done, _ in by_trade {
      _rest.has(done) or any shown in contests { shown.trade_id == done }
    }

    invariant contests.all_distinct(shown => shown.trade_id)

    contests.push(Contest(db, event_id, trade_id, bids))
  }

  contests.sorted_by(it => it.trade.lower_ascii())
}

fn all_bids(db: State, staff: Staff, event_id: Str) -> List<Bid> {
  claim if succeeds {
    every bid in result { promises.is_as_saved(db, event_id, bid) }
  }

  claim if succeeds { result.all_distinct(bid => bid.business_id) }
  claim every id: Text {
    if succeeds and db.offers.row((event_id, id)) is not none {
      any bid in result { bid.business_id == id }
    }
  }

  db.offers.all().under(event_id).to_list().map(((key, saved)) => Bid(db, staff, key, saved))
}

fn Bid.new(db: State, staff: Staff, key: OfferKey, saved: Offer) -> Bid {
  claim if succeeds { result.business_id == key.1 }
  claim if succeeds and identical(db.offers.row(key), some(saved)) {
    promises.is_as_saved(db, key.0, result)
  }

  bidder = access.business(db, key.1)
  agreed = db.sponsorships.get(key)
  trade_id = db.trade_of(key)
  offered = access.open_as_fundraiser(staff, saved.terms)
  (status, opening) = (db.status(key), db.opening(key.0, trade_id))
  acceptable = Kind.all.filter(kind => {
    status is :waiting and offered.amount(kind) is not none and opening.admits(kind)
  })

  Bid {
    business_id: key.1,
    name: bidder.name,
    trade_id,
    terms: offered,
    made_at: saved.made_at,
    status,
    declined_as: saved.declined_as,
    acceptable,
    accepted_by: agreed.map(it => account.name_of(db, it.accepted_by)),
  }
}

fn Contest.new(db: State, event_id: Str, trade_id: Str, unsorted: [Bid]) -> Contest {
  claim if succeeds { result.event_id == event_id and result.trade_id == trade_id }
  claim if succeeds and promises.are_the_offers(db, event_id, trade_id, unsorted) {
    promises.are_the_offers(db, event_id, trade_id, result.bids)
  }

  claim if succeeds { promises.stands_for(result.version, result) }
  claim if succeeds { promises.recommends_the_greater(result) }
  claim if succeeds { promises.puts_forward_the_earliest_best(result) }

  bids = unsorted.sorted_by(bid => bid.made_at)
  counted = bids.filter(bid => bid.status is not :declined)
  compared = comparison.compare(counted.map(bid => bid.terms))
  best = counted.first_where(
    bid => bid.terms.exclusive is some(amount) and amount == compared.best_exclusive
  )

  // The sort is what makes the first of them the earliest.
  prove if best is some(chosen) {
    every rival in counted {
      rival.terms.exclusive != chosen.terms.exclusive or chosen.made_at <= rival.made_at
    }
  }

  prove if best is some(chosen) {
    every rival in bids { not promises.beats(rival, chosen) }
  }

  prove if best is some(chosen) {
    any bid in bids { identical(bid, chosen) }
  }

  trade = access.trade_name(db, trade_id)
  version = ContestVersion { event_id, trade_id, fingerprint: fingerprint(trade, bids) }
  Contest {
    event_id,
    trade_id,
    trade,
    bids,
    comparison: compared,
    put_forward: best?.business_id,
    opening: db.opening(event_id, trade_id),
    version,
  }
}
