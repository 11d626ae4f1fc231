// What the claims say of the saved rows. None of this runs. It uses no index, and none of the code
// that it judges apart from `contest.fingerprint`, so a slip in the rest can't change it too.
import server/private_rows
import ./business { Business }
import ./contest { Bid, Contest, ContestVersion }
import ./ledger { Direction, Entry, Ledger, Remark, Transfer }
import ./offer { OfferKey }
import ./state { State }
import ./statement { Statement, StatementVersion }
import ./terms { Kind, Terms }

pub spec fn is_to_come(db: State, event_id: Str, now: Moment) -> Bool {
  db.events.row(event_id) is some(saved) and not saved.is_canceled and now < saved.ends_at
}

// ## Exclusivity
// state.stet proves that every change keeps these two true.

// This goes by the trade that each sponsor is recorded under.
pub spec fn exclusives_have_no_rivals(db: State) -> Bool {
  every key: OfferKey {
    every other_id: Text {
      if db.sponsorships.row(key) is some(sponsor)
          and sponsor.kind is :exclusive
          and db.sponsorships.row((key.0, other_id))?.trade_id == sponsor.trade_id {
        other_id == key.1
      }
    }
  }
}

// Until its event is over or canceled, a sponsor is recorded under the trade that it's in today.
pub spec fn sponsors_are_in_own_trades(db: State, now: Moment) -> Bool {
  every key: OfferKey {
    if db.sponsorships.row(key) is some(sponsor) {
      db.events.row(key.0) is not none
        and (db.businesses.row(key.1)?.trade_id == sponsor.trade_id
          or not is_to_come(db, key.0, now))
    }
  }
}

pub proof fn both_hold_on_a_new_server(now: Moment) {
  claim exclusives_have_no_rivals(State {}) and sponsors_are_in_own_trades(State {}, now)
}

pub proof fn time_moves_no_sponsor(db: State, now: Moment, later: Moment) {
  require sponsors_are_in_own_trades(db, now) and now <= later
  claim sponsors_are_in_own_trades(db, later)
}

// Together they're what an exclusive sponsor pays for.
pub proof fn no_other_sponsor_is_in_its_trade(
  db: State,
  now: Moment,
  key: OfferKey,
  other_id: Text,
) {
  require exclusives_have_no_rivals(db) and sponsors_are_in_own_trades(db, now)
  require is_to_come(db, key.0, now) and db.sponsorships.row(key)?.kind == :exclusive
  require other_id != key.1 and db.sponsorships.row((key.0, other_id)) is not none
  claim db.businesses.row(other_id)?.trade_id != db.businesses.row(key.1)?.trade_id
}

// ## Contests

pub spec fn saved_terms(db: State, key: OfferKey) -> Terms? {
  saved = try db.offers.row(key)
  saved.terms.read(private_rows.read_as(saved.terms.owner))
}

pub spec fn is_on_offer(db: State, key: OfferKey, kind: Kind) -> Bool {
  offered = saved_terms(db, key) else return false
  amount = if kind is :exclusive { offered.exclusive } else { offered.ordinary }
  amount is not none and db.offers.row(key)?.declined_as is none
}

// The trade that an offer competes in, or none if there's no such offer.
pub spec fn trade_of_offer(db: State, key: OfferKey) -> Text? {
  if db.offers.row(key) is none { return none }
  if db.sponsorships.row(key) is some(sponsor) { return sponsor.trade_id }
  if db.kept_trades.row(key) is some(trade_id) { return trade_id }
  db.businesses.row(key.1)?.trade_id
}

pub spec fn is_as_saved(db: State, event_id: Str, bid: Bid) -> Bool {
  opaque

  key: OfferKey = (event_id, bid.business_id)
  saved = db.offers.row(key) else return false
  has_right_status = match db.sponsorships.row(key) {
    some(sponsor) => bid.status == :accepted(sponsor.kind)
    none => if saved.declined_as is not none {
      bid.status is :declined
    } else {
      bid.status is :waiting | :shut_out
    }
  }

  has_right_status
    and (every kind in bid.acceptable { is_on_offer(db, key, kind) })
    and saved_terms(db, key) == bid.terms
    and saved.made_at == bid.made_at
    and saved.declined_as == bid.declined_as
    and trade_of_offer(db, key) == bid.trade_id
}

// The bids are each of that trade's offers for that event, once, and nothing else.
pub spec fn are_the_offers(db: State, event_id: Str, trade_id: Str, bids: [Bid]) -> Bool {
  has_no_others = every bid in bids { is_as_saved(db, event_id, bid) and bid.trade_id == trade_id }
  misses_none = every id: Text {
    if trade_of_offer(db, (event_id, id)) == trade_id {
      any bid in bids { bid.business_id == id }
    }
  }

  has_no_others and misses_none and bids.all_distinct(bid => bid.business_id)
}

// ## Trades
// state.stet proves these of every change.

// Whichever table a change edits, each offer for an event that's over or canceled stays in its
// trade.
pub spec fn past_offers_keep_their_trades(before: State, after: State, now: Moment) -> Bool {
  every key: OfferKey {
    if before.events.row(key.0) is not none
        and not is_to_come(before, key.0, now)
        and trade_of_offer(before, key) is some(trade_id) {
      trade_of_offer(after, key) == trade_id
    }
  }
}

pub spec fn trades_in_use_are_listed(db: State) -> Bool {
  (every id: Text { is_listed(db, db.businesses.row(id)?.trade_id) })
    and (every key: OfferKey { is_listed(db, db.sponsorships.row(key)?.trade_id) })
    and every key: OfferKey { is_listed(db, db.kept_trades.row(key)) }
}

spec fn is_listed(db: State, trade_id: Text?) -> Bool {
  if trade_id is some(id) { db.trades.row(id) is not none } else { true }
}

pub proof fn they_are_listed_on_a_new_server() { claim trades_in_use_are_listed(State {}) }

pub proof fn every_offer_has_a_listed_trade(db: State, key: OfferKey) {
  require trades_in_use_are_listed(db)
  claim is_listed(db, trade_of_offer(db, key))
}

// ## Merging

// state.stet proves this of every change.
pub spec fn merged_trades_have_no_businesses(db: State) -> Bool {
  every id: Text {
    if db.businesses.row(id) is some(saved) { db.merged_trades.row(saved.trade_id) is none }
  }
}

// Each of the duplicate's businesses is now in the kept trade, and no other has changed.
pub spec fn moves_just_the_duplicates_businesses(
  before: State,
  after: State,
  duplicate_id: Text,
  kept_id: Text,
) -> Bool {
  every id: Text {
    if before.businesses.row(id) is some(was) and was.trade_id == duplicate_id {
      after.businesses.row(id) == Business { ..was, trade_id: kept_id }
    } else {
      identical(after.businesses.row(id), before.businesses.row(id))
    }
  }
}

// An upcoming event only has a row in `kept_trades` if the clock has been set back.
pub spec fn upcoming_offers_move_too(
  before: State,
  after: State,
  duplicate_id: Text,
  kept_id: Text,
  now: Moment,
) -> Bool {
  every key: OfferKey {
    if before.businesses.row(key.1)?.trade_id == duplicate_id
        and before.offers.row(key) is not none
        and is_to_come(before, key.0, now)
        and before.kept_trades.row(key) is none {
      trade_of_offer(after, key) == kept_id
    }
  }
}

pub spec fn keeps_offers_and_statements(before: State, after: State) -> Bool {
  identical(after.offers, before.offers)
    and identical(after.sponsorships, before.sponsorships)
    and identical(after.passed_up, before.passed_up)
    and identical(after.ledgers, before.ledgers)
    and identical(after.events, before.events)
}

// ## The recommendation

// What a bid adds to one side of the comparison.
spec fn counted_amount(bid: Bid, kind: Kind) -> Int {
  if bid.status is :declined { return 0 }
  if kind is :exclusive { bid.terms.exclusive else 0 } else { bid.terms.ordinary else 0 }
}

pub spec fn recommends_the_greater(shown: Contest) -> Bool {
  compared = shown.comparison
  best = compared.best_exclusive
  compared.ordinary_total == shown.bids.sum(bid => counted_amount(bid, :ordinary))
    and (every bid in shown.bids { counted_amount(bid, :exclusive) <= best })
    and (best == 0 or any bid in shown.bids { counted_amount(bid, :exclusive) == best })
    and (compared.recommended is :exclusive) == (best > compared.ordinary_total)
}

// No business is passed over for one that offered less, or offered as much but later.
pub spec fn puts_forward_the_earliest_best(shown: Contest) -> Bool {
  id = shown.put_forward
    else return every bid in shown.bids { counted_amount(bid, :exclusive) == 0 }
  any chosen in shown.bids {
    chosen.business_id == id
      and counted_amount(chosen, :exclusive) > 0
      and every rival in shown.bids { not beats(rival, chosen) }
  }
}

pub spec fn beats(rival: Bid, chosen: Bid) -> Bool {
  lead = counted_amount(rival, :exclusive) - counted_amount(chosen, :exclusive)
  lead > 0 or (lead == 0 and rival.made_at < chosen.made_at)
}

// ## Decisions

// That contests which differ have different fingerprints is only tested.
pub spec fn stands_for(version: ContestVersion, shown: Contest) -> Bool {
  version.event_id == shown.event_id
    and version.trade_id == shown.trade_id
    and version.fingerprint == contest.fingerprint(shown.trade, shown.bids)
}

// Each sponsor that a decision adds was on the fundraiser's screen, with the amounts that are
// saved.
pub spec fn accepts_only_what_was_shown(before: State, after: State, seen: ContestVersion) -> Bool {
  identical(after.offers, before.offers) and any shown: Contest {
    stands_for(seen, shown) and adds_only_from(before, after, shown)
  }
}

spec fn adds_only_from(before: State, after: State, shown: Contest) -> Bool {
  every key: OfferKey {
    identical(after.sponsorships.row(key), before.sponsorships.row(key))
      or was_shown(before, key, shown)
  }
}

pub spec fn was_shown(db: State, key: OfferKey, shown: Contest) -> Bool {
  key.0 == shown.event_id and any bid in shown.bids {
    bid.business_id == key.1 and saved_terms(db, key) == bid.terms
  }
}

// ## The report

// What a bid adds to one side of the report. An offer that's declined as "Not this time" adds just
// as much as one that's waiting.
spec fn forgone(bid: Bid, kind: Kind) -> Int {
  if bid.declined_as == :not_suitable { return 0 }
  if kind is :exclusive { bid.terms.exclusive else 0 } else { bid.terms.ordinary else 0 }
}

pub spec fn is_passed_up(figure: Int, bids: [Bid], chosen: Kind) -> Bool {
  if chosen is :exclusive { return figure == bids.sum(bid => forgone(bid, :ordinary)) }
  (every bid in bids { forgone(bid, :exclusive) <= figure })
    and (figure == 0 or any bid in bids { forgone(bid, :exclusive) == figure })
}

// A trade's first sponsor puts the right figure on record, from all of that trade's offers.
pub spec fn records_what_was_passed_up(
  before: State,
  after: State,
  seen: ContestVersion,
  chosen: Kind,
) -> Bool {
  if before.passed_up.row((seen.trade_id, seen.event_id)) is not none { return true }
  sealed = after.passed_up.row((seen.trade_id, seen.event_id)) else return false
  figure = sealed.read(private_rows.read_as(sealed.owner)) else return false
  any shown: Contest {
    are_the_offers(before, seen.event_id, seen.trade_id, shown.bids)
      and is_passed_up(figure, shown.bids, chosen)
  }
}

// ## Money

pub spec fn ledger_at(db: State, key: OfferKey) -> Ledger {
  sealed = db.ledgers.row(key) else return Ledger {}
  sealed.read(private_rows.read_as(sealed.owner)) else Ledger {}
}

pub spec fn total(entries: [Entry], direction: Direction) -> Int {
  entries.sum(entry => {
    transfer = entry.transfer
    if transfer.direction == direction and not transfer.is_void { Int(transfer.amount) } else { 0 }
  })
}

pub spec fn held(db: State, key: OfferKey) -> Int {
  entries = ledger_at(db, key).entries
  total(entries, :payment) - total(entries, :refund)
}

pub spec fn due(db: State, key: OfferKey) -> Int {
  sponsor = db.sponsorships.row(key) else return 0
  offered = saved_terms(db, key) else return 0
  if db.events.row(key.0)?.is_canceled == true { return 0 }
  if sponsor.kind is :exclusive { offered.exclusive else 0 } else { offered.ordinary else 0 }
}

// state.stet proves these two of every change.
pub spec fn refunds_are_within_payments(db: State) -> Bool {
  every key: OfferKey { held(db, key) >= 0 }
}

pub spec fn entries_are_kept(before: State, after: State) -> Bool {
  every key: OfferKey {
    (earlier, later) = (ledger_at(before, key).entries, ledger_at(after, key).entries)
    earlier.size <= later.size and every i in 0..earlier.size {
      (was, now) = (earlier[i].transfer, later[i].transfer)
      later[i].remark == earlier[i].remark
        and (now.direction, now.amount, now.date) == (was.direction, was.amount, was.date)
        and (now.is_void or not was.is_void)
    }
  }
}

pub spec fn is_true_statement(db: State, key: OfferKey, is_over: Bool, shown: Statement) -> Bool {
  (short, is_closed) = (due(db, key) - held(db, key), ledger_at(db, key).is_closed)
  has_right_balance = match shown.balance {
    :settled => short == 0
    :owes(amount) => amount > 0 and amount == short and not is_closed
    :written_off(amount) => amount > 0 and amount == short and is_closed
    :to_refund(amount) => amount > 0 and amount == -short and not is_closed
    :kept_as_gift(amount) => amount > 0 and amount == -short and is_closed
  }

  has_right_balance
    and shown.due == due(db, key)
    and shown.held == held(db, key)
    and shown.is_overdue == (is_over and short > 0 and not is_closed)
}

pub spec fn is_over(db: State, event_id: Str, now: Moment) -> Bool {
  db.events.row(event_id) is some(saved) and not saved.is_canceled and now >= saved.ends_at
}

pub spec fn has_statement(db: State, key: OfferKey) -> Bool {
  due(db, key) > 0 or ledger_at(db, key).entries.size > 0
}

// The fundraiser saw this statement as it was saved, and no other has changed. Its revision has
// moved on, so the same request can't work twice.
pub spec fn changes_only_what_was_seen(
  before: State,
  after: State,
  seen: StatementVersion,
) -> Bool {
  key: OfferKey = (seen.event_id, seen.business_id)
  seen.due == due(before, key)
    and seen.revision == ledger_at(before, key).revision
    and seen.revision < ledger_at(after, key).revision
    and after.ledgers.differs_only_at(before.ledgers, key)
}

pub spec fn adds_one_entry(
  before: Ledger,
  after: Ledger,
  transfer: Transfer,
  remark: Remark,
) -> Bool {
  added = after.entries.last() else return false
  after.entries == before.entries + [added]
    and added.transfer == transfer
    and added.remark.read(private_rows.read_as("fundraisers")) == remark
}
