// The tests behind `State.rules` and `State.invariants`, which name each one in words. They compare
// the saved data before a change with the data after it.
import server/private_rows { Private }
import server/saved_state { Tx }
import ./ledger { Entry, Ledger }
import ./offer { OfferKey }
import ./roles { Role }
import ./sponsorship { ContestKey }
import ./state { State }

// ## Who is making the change

fn is_by_fundraiser(tx: Tx) -> Bool { tx.role >= Role.fundraiser.rank() }

// A change that the server makes by itself, as at a start, is for no user. Nor is a visitor's, so a
// rule mustn't allow much on the strength of this.
pub fn is_by_server(tx: Tx) -> Bool { tx.user_id == "" }

// ## Accounts and businesses

pub fn name_changes_allowed(before: State, after: State, tx: Tx) -> Bool {
  after.names.all_changes(before.names, (id, _, _) => id == tx.user_id or is_by_fundraiser(tx))
}

pub fn business_changes_allowed(before: State, after: State, tx: Tx) -> Bool {
  after.businesses.all_changes(before.businesses, (id, was, _) => {
    if was is none { id == tx.user_id and not is_by_fundraiser(tx) } else { is_by_fundraiser(tx) }
  })
}

// This goes by the role that's saved, which may be higher than `tx.role`.
pub fn no_fundraiser_registers(before: State, after: State, tx: Tx) -> Bool {
  after.businesses.all_changes(before.businesses, (id, was, _) => {
    was is not none or (tx.members.get(id)?.role else 0) < Role.fundraiser.rank()
  })
}

pub fn no_business_is_promoted(after: State, tx: Tx) -> Bool {
  tx.members.new_roles()
    .all(given => given.role < Role.fundraiser.rank() or not after.businesses.has(given.id))
}

// ## Trades

// The server fills an empty list as it starts.
pub fn trade_changes_allowed(before: State, after: State, tx: Tx) -> Bool {
  before.trades.size() == 0
    or after.trades.all_changes(before.trades, (_, _, _) => is_by_fundraiser(tx))
}

pub fn merges_are_final(before: State, after: State, tx: Tx) -> Bool {
  after.merged_trades.all_changes(
    before.merged_trades,
    (_, was, _) => was is none and is_by_fundraiser(tx),
  )
}

// Otherwise a sponsor could be moved into a trade that has an exclusive one.
pub fn sponsors_keep_trades(before: State, after: State, now: Moment) -> Bool {
  after.businesses.all_changes(before.businesses, (id, was, business) => {
    was is none
      or was?.trade_id == business?.trade_id
      or not before.sponsors_upcoming_event(id, now)
  })
}

pub fn past_offers_keep_trades(before: State, after: State, now: Moment) -> Bool {
  after.kept_trades.all_changes(before.kept_trades, (key, was, kept) => {
    was is none and not before.is_upcoming(key.0, now) and kept == before.trade_of(key)
  })
    and after.businesses.all_changes(before.businesses, (id, was, business) => {
      if was is none or was?.trade_id == business?.trade_id { return true }
      before.events.all().keys().all(event_id => {
        key: OfferKey = (event_id, id)
        not before.offers.has(key)
          or before.is_upcoming(event_id, now)
          or after.kept_trades.has(key)
      })
    })
}

pub fn used_trades_stay(before: State, after: State) -> Bool {
  after.trades.all_changes(
    before.trades,
    (id, _, name) => name is not none or not after.is_trade_in_use(id),
  )
}

// A change to either table could break this.
pub fn merged_trades_are_empty(before: State, after: State) -> Bool {
  after.merged_trades.all_changes(
    before.merged_trades,
    (id, _, _) => after.businesses.count_by(it => it.trade, id) == 0,
  )
    and after.businesses.all_new_values(
      before.businesses,
      it => it.trade_id,
      id => not after.merged_trades.has(id),
    )
}

pub fn new_trade_ids_are_listed(before: State, after: State) -> Bool {
  after.businesses.all_new_values(before.businesses, it => it.trade_id, id => after.trades.has(id))
    and after.sponsorships.all_new_values(
      before.sponsorships,
      it => it.trade_id,
      id => after.trades.has(id),
    )
    and after.kept_trades.all_new_values(before.kept_trades, id => id, id => after.trades.has(id))
}

// ## Events

// As the server starts, it moves an event's end to suit its time zone.
pub fn event_changes_allowed(before: State, after: State, tx: Tx) -> Bool {
  after.events.all_changes(before.events, (_, was, saved) => {
    is_by_fundraiser(tx)
      or (is_by_server(tx)
        and saved?.details == was?.details
        and saved?.is_canceled == was?.is_canceled)
  })
}

// Offers, sponsors and queued mail all refer to them.
pub fn events_and_businesses_stay(before: State, after: State) -> Bool {
  after.events.all_changes(before.events, (_, _, saved) => saved is not none)
    and after.businesses.all_changes(before.businesses, (_, _, saved) => saved is not none)
}

pub fn history_is_fixed(before: State, after: State, now: Moment) -> Bool {
  after.events.all_old_rows(before.events, saved => saved.stage(now) is :upcoming)
    and after.offers.all_changes(before.offers, (key, _, _) => before.is_upcoming(key.0, now))
    and after.sponsorships.all_changes(
      before.sponsorships,
      (key, _, _) => before.is_upcoming(key.0, now),
    )
    and after.passed_up.all_changes(before.passed_up, (key, _, _) => before.is_upcoming(key.1, now))
}

// ## Offers and sponsors

// All that a fundraiser can do to an offer is decline it, or take that back.
pub fn offer_changes_allowed(before: State, after: State, tx: Tx) -> Bool {
  after.offers.all_changes(before.offers, (key, was, offer) => {
    if key.1 == tx.user_id and (offer is none or offer?.terms.owner == tx.user_id) { return true }
    is_by_fundraiser(tx) and offer?.terms == was?.terms and offer?.made_at == was?.made_at
  })
}

pub fn sponsor_changes_allowed(before: State, after: State, tx: Tx) -> Bool {
  after.sponsorships.all_changes(before.sponsorships, (key, _, sponsor) => {
    is_by_fundraiser(tx)
      and (sponsor is none or sponsor?.trade_id == after.businesses.get(key.1)?.trade_id)
  })
}

pub fn accepted_offers_are_fixed(before: State, after: State) -> Bool {
  after.offers.all_changes(before.offers, (key, _, _) => not after.sponsorships.has(key))
}

pub fn passed_up_changes_allowed(before: State, after: State, tx: Tx) -> Bool {
  after.passed_up.all_changes(before.passed_up, (_, was, figure) => {
    is_by_fundraiser(tx) and (was is none or figure is none)
  })
}

// This counts for itself, so that a mistake in `State.opening` can't change the rule too.
pub fn exclusives_are_alone(before: State, after: State) -> Bool {
  after.sponsorships.all_changes(before.sponsorships, (key, _, saved) => {
    sponsor = saved else return true
    after.sponsorships.count_by(it => it.exclusive, (sponsor.trade_id, key.0)) == 0
      or after.sponsorships.count_by(it => it.contest, (sponsor.trade_id, key.0)) == 1
  })
}

// A change to either table could break this.
pub fn sponsors_have_offers(before: State, after: State) -> Bool {
  after.sponsorships.all_changes(before.sponsorships, (key, _, _) => is_backed_by_offer(after, key))
    and after.offers.all_changes(before.offers, (key, _, _) => is_backed_by_offer(after, key))
}

fn is_backed_by_offer(db: State, key: OfferKey) -> Bool {
  sponsor = db.sponsorships.get(key) else return true
  saved = db.offers.get(key) else return false
  offered = saved.terms.read(private_rows.read_as(saved.terms.owner)) else return false
  amount = if sponsor.kind is :exclusive { offered.exclusive } else { offered.ordinary }
  amount is not none and saved.declined_as is none
}

// Without its figure, a decision would drop out of the report. One that was left behind would be
// taken for the next decision's.
pub fn figures_follow_sponsors(before: State, after: State) -> Bool {
  after.passed_up.all_changes(
    before.passed_up,
    (key, _, figure) => (figure is not none) == has_sponsor(after, key),
  )
    and after.sponsorships.all_changes(before.sponsorships, (key, was, saved) => {
      if saved is some(sponsor) and not after.passed_up.has((sponsor.trade_id, key.0)) {
        return false
      }

      left = was else return true
      has_sponsor(after, (left.trade_id, key.0)) or not after.passed_up.has((left.trade_id, key.0))
    })
}

fn has_sponsor(db: State, key: ContestKey) -> Bool {
  claim every id: Text {
    if db.sponsorships.row((key.1, id))?.trade_id == key.0 { result }
  }

  db.sponsorships.count_by(it => it.contest, key) > 0
}

// ## Ledgers

fn opened(saved: Private<Ledger>?) -> Ledger {
  sealed = saved else return Ledger {}
  sealed.read(private_rows.read_as(sealed.owner)) else panic("its owner can always read it")
}

pub fn ledger_changes_allowed(before: State, after: State, tx: Tx) -> Bool {
  after.ledgers.all_changes(before.ledgers, (_, was, saved) => {
    is_by_fundraiser(tx) and opened(saved).revision > opened(was).revision
  })
}

pub fn entries_stay(before: State, after: State) -> Bool {
  after.ledgers.all_changes(before.ledgers, (_, was, saved) => {
    carries_over(opened(was).entries, opened(saved).entries)
  })
}

fn carries_over(earlier: [Entry], later: [Entry]) -> Bool {
  claim result
    == (earlier.size <= later.size
      and every i in 0..earlier.size { later[i] == earlier[i] or later[i] == earlier[i].voided() })

  if later.size < earlier.size { return false }
  for i, entry in earlier {
    if later[i] != entry and later[i] != entry.voided() { return false }
  }

  true
}

pub fn closing_is_respected(before: State, after: State, now: Moment) -> Bool {
  after.ledgers.all_changes(before.ledgers, (key, was, saved) => {
    (earlier, later) = (opened(was), opened(saved))
    if earlier.is_closed { return later.entries == earlier.entries }
    not later.is_closed or not before.is_upcoming(key.0, now)
  })
}

// A proof starts from any rows, so it has to allow for a ledger that was already short. None can
// be, since a start tests each one against an empty ledger.
pub fn refunds_are_covered(before: State, after: State) -> Bool {
  after.ledgers.all_changes(before.ledgers, (key, was, saved) => {
    (saved is none or saved?.owner == key.1)
      and (opened(saved).held() >= 0 or opened(was).held() < 0)
  })
}
