// What the claims say of the saved rows. None of this runs. It uses no index, and none of the code
// that it judges, so a slip in one of those can't change it too.
import ./offer { OfferKey }
import ./state { State }

pub spec fn is_to_come(db: State, event_id: Str, now: Moment) -> Bool {
  db.events.row(event_id) is some(saved) and not saved.is_canceled and now < saved.ends_at
}

// ## Exclusivity
// state.stet proves that every change keeps these two true.

// This goes by the trade that each sponsor is recorded under.
pub spec fn exclusives_have_no_rivals(db: State) -> Bool {
  every key: OfferKey {
    every other_id: Text {
      if db.sponsorships.row(key) is some(sponsor)
          and sponsor.kind is :exclusive
          and db.sponsorships.row((key.0, other_id))?.trade_id == sponsor.trade_id {
        other_id == key.1
      }
    }
  }
}

// Until its event is over or canceled, a sponsor is recorded under the trade that it's in today.
pub spec fn sponsors_are_in_own_trades(db: State, now: Moment) -> Bool {
  every key: OfferKey {
    if db.sponsorships.row(key) is some(sponsor) {
      db.events.row(key.0) is not none
        and (db.businesses.row(key.1)?.trade_id == sponsor.trade_id
          or not is_to_come(db, key.0, now))
    }
  }
}

pub proof fn both_hold_on_a_new_server(now: Moment) {
  claim exclusives_have_no_rivals(State {}) and sponsors_are_in_own_trades(State {}, now)
}

pub proof fn time_moves_no_sponsor(db: State, now: Moment, later: Moment) {
  require sponsors_are_in_own_trades(db, now) and now <= later
  claim sponsors_are_in_own_trades(db, later)
}

// Together they're what an exclusive sponsor pays for.
pub proof fn no_other_sponsor_is_in_its_trade(
  db: State,
  now: Moment,
  key: OfferKey,
  other_id: Text,
) {
  require exclusives_have_no_rivals(db) and sponsors_are_in_own_trades(db, now)
  require is_to_come(db, key.0, now) and db.sponsorships.row(key)?.kind == :exclusive
  require other_id != key.1 and db.sponsorships.row((key.0, other_id)) is not none
  claim db.businesses.row(other_id)?.trade_id != db.businesses.row(key.1)?.trade_id
}
