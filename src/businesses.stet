// The fundraisers' directory of businesses.
import calls { Edit }
import server/backend { Staff, Tx }
import ./access
import ./account
import ./business { Business, BusinessName }
import ./business_mail
import ./offer { OfferKey }
import ./promises
import ./state { database, State }

// What a form says about a business.
pub data Registration { name: BusinessName, trade_id: Text }

fn Registration.new(saved: Business) -> Registration {
  Registration { name: saved.name, trade_id: saved.trade_id }
}

pub data DirectoryRow {
  key id: Text,
  business: Registration,
  trade: Text,
  contact: Text,
  email: Text,
}

export query list(_: Staff) -> List<DirectoryRow> {
  db = database.state()
  db.businesses.all().to_list().map(((id, saved)) => DirectoryRow {
    id,
    business: Registration(saved),
    trade: access.trade_name(db, saved.trade_id),
    contact: account.name_of(db, id),
    email: database.members().get(id)?.name else "",
  })
}

export mutation correct(
  _: Staff,
  edit db: State,
  edit tx: Tx,
  id: Text,
  change: Edit<Registration>,
) -> Registration {
  saved = access.business(db, id)
  corrected = change.over(Registration(saved))
  if corrected.trade_id != saved.trade_id and db.sponsors_upcoming_event(id, tx.now) {
    fail calls.invalid("This business sponsors an event that's still to come. Release it first.")
  }

  before = copy db
  if corrected.trade_id != saved.trade_id { keep_past_trades(edit db, id, tx.now) }
  save(edit db, id, corrected)
  business_mail.queue_for_new_trade(db, edit tx, before, id)
  corrected
}

// Without this, a business's offers for past events would follow it to its new trade.
pub fn keep_past_trades(edit db: State, id: Str, now: Moment) {
  event_ids = db.events.all().keys()
  for done, event_id in event_ids {
    // Each past offer so far has a trade of its own, and each new row is where it was listed.
    invariant every i in 0..done {
      db.offers.row((event_ids[i], id)) is none
        or promises.is_to_come(db, event_ids[i], now)
        or db.kept_trades.row((event_ids[i], id)) is not none
    }

    invariant every key: OfferKey {
      identical(db.kept_trades.row(key), (old db).kept_trades.row(key))
        or ((old db).kept_trades.row(key) is none
          and not promises.is_to_come(db, key.0, now)
          and db.kept_trades.row(key) == promises.trade_of_offer(old db, key))
    }

    key: OfferKey = (event_id, id)
    if db.offers.has(key) and not db.is_upcoming(event_id, now) and not db.kept_trades.has(key) {
      db.kept_trades.put(key, db.trade_of(key))
    }
  }
}

pub fn save(edit db: State, id: Str, typed: Registration) {
  saved = Business { name: typed.name, trade_id: typed.trade_id }
  _ = access.choosable_trade(db, saved.trade_id)
  if db.businesses.has_conflict(id, saved) {
    fail calls.invalid("Another business has registered under that name.", field: "name")
  }

  earlier_trade = db.businesses.get(id)?.trade_id
  if earlier_trade != saved.trade_id {
    db.count_change(saved.trade_id, moves: 1)
    if earlier_trade is some(left) { db.count_change(left, moves: 1) }
  }

  db.businesses.put(id, saved)
}
