// The only code that moves a business to another trade. Correcting and merging both use it.
import server/backend { Tx }
import ./access
import ./business { Business }
import ./business_mail
import ./offer { OfferKey }
import ./promises
import ./state { State }

// Their offers for upcoming events move with them, and the rest stay where they're listed. The
// caller first refuses to move a sponsor of an upcoming event, in its own words. `State.rules`
// proves that it does.
pub fn move_businesses(edit db: State, edit tx: Tx, ids: [Text], trade_id: Text) {
  // Just those businesses move.
  claim every id: Text {
    if succeeds and ids.has(id) {
      (old db).businesses.row(id) is some(was)
        and db.businesses.row(id) == Business { ..was, trade_id }
    } else {
      fails or identical(db.businesses.row(id), (old db).businesses.row(id))
    }
  }

  // No offer for an upcoming event is held back in its old trade.
  claim every key: OfferKey {
    if promises.is_to_come(old db, key.0, old tx.now) {
      identical(db.kept_trades.row(key), (old db).kept_trades.row(key))
    }
  }

  _ = access.choosable_trade(db, trade_id)
  before = copy db
  keep_past_trades(edit db, ids, tx.now)
  set_trade(edit db, ids, trade_id)
  for id in ids { business_mail.queue_for_new_trade(db, edit tx, before, id) }
}

// An offer is listed under its business's trade, unless another is kept for it. So this has to come
// before the businesses move.
fn keep_past_trades(edit db: State, ids: [Text], now: Moment) {
  claim every key: OfferKey {
    if ids.has(key.1) and db.offers.row(key) is not none and db.events.row(key.0) is not none {
      promises.is_to_come(db, key.0, now) or db.kept_trades.row(key) is not none
    }
  }

  keys = ids.flat_map(id => past_offers(db, id, now))
  for done, key in keys {
    // Each offer so far has a trade of its own, and each new row is where it was listed.
    invariant every i in 0..done { db.kept_trades.row(keys[i]) is not none }
    invariant every other: OfferKey {
      identical(db.kept_trades.row(other), (old db).kept_trades.row(other))
        or ((old db).kept_trades.row(other) is none
          and not promises.is_to_come(db, other.0, now)
          and db.kept_trades.row(other) == promises.trade_of_offer(old db, other))
    }

    if not db.kept_trades.has(key) { db.kept_trades.put(key, db.trade_of(key)) }
  }
}

// A business's offers for events that are over or canceled.
fn past_offers(db: State, id: Text, now: Moment) -> List<OfferKey> {
  claim every key in result {
    db.offers.row(key) is not none and not promises.is_to_come(db, key.0, now)
  }

  claim every event_id: Text {
    if db.offers.row((event_id, id)) is not none and db.events.row(event_id) is not none {
      promises.is_to_come(db, event_id, now) or result.has((event_id, id))
    }
  }

  keys = db.events.all().keys().map(event_id => (copy event_id, copy id))
  keys.filter(key => db.offers.has(key) and not db.is_upcoming(key.0, now))
}

fn set_trade(edit db: State, ids: [Text], trade_id: Text) {
  for done, id in ids {
    // Those so far have moved, and no other has changed.
    invariant every other: Text {
      if ids[..done].has(other) {
        (old db).businesses.row(other) is some(was)
          and db.businesses.row(other) == Business { ..was, trade_id }
      } else {
        identical(db.businesses.row(other), (old db).businesses.row(other))
      }
    }

    db.put_business(id, Business { ..access.business(db, id), trade_id })
  }
}
