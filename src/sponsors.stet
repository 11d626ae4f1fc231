// The only code that adds a sponsor to an event.
import calls
import server/backend { Tx }
import ./offer { OfferKey }
import ./promises
import ./sponsorship { Sponsorship }
import ./state { State }
import ./terms { Kind }

pub fn add(edit db: State, tx: Tx, key: OfferKey, trade_id: Str, kind: Kind) {
  require db.businesses.get(key.1)?.trade_id == trade_id

  // If the new sponsor has a rival at the event, then neither of them is exclusive. Unlike the rule
  // and the check, this isn't put in terms of the table's indexes.
  claim every rival_id: Text {
    if succeeds
        and rival_id != key.1
        and db.sponsorships.row((key.0, rival_id)) is some(rival)
        and rival.trade_id == db.businesses.row(key.1)?.trade_id {
      rival.kind is :ordinary and db.sponsorships.row(key)?.kind == :ordinary
    }
  }

  if db.sponsorships.has(key) { fail calls.invalid("That offer has already been accepted.") }
  check_room(db, key.0, trade_id, kind)
  db.sponsorships.put(key, Sponsorship { trade_id, kind, accepted_by: tx.user_id })
}

pub fn add_ordinary(edit db: State, tx: Tx, event_id: Str, trade_id: Str, business_ids: [Text]) {
  proved require every id in business_ids { promises.is_on_offer(db, (event_id, id), :ordinary) }

  check_room(db, event_id, trade_id, :ordinary)
  for done, business_id in business_ids {
    // Nobody has taken the trade, and each new sponsor has an ordinary offer for this event and
    // trade.
    invariant db.sponsorships.count_by(it => it.exclusive, (trade_id, event_id)) == 0
    invariant every i in 0..done {
      db.sponsorships.row((event_id, business_ids[i]))?.trade_id == trade_id
    }

    invariant every key: OfferKey {
      identical(db.sponsorships.row(key), (old db).sponsorships.row(key))
        or (key.0 == event_id
          and business_ids.has(key.1)
          and (old db).sponsorships.row(key) is none
          and db.sponsorships.row(key)?.trade_id == trade_id
          and db.businesses.row(key.1)?.trade_id == trade_id
          and db.sponsorships.row(key)?.kind == :ordinary
          and promises.is_on_offer(old db, key, :ordinary))
    }

    add(edit db, tx, (event_id, business_id), trade_id, :ordinary)
  }
}

pub fn check_room(db: State, event_id: Str, trade_id: Str, kind: Kind) {
  opening = db.opening(event_id, trade_id)
  if opening.admits(kind) { return }
  if opening is :taken {
    fail calls.invalid(
      "This trade already has an exclusive sponsor, so nobody else can be accepted."
    )
  }

  fail calls.invalid("This trade already has a sponsor, so nobody else can be its only one.")
}
