// How a business makes, revises and withdraws its offer for an event.
import calls { Edit, Seen }
import server/backend { Tx, User }
import server/private_rows { Private }
import ./access
import ./offer { Offer }
import ./state { State }
import ./terms { Terms }

export mutation make(edit db: State, edit tx: Tx, event_id: Text, terms: Terms) {
  if db.offers.has((event_id, tx.user_id)) {
    fail calls.invalid("You've already made an offer for this event. You can change that one.")
  }

  save(edit db, tx, event_id, terms)
}

export mutation revise(
  user: User,
  edit db: State,
  edit tx: Tx,
  event_id: Text,
  change: Edit<Terms>,
) -> Terms {
  revised = change.over(saved_terms(db, user, event_id))
  save(edit db, tx, event_id, revised)
  revised
}

export mutation withdraw(
  user: User,
  edit db: State,
  edit tx: Tx,
  event_id: Text,
  seen: Seen<Terms>,
) {
  check_changeable(db, tx, event_id)
  seen.check_unchanged(saved_terms(db, user, event_id))
  db.offers.remove((event_id, tx.user_id))
}

fn save(edit db: State, tx: Tx, event_id: Str, offered: Terms) {
  check_changeable(db, tx, event_id)
  _ = access.own_business(db, tx)
  db.offers.put((event_id, tx.user_id), Offer {
    terms: Private(tx.user_id, offered),
    made_at: tx.now,
  })
}

fn check_changeable(db: State, tx: Tx, event_id: Str) {
  _ = access.upcoming_event(db, event_id, tx.now)
  if db.sponsorships.has((event_id, tx.user_id)) {
    fail calls.invalid("Your offer has been accepted. To change it, talk to a fundraiser.")
  }
}

fn saved_terms(db: State, user: User, event_id: Str) -> Terms {
  access.own_terms(db, user, event_id)
    else fail calls.not_found("You have no offer for this event.")
}
