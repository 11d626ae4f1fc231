// How a business makes, revises and withdraws its offer for an event.
import calls { Edit, Seen }
import server/backend { Tx, User }
import server/private_rows { Private }
import ./access
import ./offer { Offer }
import ./sponsorship { Opening }
import ./state { State }
import ./terms { Terms }

export mutation make(edit db: State, edit tx: Tx, event_id: Text, terms: Terms) {
  if db.offers.has((event_id, tx.user_id)) {
    fail calls.invalid("You've already made an offer for this event. You can change that one.")
  }

  save(edit db, tx, event_id, terms, earlier: none)
}

export mutation revise(
  user: User,
  edit db: State,
  edit tx: Tx,
  event_id: Text,
  change: Edit<Terms>,
) -> Terms {
  earlier = saved_terms(db, user, event_id)
  revised = change.over(earlier)

  // Saving the form as it was mustn't lose the offer its place, or undo a decline.
  if revised != earlier { save(edit db, tx, event_id, revised, earlier) }
  revised
}

export mutation withdraw(
  user: User,
  edit db: State,
  edit tx: Tx,
  event_id: Text,
  seen: Seen<Terms>,
) {
  check_changeable(db, tx, event_id)
  seen.check_unchanged(saved_terms(db, user, event_id))
  db.offers.remove((event_id, tx.user_id))
}

fn save(edit db: State, tx: Tx, event_id: Str, offered: Terms, earlier: Terms?) {
  check_changeable(db, tx, event_id)
  check_room(db.opening(event_id, access.own_business(db, tx).trade_id), offered, earlier)
  db.offers.put((event_id, tx.user_id), Offer {
    terms: Private(tx.user_id, offered),
    made_at: tx.now,
  })
}

// An exclusive amount that was offered while the trade was open may stay as it is.
fn check_room(opening: Opening, offered: Terms, earlier: Terms?) {
  if opening is :taken {
    fail calls.invalid("Another business is now the only sponsor from your trade.")
  }

  if opening is :shared
      and offered.exclusive is not none
      and offered.exclusive != earlier?.exclusive {
    fail calls.invalid("Your trade already has a sponsor, so you can only make an ordinary offer.")
  }
}

fn check_changeable(db: State, tx: Tx, event_id: Str) {
  _ = access.upcoming_event(db, event_id, tx.now)
  if db.sponsorships.has((event_id, tx.user_id)) {
    fail calls.invalid("Your offer has been accepted. To change it, talk to a fundraiser.")
  }
}

fn saved_terms(db: State, user: User, event_id: Str) -> Terms {
  access.own_terms(db, user, event_id)
    else fail calls.not_found("You have no offer for this event.")
}
