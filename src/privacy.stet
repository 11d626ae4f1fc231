// Proves that what a business is told doesn't depend on a rival's amounts. Nothing calls these
// functions. Each makes a call twice, the second time with a rival's terms swapped for any others.
// offer_mail.stet has the same for the mail.
import calls { Edit, Seen }
import server/backend { Now, Tx, User }
import server/private_rows { Private }
import ./board
import ./offer { Offer, OfferKey }
import ./offers
import ./state { State }
import ./terms { Terms }

// ## The board

pub fn events_hide_amounts(
  edit db: State,
  user: User,
  now: Now,
  rival: OfferKey,
  other: Terms,
) -> ProofOnly<Bool> fails nothing {
  claim result

  before = outcome(() => board.events(user, now, db))
  swap_terms(edit db, user, rival, other)
  after = outcome(() => board.events(user, now, db))
  proof_only(identical(before, after))
}

pub fn event_hides_amounts(
  edit db: State,
  user: User,
  now: Now,
  id: Text,
  rival: OfferKey,
  other: Terms,
) -> ProofOnly<Bool> fails nothing {
  claim result

  before = outcome(() => board.event(user, now, db, id))
  swap_terms(edit db, user, rival, other)
  after = outcome(() => board.event(user, now, db, id))
  proof_only(identical(before, after))
}

pub fn sponsors_hide_amounts(
  edit db: State,
  user: User,
  id: Text,
  rival: OfferKey,
  other: Terms,
) -> ProofOnly<Bool> fails nothing {
  claim result

  before = outcome(() => board.sponsors(user, db, id))
  swap_terms(edit db, user, rival, other)
  after = outcome(() => board.sponsors(user, db, id))
  proof_only(identical(before, after))
}

// ## Changing an offer

pub fn making_hides_amounts(
  edit db: State,
  user: User,
  tx: Tx,
  id: Text,
  terms: Terms,
  rival: OfferKey,
  other: Terms,
) -> ProofOnly<Bool> fails nothing {
  require tx.user_id == user.id
  claim result

  before = trial(
    copy db,
    copy tx,
    (edit rows, edit own_tx) => offers.make(edit rows, edit own_tx, id, terms),
  )
  swap_terms(edit db, user, rival, other)
  after = trial(
    copy db,
    copy tx,
    (edit rows, edit own_tx) => offers.make(edit rows, edit own_tx, id, terms),
  )
  proof_only(are_alike(before, after, user, rival))
}

pub fn revising_hides_amounts(
  edit db: State,
  user: User,
  tx: Tx,
  id: Text,
  change: Edit<Terms>,
  rival: OfferKey,
  other: Terms,
) -> ProofOnly<Bool> fails nothing {
  require tx.user_id == user.id
  claim result

  before = trial(
    copy db,
    copy tx,
    (edit rows, edit own_tx) => offers.revise(user, edit rows, edit own_tx, id, change),
  )
  swap_terms(edit db, user, rival, other)
  after = trial(
    copy db,
    copy tx,
    (edit rows, edit own_tx) => offers.revise(user, edit rows, edit own_tx, id, change),
  )
  proof_only(are_alike(before, after, user, rival))
}

pub fn withdrawing_hides_amounts(
  edit db: State,
  user: User,
  tx: Tx,
  id: Text,
  seen: Seen<Terms>,
  rival: OfferKey,
  other: Terms,
) -> ProofOnly<Bool> fails nothing {
  require tx.user_id == user.id
  claim result

  before = trial(
    copy db,
    copy tx,
    (edit rows, edit own_tx) => offers.withdraw(user, edit rows, edit own_tx, id, seen),
  )
  swap_terms(edit db, user, rival, other)
  after = trial(
    copy db,
    copy tx,
    (edit rows, edit own_tx) => offers.withdraw(user, edit rows, edit own_tx, id, seen),
  )
  proof_only(are_alike(before, after, user, rival))
}

// How a mutation ended, and what it would have saved.
data Trial<T, E> { ending: Outcome<T, E>, db: State, tx: Tx }

fn trial<T, E>(
  take db: State,
  take tx: Tx,
  mutate: fn(edit State, edit Tx) -> T fails E,
) -> Trial<T, E> {
  ending = outcome(() => mutate(edit db, edit tx))
  Trial { ending, db, tx }
}

// Both have to save the same too, or one could copy an amount to where it would be shown later.
spec fn are_alike<T, E>(
  first: Trial<T, E>,
  second: Trial<T, E>,
  user: User,
  rival: OfferKey,
) -> Bool {
  identical(first, Trial { ..second, db: State { ..second.db, offers: first.db.offers } })
    and every key: OfferKey {
      (key == rival and key.1 != user.id)
        or identical(first.db.offers.row(key), second.db.offers.row(key))
    }
}

// ## Helpers

fn swap_terms(edit db: State, user: User, rival: OfferKey, other: Terms) {
  if rival.1 == user.id { return }
  saved = db.offers.get(rival) else return
  db.offers.put(rival, Offer { ..saved, terms: Private(rival.1, other) })
}

// A refusal could give an amount away too, so it's compared like a reply.
type Outcome<T, E> = replied(T) | refused(E)

fn outcome<T, E>(query: fn() -> T fails E) -> Outcome<T, E> {
  :replied(query() catch refusal { return :refused(refusal) })
}
