// Proves that what a business is told doesn't depend on a rival's amounts or ledger, or on why any
// offer was declined. Nothing calls these functions. Each makes a call twice, the second time with
// one offer's secrets swapped for any others. business_mail.stet has the same for the mail.
import calls { Edit, Seen }
import server/backend { Now, Tx, User }
import server/private_rows { Private }
import ./board
import ./ledger { Ledger }
import ./offer { Offer, OfferKey, Reason }
import ./offers
import ./state { State }
import ./terms { Terms }

// ## The board

pub fn events_hide_secrets(
  edit db: State,
  user: User,
  now: Now,
  swapped: OfferKey,
  other: Secrets,
) -> ProofOnly<Bool> fails nothing {
  claim result

  before = outcome(() => board.events(user, now, db))
  swap_secrets(edit db, user, swapped, other)
  after = outcome(() => board.events(user, now, db))
  proof_only(identical(before, after))
}

pub fn event_hides_secrets(
  edit db: State,
  user: User,
  now: Now,
  id: Text,
  swapped: OfferKey,
  other: Secrets,
) -> ProofOnly<Bool> fails nothing {
  claim result

  before = outcome(() => board.event(user, now, db, id))
  swap_secrets(edit db, user, swapped, other)
  after = outcome(() => board.event(user, now, db, id))
  proof_only(identical(before, after))
}

pub fn sponsors_hide_secrets(
  edit db: State,
  user: User,
  id: Text,
  swapped: OfferKey,
  other: Secrets,
) -> ProofOnly<Bool> fails nothing {
  claim result

  before = outcome(() => board.sponsors(user, db, id))
  swap_secrets(edit db, user, swapped, other)
  after = outcome(() => board.sponsors(user, db, id))
  proof_only(identical(before, after))
}

// ## Changing an offer

pub fn making_hides_secrets(
  edit db: State,
  user: User,
  tx: Tx,
  id: Text,
  terms: Terms,
  swapped: OfferKey,
  other: Secrets,
) -> ProofOnly<Bool> fails nothing {
  require tx.user_id == user.id
  claim result

  before = trial(
    copy db,
    copy tx,
    (edit rows, edit own_tx) => offers.make(edit rows, edit own_tx, id, terms),
  )
  swap_secrets(edit db, user, swapped, other)
  after = trial(
    copy db,
    copy tx,
    (edit rows, edit own_tx) => offers.make(edit rows, edit own_tx, id, terms),
  )
  proof_only(are_alike(before, after, user, swapped))
}

pub fn revising_hides_secrets(
  edit db: State,
  user: User,
  tx: Tx,
  id: Text,
  change: Edit<Terms>,
  swapped: OfferKey,
  other: Secrets,
) -> ProofOnly<Bool> fails nothing {
  require tx.user_id == user.id
  claim result

  before = trial(
    copy db,
    copy tx,
    (edit rows, edit own_tx) => offers.revise(user, edit rows, edit own_tx, id, change),
  )
  swap_secrets(edit db, user, swapped, other)
  after = trial(
    copy db,
    copy tx,
    (edit rows, edit own_tx) => offers.revise(user, edit rows, edit own_tx, id, change),
  )
  proof_only(are_alike(before, after, user, swapped))
}

pub fn withdrawing_hides_secrets(
  edit db: State,
  user: User,
  tx: Tx,
  id: Text,
  seen: Seen<Terms>,
  swapped: OfferKey,
  other: Secrets,
) -> ProofOnly<Bool> fails nothing {
  require tx.user_id == user.id
  claim result

  before = trial(
    copy db,
    copy tx,
    (edit rows, edit own_tx) => offers.withdraw(user, edit rows, edit own_tx, id, seen),
  )
  swap_secrets(edit db, user, swapped, other)
  after = trial(
    copy db,
    copy tx,
    (edit rows, edit own_tx) => offers.withdraw(user, edit rows, edit own_tx, id, seen),
  )
  proof_only(are_alike(before, after, user, swapped))
}

// How a mutation ended, and what it would have saved.
data Trial<T, E> { ending: Outcome<T, E>, db: State, tx: Tx }

fn trial<T, E>(
  take db: State,
  take tx: Tx,
  mutate: fn(edit State, edit Tx) -> T fails E,
) -> Trial<T, E> {
  ending = outcome(() => mutate(edit db, edit tx))
  Trial { ending, db, tx }
}

// Both have to save the same too, or one could copy an amount to where it would be shown later.
spec fn are_alike<T, E>(
  first: Trial<T, E>,
  second: Trial<T, E>,
  user: User,
  swapped: OfferKey,
) -> Bool {
  identical(first, Trial {
    ..second,
    db: State { ..second.db, offers: first.db.offers, ledgers: first.db.ledgers },
  })
    and (every key: OfferKey {
      identical(first.db.ledgers.row(key), second.db.ledgers.row(key))
        or (key == swapped and key.1 != user.id)
    })
    and every key: OfferKey {
      (one, other) = (first.db.offers.row(key), second.db.offers.row(key))
      identical(one, other)
        or (key == swapped and (key.1 != user.id or differ_in_reason(one, other)))
    }
}

spec fn differ_in_reason(one: Offer?, other: Offer?) -> Bool {
  (some(first), some(second)) = (one, other) else return false
  first.declined_as is not none
    and second.declined_as is not none
    and identical(first, Offer { ..second, declined_as: first.declined_as })
}

// ## Helpers

pub data Secrets { terms: Terms, reason: Reason, ledger: Ledger? }

// A business may know its own terms and ledger, but not its own reason.
fn swap_secrets(edit db: State, user: User, swapped: OfferKey, other: Secrets) {
  if swapped.1 != user.id {
    match other.ledger {
      some(kept) => db.ledgers.put(swapped, Private(swapped.1, kept))
      none => db.ledgers.remove(swapped)
    }
  }

  var saved = db.offers.get(swapped) else return
  if swapped.1 != user.id { saved.terms = Private(swapped.1, other.terms) }
  if saved.declined_as is not none { saved.declined_as = other.reason }
  db.offers.put(swapped, saved)
}

// A refusal could give an amount away too, so it's compared like a reply.
type Outcome<T, E> = replied(T) | refused(E)

fn outcome<T, E>(query: fn() -> T fails E) -> Outcome<T, E> {
  :replied(query() catch refusal { return :refused(refusal) })
}
