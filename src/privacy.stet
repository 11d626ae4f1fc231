// Proves that the board doesn't depend on a rival's amounts. Nothing calls these functions. Each
// asks a query, swaps another business's terms for any others, and asks again.
import server/backend { Now, User }
import server/private_rows { Private }
import ./board
import ./offer { Offer, OfferKey }
import ./state { State }
import ./terms { Terms }

pub fn events_hide_amounts(
  edit db: State,
  user: User,
  now: Now,
  rival: OfferKey,
  other: Terms,
) -> ProofOnly<Bool> fails nothing {
  claim result

  before = outcome(() => board.events(user, now, db))
  swap_terms(edit db, user, rival, other)
  after = outcome(() => board.events(user, now, db))
  proof_only(identical(before, after))
}

pub fn event_hides_amounts(
  edit db: State,
  user: User,
  now: Now,
  id: Text,
  rival: OfferKey,
  other: Terms,
) -> ProofOnly<Bool> fails nothing {
  claim result

  before = outcome(() => board.event(user, now, db, id))
  swap_terms(edit db, user, rival, other)
  after = outcome(() => board.event(user, now, db, id))
  proof_only(identical(before, after))
}

pub fn sponsors_hide_amounts(
  edit db: State,
  user: User,
  id: Text,
  rival: OfferKey,
  other: Terms,
) -> ProofOnly<Bool> fails nothing {
  claim result

  before = outcome(() => board.sponsors(user, db, id))
  swap_terms(edit db, user, rival, other)
  after = outcome(() => board.sponsors(user, db, id))
  proof_only(identical(before, after))
}

fn swap_terms(edit db: State, user: User, rival: OfferKey, other: Terms) {
  if rival.1 == user.id { return }
  saved = db.offers.get(rival) else return
  db.offers.put(rival, Offer { ..saved, terms: Private(rival.1, other) })
}

// A refusal could give an amount away too, so it's compared like a reply.
type Outcome<T, E> = replied(T) | refused(E)

fn outcome<T, E>(query: fn() -> T fails E) -> Outcome<T, E> {
  :replied(query() catch refusal { return :refused(refusal) })
}
