// Who may see and do what. An export that takes `Staff` is only for fundraisers, and exports get
// their rows from these functions.
import calls
import server/backend { Staff, Tx, User }
import server/private_rows { Private }
import ./business { Business, TradeName }
import ./event { Event }
import ./ledger { Ledger }
import ./offer { OfferKey }
import ./roles { Role }
import ./state { State }
import ./statement { Books }
import ./terms { Terms }

// ## Amounts
// main.stet lists every function that can read one.

pub fn own_terms(db: State, user: User, event_id: Str) -> Terms? {
  claim if result is not none { db.offers.row((event_id, user.id))?.terms.owner == user.id }

  saved = try db.offers.get((event_id, user.id))
  saved.terms.read(private_rows.read_as(user.id))
}

// The entries' remarks are still sealed.
pub fn own_books(db: State, user: User, event_id: Str) -> Books {
  key: OfferKey = (event_id, user.id)
  due = db.due(key, own_terms(db, user, event_id))
  sealed = db.ledgers.get(key) else return Books { due, ledger: Ledger {} }
  Books {
    due,
    ledger: sealed.read(private_rows.read_as(user.id))
      else panic("`State.invariants` says that a ledger belongs to its business"),
  }
}

// The server gives out a `Staff` only for a call from a fundraiser.
pub fn open_as_fundraiser<T: Copy + Owned>(_: Staff, sealed: Private<T>) -> T {
  sealed.read(private_rows.read_as(sealed.owner)) else panic("its owner can always read it")
}

pub fn books(db: State, staff: Staff, key: OfferKey) -> Books {
  offered = db.offers.get(key).map(saved => open_as_fundraiser(staff, saved.terms))
  Books {
    due: db.due(key, offered),
    ledger: db.ledgers.get(key).map(sealed => open_as_fundraiser(staff, sealed)) else Ledger {},
  }
}

// ## No account is both a business and a fundraiser

pub fn check_may_register(db: State, tx: Tx) {
  // `tx.role` is from when the request arrived, and an admin may have raised the role since.
  if max(tx.role, tx.members.get(tx.user_id)?.role else 0) >= Role.fundraiser.rank() {
    fail calls.forbidden("Fundraisers see every offer, so they can't register a business.")
  }

  if db.businesses.has(tx.user_id) {
    fail calls.invalid("Your business is already registered. Ask a fundraiser to correct it.")
  }
}

pub fn check_may_have_role(db: State, account_id: Str, role: Role) {
  if role is not :business and db.businesses.has(account_id) {
    fail calls.invalid("That account belongs to a business, which would see its rivals' amounts.")
  }
}

// ## Rows

pub fn own_business(db: State, tx: Tx) -> Business {
  db.businesses.get(tx.user_id)
    else fail calls.forbidden("Only a registered business can make an offer.")
}

pub fn business(db: State, id: Str) -> Business {
  db.businesses.get(id) else fail calls.not_found("There's no such business.")
}

pub fn trade_name(db: State, id: Str) -> TradeName {
  db.trades.get(id) else fail calls.not_found("That trade is no longer on the list.")
}

// Registering, correcting and merging get a trade from this.
pub fn choosable_trade(db: State, id: Str, called: Str = "That trade") -> TradeName {
  if db.merged_trades.has(id) { fail calls.invalid("{called} has been merged into another.") }
  db.trades.get(id) else fail calls.not_found("{called} is no longer on the list.")
}

pub fn event(db: State, id: Str) -> Event {
  db.events.get(id) else fail calls.not_found("There's no such event.")
}

// Anything that changes an event, its offers or its sponsors begins with this.
pub fn upcoming_event(db: State, id: Str, now: Moment) -> Event {
  saved = event(db, id)
  match saved.stage(now) {
    :upcoming => saved
    :over => fail calls.invalid("This event is over, so nothing about it can change.")
    :canceled => fail calls.invalid("This event was canceled, so nothing about it can change.")
  }
}
