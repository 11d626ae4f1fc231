// How fundraisers keep the ledgers. Each change brings the version of the statement that they saw,
// and is refused if that has changed since.
import calls { Seen }
import time
import server/backend { ServerZone, Staff, Tx }
import server/private_rows { Private }
import ./access
import ./business_mail
import ./ledger { Direction, Entry, Ledger, Memo, Remark, Transfer }
import ./offer { OfferKey }
import ./promises
import ./state { State }
import ./statement { Books, StatementVersion }
import ./terms { Amount }

// What a form says about a payment or a refund.
pub data Slip { amount: Amount, date: time.Date, note: Memo = "" }

// A payment above what's owed is refused with the code "overpayment", unless it `is_confirmed`.
export mutation record_payment(
  staff: Staff,
  zone: ServerZone,
  edit db: State,
  edit tx: Tx,
  seen: Seen<StatementVersion>,
  slip: Slip,
  is_confirmed: Bool,
) {
  spec at = (seen.value.event_id, seen.value.business_id)
  claim if succeeds { promises.changes_only_what_was_seen(old db, db, seen.value) }
  claim if succeeds {
    promises.adds_one_entry(
      promises.ledger_at(old db, at),
      promises.ledger_at(db, at),
      Transfer { direction: :payment, amount: slip.amount, date: slip.date },
      Remark { note: slip.note, recorded_by: tx.user_id },
    )
  }

  // Unless it's confirmed, a payment never leaves anything to refund.
  claim if succeeds and not is_confirmed { promises.held(db, at) <= promises.due(db, at) }

  (key, books) = unchanged(db, staff, seen)
  check_open(books)
  if not db.offers.has(key) and books.ledger.entries.is_empty() {
    fail calls.invalid("That business has no offer for this event, and no earlier entry.")
  }

  entry = entry_for(slip, :payment, zone, tx)
  if slip.amount > books.balance().owed() and not is_confirmed {
    fail calls.invalid("That's more than this business owes.").with_code("overpayment")
  }

  save(edit db, key, Ledger { ..books.ledger, entries: books.ledger.entries + [entry] })
  business_mail.queue_for_statement(edit tx, key)
}

export mutation record_refund(
  staff: Staff,
  zone: ServerZone,
  edit db: State,
  edit tx: Tx,
  seen: Seen<StatementVersion>,
  slip: Slip,
) {
  spec at = (seen.value.event_id, seen.value.business_id)
  claim if succeeds { promises.changes_only_what_was_seen(old db, db, seen.value) }
  claim if succeeds {
    promises.adds_one_entry(
      promises.ledger_at(old db, at),
      promises.ledger_at(db, at),
      Transfer { direction: :refund, amount: slip.amount, date: slip.date },
      Remark { note: slip.note, recorded_by: tx.user_id },
    )
  }

  // A refund never leaves its business owing.
  claim if succeeds { promises.held(db, at) >= promises.due(db, at) }

  (key, books) = unchanged(db, staff, seen)
  check_open(books)
  entry = entry_for(slip, :refund, zone, tx)
  if slip.amount > books.balance().refundable() {
    fail calls.invalid("A refund can't be more than what's to refund.", field: "amount")
  }

  save(edit db, key, Ledger { ..books.ledger, entries: books.ledger.entries + [entry] })
  business_mail.queue_for_statement(edit tx, key)
}

// `place` is the entry's place in its statement, from 0.
export mutation void(
  staff: Staff,
  edit db: State,
  edit tx: Tx,
  seen: Seen<StatementVersion>,
  place: Int,
) {
  spec at = (seen.value.event_id, seen.value.business_id)
  claim if succeeds { promises.changes_only_what_was_seen(old db, db, seen.value) }

  // It voids the entry that was asked for, and no other.
  spec earlier = promises.ledger_at(old db, at).entries
  claim if succeeds {
    later = promises.ledger_at(db, at).entries
    later.size == earlier.size and 0 <= place < later.size and every i in 0..later.size {
      later[i].transfer.is_void == (earlier[i].transfer.is_void or i == place)
    }
  }

  (key, books) = unchanged(db, staff, seen)
  check_open(books)
  entry = books.ledger.entries.get(place) else fail calls.not_found("There's no such entry.")
  if entry.transfer.is_void { fail calls.invalid("That entry is already void.") }
  var changed = books.ledger
  changed.entries[place] = entry.voided()
  if changed.held() < 0 {
    fail calls.invalid("That payment can't be voided, since refunds would then exceed payments.")
  }

  save(edit db, key, changed)
  business_mail.queue_for_statement(edit tx, key)
}

export mutation close(staff: Staff, edit db: State, edit tx: Tx, seen: Seen<StatementVersion>) {
  spec at = (seen.value.event_id, seen.value.business_id)
  claim if succeeds { promises.changes_only_what_was_seen(old db, db, seen.value) }
  claim if succeeds {
    identical(promises.ledger_at(db, at).entries, promises.ledger_at(old db, at).entries)
  }

  (key, books) = unchanged(db, staff, seen)
  check_open(books)
  if db.is_upcoming(key.0, tx.now) {
    fail calls.invalid("A statement can't be closed until its event is over or canceled.")
  }

  if books.balance() is :settled {
    fail calls.invalid("This statement is settled, so there's nothing to close.")
  }

  save(edit db, key, Ledger { ..books.ledger, is_closed: true })
}

export mutation reopen(staff: Staff, edit db: State, seen: Seen<StatementVersion>) {
  spec at = (seen.value.event_id, seen.value.business_id)
  claim if succeeds { promises.changes_only_what_was_seen(old db, db, seen.value) }
  claim if succeeds {
    identical(promises.ledger_at(db, at).entries, promises.ledger_at(old db, at).entries)
  }

  (key, books) = unchanged(db, staff, seen)
  if not books.ledger.is_closed { fail calls.invalid("This statement isn't closed.") }
  save(edit db, key, Ledger { ..books.ledger, is_closed: false })
}

fn check_open(books: Books) {
  if books.ledger.is_closed {
    fail calls.invalid("This statement is closed. Reopen it first.")
  }
}

fn entry_for(slip: Slip, direction: Direction, zone: ServerZone, tx: Tx) -> Entry {
  if slip.date > zone.to_local(tx.now).date {
    fail calls.invalid("The date can't be later than today.", field: "date")
  }

  Entry {
    transfer: Transfer { direction, amount: slip.amount, date: slip.date },
    remark: Private("fundraisers", Remark { note: slip.note, recorded_by: tx.user_id }),
  }
}

// Returns the books as they're saved, if that's just as the fundraiser saw them.
fn unchanged(db: State, staff: Staff, seen: Seen<StatementVersion>) -> (OfferKey, Books) {
  key: OfferKey = (seen.value.event_id, seen.value.business_id)
  books = access.books(db, staff, key)
  seen.check_unchanged(
    books.version(key.0, key.1),
    message: "This statement has just changed. Look it over before you try again.",
  )
  (key, books)
}

fn save(edit db: State, key: OfferKey, changed: Ledger) {
  db.ledgers.put(key, Private(key.1, Ledger { ..changed, revision: changed.revision + 1 }))
}
