// The changes that a fundraiser makes to a statement, and the questions that come first.
import calls { Seen }
import widgets/dialog
import ../../src/bookkeeping { Slip }
import ../../src/ledger { Direction, Transfer }
import ../../src/money { Sheet }
import ../../src/statement { Balance, StatementVersion }
import ./statement_parts { transfer_text }
import ./words { dollars }

// The statement as the fundraiser saw it when they began a change. A question takes its figures
// from this, and the change is refused if the statement is different by the time that it's sent.
pub data Snapshot { seen: Seen<StatementVersion>, balance: Balance }

// Returns false if they're asked about an overpayment, and say no.
pub fn record(saw: Snapshot, latest: Sheet, direction: Direction, slip: Slip) -> Bool {
  if direction is :refund {
    await Server.bookkeeping.record_refund(saw.seen, slip)
    return true
  }

  excess = excess_to_confirm(saw, latest, slip)
  if excess is some(amount) {
    is_sure = await dialog.confirm(
      "Record {dollars(slip.amount)} from {latest.summary.name}?",
      detail: "That's {dollars(amount)} more than it owes.",
      accept: "Yes, record it",
    )
    if not is_sure { return false }
  }

  await Server.bookkeeping.record_payment(saw.seen, slip, excess is not none)
  true
}

// How far a payment is above what's owed, if that needs asking about. The page works this out, and
// doesn't wait to be told, since a form warns of unsaved text after any refusal during its press.
//
// Confirming can't help a payment that's out of date, or dated after today. So that goes unasked,
// and the server says what's wrong. A wrong guess is safe, as the server refuses any overpayment
// that isn't confirmed.
fn excess_to_confirm(saw: Snapshot, latest: Sheet, slip: Slip) -> Int? {
  if saw.seen.value != latest.version or slip.date > latest.today { return none }
  owed = if saw.balance is :owes(amount) { amount } else { 0 }
  if slip.amount > owed { slip.amount - owed } else { none }
}

// `place` is the entry's place in its statement, from 0.
pub fn void(saw: Snapshot, place: Int, transfer: Transfer) {
  is_sure = await dialog.confirm(
    "Void this entry?",
    detail: "{transfer_text(transfer)}. It stays listed, and no longer counts. This can't be undone.",
    accept: "Yes, void it",
    is_destructive: true,
  )
  if is_sure { await Server.bookkeeping.void(saw.seen, place) }
}

pub fn close(saw: Snapshot) {
  outcome = outcome_of_closing(saw.balance) else return
  detail = "{outcome} Nothing can be recorded or voided until it's reopened."
  if await dialog.confirm("Close this statement?", detail: detail, accept: "Yes, close it") {
    await Server.bookkeeping.close(saw.seen)
  }
}

fn outcome_of_closing(balance: Balance) -> Text? {
  match balance {
    :owes(amount) => "{dollars(amount)} will be written off."
    :to_refund(amount) => "{dollars(amount)} will be kept as a gift."
    else => none
  }
}

pub fn reopen(saw: Snapshot) { await Server.bookkeeping.reopen(saw.seen) }
