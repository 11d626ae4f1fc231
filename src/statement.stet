// Where one business stands with one event: what's due, against what we hold. Each of these types
// is made from the one before it, and only the first is saved.
// - A `Ledger` has the business's entries, which are its payments and refunds.
// - `Books` are that ledger, with what's due. They never leave the server.
// - A `Statement` has the figures that the books come to. Its business may see it.
// - A `Summary` is a statement, with the names of its business and its event.
//
// Fundraisers get summaries from money.stet, in two forms.
// - A `StatementList` has several, with their totals.
// - A `Sheet` has one, with its entries and all else that its own screen needs.
import ./event { Stage }
import ./ledger { Ledger }

// All that a statement is worked out from. access.stet opens these.
pub data Books { due: Int, ledger: Ledger }

// Any other statement has nothing to say.
pub fn Books.is_listed(self) -> Bool { @due > 0 or not @ledger.entries.is_empty() }

pub type Balance = settled | owes(Int) | to_refund(Int) | written_off(Int) | kept_as_gift(Int)

pub fn Books.balance(self) -> Balance {
  short = @due - @ledger.held()
  if short == 0 { return :settled }
  if @ledger.is_closed {
    if short > 0 { :written_off(short) } else { :kept_as_gift(-short) }
  } else {
    if short > 0 { :owes(short) } else { :to_refund(-short) }
  }
}

pub fn Balance.owed(self) -> Int {
  if self is :owes(amount) { amount } else { 0 }
}

pub fn Balance.refundable(self) -> Int {
  if self is :to_refund(amount) { amount } else { 0 }
}

// Its business is shown this too.
pub data Statement { due: Int, held: Int, balance: Balance, is_overdue: Bool }

pub fn Books.statement(self, stage: Stage) -> Statement {
  balance = @balance()
  Statement {
    due: @due,
    held: @ledger.held(),
    balance,
    is_overdue: stage is :over and balance is :owes(_),
  }
}

// Stands for a statement as it was at one time. Each change to a ledger brings this.
pub data StatementVersion { event_id: Text, business_id: Text, due: Int, revision: Int }

pub fn Books.version(self, event_id: Str, business_id: Str) -> StatementVersion {
  StatementVersion { event_id, business_id, due: @due, revision: @ledger.revision }
}
