// What a business has paid for one event, and been refunded, as it's saved.
import time
import server/private_rows { Private }
import ./promises
import ./terms { Amount }

pub type Direction = payment | refund

// The part of an entry that its business sees.
pub data Transfer { direction: Direction, amount: Amount, date: time.Date, is_void: Bool = false }

// What it adds to the money that we hold.
pub fn Transfer.effect(self) -> Int {
  if @is_void { 0 } else if @direction is :payment { Int(@amount) } else { -Int(@amount) }
}

pub type Memo = Text where it.char_count() <= 200, "Keep the note to 200 characters."

// The part that only fundraisers see. `recorded_by` is an account's id.
pub data Remark { note: Memo, recorded_by: Text }

pub data Entry { transfer: Transfer, remark: Private<Remark> }

pub fn Entry.voided(self) -> Entry {
  Entry { ..self, transfer: Transfer { ..@transfer, is_void: true } }
}

// An entry is known by its place in the list. `revision` counts the changes, so that closing and
// reopening can't be taken for no change at all.
pub data Ledger { entries: List<Entry> = [], is_closed: Bool = false, revision: Int = 0 }

// Its payments less its refunds.
pub fn Ledger.held(self) -> Int {
  claim result == promises.total(@entries, :payment) - promises.total(@entries, :refund)

  @entries.sum(entry => entry.transfer.effect())
}
