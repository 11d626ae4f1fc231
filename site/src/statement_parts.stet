// The parts of a statement that look the same to everyone.
import locale
import ../../src/ledger { Direction, Transfer }
import ../../src/statement { Balance, Statement }
import ./words { dollars }

pub fn balance_text(balance: Balance) -> Text {
  match balance {
    :settled => "Settled"
    :owes(amount) => "Owes {dollars(amount)}"
    :to_refund(amount) => "To refund {dollars(amount)}"
    :written_off(amount) => "Written off {dollars(amount)}"
    :kept_as_gift(amount) => "Kept as a gift {dollars(amount)}"
  }
}

pub view BalanceBadge(statement: Statement) {
  <span class="row balance">
    <span
      class="badge"
      class.success={statement.balance is :settled}
      class.warning={statement.balance is :owes(_)}
      class.hue-1={statement.balance is :to_refund(_)}
    >
      {balance_text(statement.balance)}
    </span>
    if statement.is_overdue { <span class="badge danger">"Overdue"</span> }
  </span>
}

pub view Figures(statement: Statement) {
  <dl class="stats figures">
    <div><dt>"Due"</dt><dd>{dollars(statement.due)}</dd></div>
    <div><dt>"Received"</dt><dd>{dollars(statement.held)}</dd><dd>"after any refunds"</dd></div>
  </dl>
}

pub fn transfer_text(transfer: Transfer) -> Text {
  "{if transfer.direction is :payment { "Payment" } else { "Refund" }} of {dollars(transfer.amount)}"
}

pub view TransferLabel(transfer: Transfer) {
  words = "{transfer_text(transfer)} · {locale.date(transfer.date)}"

  <p class="row transfer">
    if transfer.is_void {
      <s class="muted">{words}</s><span class="badge">"Voided"</span>
    } else {
      <b>{words}</b>
    }
  </p>
}
