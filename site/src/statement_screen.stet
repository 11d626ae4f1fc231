// One business's statement for one event, where fundraisers keep it.
import calls
import locale
import ../../src/ledger { Direction }
import ../../src/money
import ./entry_dialog { EntryDialog, NewEntry }
import ./layout { Shell }
import ./statement_changes as changes { Snapshot }
import ./statement_parts { BalanceBadge, Figures, TransferLabel, transfer_text }

view StatementScreen(
  id: Text,
  business_id: Text,
) at "/events/{id}/statements/{business_id}" in Shell {
  live sheet = await Server.money.sheet(id, business_id)
  live summary = @sheet.summary
  live balance = @summary.statement.balance
  live decision = calls.deciding_on(@sheet.version)

  // The screen keeps changing behind a question or a form. So each button takes a snapshot as it's
  // pressed, and its change goes by that alone.
  live snapshot = Snapshot { seen: @decision.seen, balance: @balance }
  var new_entry: NewEntry? = none

  fn open_form(direction: Direction) { @new_entry = NewEntry { direction, saw: @snapshot } }

  <title>"{@summary.name}'s statement"</title>
  <header>
    <hgroup>
      <h1>"{@summary.name}'s statement"</h1>
      <p><a href="/events/{id}">{@summary.title}</a>" · {locale.date(@summary.date)}"</p>
    </hgroup>
    <BalanceBadge statement={@summary.statement}/>
  </header>
  <Figures statement={@summary.statement}/>
  <div class="row">
    if @sheet.is_closed {
      <p class="muted">"This statement is closed."</p>
      <button on.click={await changes.reopen(@snapshot)}>"Reopen"</button>
    } else {
      <button class="primary" on.click={open_form(:payment)}>"Record a payment"</button>
      if @balance is :to_refund(_) {
        <button on.click={open_form(:refund)}>"Record a refund"</button>
      }
      if not @sheet.is_upcoming and @balance is :owes(_) | :to_refund(_) {
        <button class="ghost" on.click={await changes.close(@snapshot)}>"Close statement"</button>
      }
    }
  </div>
  <section>
    <h2>"Entries"</h2>
    if @sheet.lines.is_empty() { <p class="empty">"Nothing has been recorded."</p> }
    <ul class="list entries">
      for place, line in @sheet.lines key place {
        <li>
          <div>
            <TransferLabel transfer={line.transfer}/>
            if not line.note.is_blank() { <small>"“{line.note}”"</small> }
            <small>"Recorded by {line.recorded_by}"</small>
          </div>
          if not line.transfer.is_void and not @sheet.is_closed {
            <button
              class="ghost small"
              aria-label="Void entry {place + 1}: {transfer_text(line.transfer)}"
              on.click={await changes.void(@snapshot, place, line.transfer)}
            >
              "Void"
            </button>
          }
        </li>
      }
    </ul>
  </section>
  if @new_entry is some(entry) {
    <EntryDialog
      sheet={@sheet}
      entry={entry}
      on.outdated={@new_entry = NewEntry { ..entry, saw: @snapshot }}
      on.close={@new_entry = none}
    />
  }
}
