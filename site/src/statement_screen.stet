// One business's statement for one event, where fundraisers keep it.
import calls { Seen }
import locale
import widgets/dialog
import ../../src/bookkeeping { Slip }
import ../../src/ledger { Direction }
import ../../src/money { Line, Sheet }
import ../../src/statement { StatementVersion }
import ./layout { Field, Shell }
import ./statement_parts { BalanceBadge, Figures, TransferLabel, transfer_text }
import ./words { dollars }

// An entry that's being typed, with the statement as it was when that began.
data Recording { direction: Direction, seen: Seen<StatementVersion>, owed: Int }

view StatementScreen(
  id: Text,
  business_id: Text,
) at "/events/{id}/statements/{business_id}" in Shell {
  live sheet = await Server.money.sheet(id, business_id)
  live summary = @sheet.summary
  live balance = @summary.statement.balance

  // This lets through whatever comes with the answer to an earlier save. So each change takes its
  // `seen` as it begins, and not after its question or its form.
  live decision = calls.deciding_on(@sheet.version)
  var recording: Recording? = none

  fn begin(direction: Direction) {
    owed = if @balance is :owes(amount) { amount } else { 0 }
    @recording = Recording { direction, seen: @decision.seen, owed }
  }

  fn void(place: Int, line: Line) {
    seen = copy @decision.seen
    is_sure = await dialog.confirm(
      "Void this entry?",
      detail: "{transfer_text(line.transfer)}. It stays listed, and no longer counts. This can't be undone.",
      accept: "Yes, void it",
      is_destructive: true,
    )
    if is_sure { await Server.bookkeeping.void(seen, place) }
  }

  fn close(outcome: Text) {
    seen = copy @decision.seen
    detail = "{outcome} Nothing can be recorded or voided until it's reopened."
    if await dialog.confirm("Close this statement?", detail: detail, accept: "Yes, close it") {
      await Server.bookkeeping.close(seen)
    }
  }

  <title>"{@summary.name}'s statement"</title>
  <header>
    <hgroup>
      <h1>"{@summary.name}'s statement"</h1>
      <p><a href="/events/{id}">{@summary.title}</a>" · {locale.date(@summary.date)}"</p>
    </hgroup>
    <BalanceBadge statement={@summary.statement}/>
  </header>
  <Figures statement={@summary.statement}/>
  <div class="row">
    if @sheet.is_closed {
      <p class="muted">"This statement is closed."</p>
      <button on.click={await Server.bookkeeping.reopen(@decision.seen)}>"Reopen"</button>
    } else {
      <button class="primary" on.click={begin(:payment)}>"Record a payment"</button>
      if @balance is :to_refund(_) {
        <button on.click={begin(:refund)}>"Record a refund"</button>
      }
      if not @sheet.is_upcoming and outcome_of_closing(@sheet) is some(outcome) {
        <button class="ghost" on.click={await close(outcome)}>"Close statement"</button>
      }
    }
  </div>
  <section>
    <h2>"Entries"</h2>
    if @sheet.lines.is_empty() { <p class="empty">"Nothing has been recorded."</p> }
    <ul class="list entries">
      for place, line in @sheet.lines key place {
        <li>
          <div>
            <TransferLabel transfer={line.transfer}/>
            if not line.note.is_blank() { <small>"“{line.note}”"</small> }
            <small>"Recorded by {line.recorded_by}"</small>
          </div>
          if not line.transfer.is_void and not @sheet.is_closed {
            <button
              class="ghost small"
              aria-label="Void entry {place + 1}: {transfer_text(line.transfer)}"
              on.click={await void(place, line)}
            >
              "Void"
            </button>
          }
        </li>
      }
    </ul>
  </section>
  if @recording is some(recording) {
    <EntryDialog
      sheet={@sheet}
      recording={recording}
      on.outdated={begin(recording.direction)}
      on.close={@recording = none}
    />
  }
}

fn outcome_of_closing(sheet: Sheet) -> Text? {
  match sheet.summary.statement.balance {
    :owes(amount) => "{dollars(amount)} will be written off."
    :to_refund(amount) => "{dollars(amount)} will be kept as a gift."
    else => none
  }
}

// This covers the screen, so it repeats the balance, which someone else may change. It's `outdated`
// once they've been told of such a change, so that their next press is about the new figures.
view EntryDialog(sheet: Sheet, recording: Recording, on.outdated, on.close) {
  live direction = recording.direction

  fn record(slip: Slip) {
    Recording { seen, owed, .. } = copy recording
    if @direction is :refund {
      await Server.bookkeeping.record_refund(seen, slip)
    } else {
      // This asks first, and not when the server does. Once a press has had a refusal, even one
      // that's caught, the page takes the form's text for unsaved.
      will_be_refused = seen.value != sheet.version or slip.date > sheet.today
      needs_confirming = slip.amount > owed and not will_be_refused
      if needs_confirming {
        is_sure = await dialog.confirm(
          "Record {dollars(slip.amount)} from {sheet.summary.name}?",
          detail: "That's {dollars(slip.amount - owed)} more than it owes.",
          accept: "Yes, record it",
        )
        if not is_sure { return }
      }

      await Server.bookkeeping.record_payment(seen, slip, needs_confirming)
    }

    on.close()
  }

  <dialog.Dialog aria-label="New {@direction.name}" on.close={on.close()}>
    // allow(unchecked-edit): it adds an entry, and only suggests today's date.
    <form
      key={@direction}
      on.submit={await record(form) catch e {
        if e.code == "changed_elsewhere" { on.outdated() }
        fail e
      }}
    >
      <h2>
        "{if @direction is :payment { "Payment from" } else { "Refund to" }} {sheet.summary.name}"
      </h2>
      <BalanceBadge statement={sheet.summary.statement}/>
      <div class="pair">
        <Field label="Amount" name="amount" inputmode="numeric" placeholder="$" required/>
        <Field label="Date" name="date" type="date" value="{sheet.today}" required/>
      </div>
      <Field label="A note for fundraisers (optional)" name="note"/>
      <footer>
        <button class="primary">"Save {@direction.name}"</button>
        <button type="button" class="ghost" on.click={on.close()}>"Cancel"</button>
      </footer>
    </form>
  </dialog.Dialog>
}
