// The form for a payment or a refund.
import widgets/dialog
import ../../src/bookkeeping { Slip }
import ../../src/ledger { Direction }
import ../../src/money { Sheet }
import ./layout { Field }
import ./statement_changes as changes { Snapshot }
import ./statement_parts { BalanceBadge }

pub data NewEntry { direction: Direction, saw: Snapshot }

// This covers the screen, so it repeats the balance, which someone else may change. It calls
// `on.outdated` when a refusal tells the fundraiser of such a change. It then needs a new snapshot,
// so that their next press goes by the new figures.
pub view EntryDialog(sheet: Sheet, entry: NewEntry, on.outdated, on.close) {
  live direction = entry.direction

  fn save(slip: Slip) {
    is_saved = await changes.record(entry.saw, sheet, @direction, slip) catch e {
      if e.code == "changed_elsewhere" { on.outdated() }
      fail e
    }

    if is_saved { on.close() }
  }

  <dialog.Dialog aria-label="New {@direction.name}" on.close={on.close()}>
    // allow(unchecked-edit): it adds an entry, and only suggests today's date.
    <form key={@direction} on.submit={await save(form)}>
      <h2>
        "{if @direction is :payment { "Payment from" } else { "Refund to" }} {sheet.summary.name}"
      </h2>
      <BalanceBadge statement={sheet.summary.statement}/>
      <div class="pair">
        <Field label="Amount" name="amount" inputmode="numeric" placeholder="$" required/>
        <Field label="Date" name="date" type="date" value="{sheet.today}" required/>
      </div>
      <Field label="A note for fundraisers (optional)" name="note"/>
      <footer>
        <button class="primary">"Save {@direction.name}"</button>
        <button type="button" class="ghost" on.click={on.close()}>"Cancel"</button>
      </footer>
    </form>
  </dialog.Dialog>
}
