// The statements at one event, as fundraisers see them.
import fields
import router
import text_search
import extra/data_table
import widgets/combobox
import ../../src/contest { Bid }
import ../../src/money { StatementList }
import ./statement_parts { BalanceBadge }
import ./words { dollars }

data Row { id: Text, name: Text, due: Int, received: Int }
Row is fields.Fields

pub view MoneySection(event_id: Text, shown: StatementList, bids: List<Bid>) {
  live by_business = Map.of(shown.summaries, it => (it.business_id, it.statement))
  live rows = shown.summaries.map(it => Row {
    id: it.business_id,
    name: it.name,
    due: it.statement.due,
    received: it.statement.held,
  })

  live columns = [
    data_table.column("name", "Business", cell_class: "wrap"),
    data_table.column("due", "Due"),
    data_table.column("received", "Received"),
    data_table.column("balance", "Statement", cell_class: "wrap", has_data: false),
  ]
  live table = data_table.table(@rows, row => row.id, @columns, is_paged: false)
  live unlisted = bids.filter(bid => not @by_business.has(bid.business_id))

  <section class="money">
    <h2>"Money"</h2>
    <dl class="stats">
      <div><dt>"Received"</dt><dd>{dollars(shown.received)}</dd></div>
      <div><dt>"Owed"</dt><dd>{dollars(shown.owed)}</dd></div>
      <div><dt>"To refund"</dt><dd>{dollars(shown.to_refund)}</dd></div>
    </dl>
    <data_table.Table
      table={@table}
      label="Statements"
      empty="Nothing is due, and nothing has been recorded."
    >
      view cell(row, field) {
        match field {
          "name" => <a href="/events/{event_id}/statements/{row.id}"><b>{row.name}</b></a>
          "due" => "{dollars(row.due)}"
          "received" => "{dollars(row.received)}"
          else => if @by_business.get(row.id) is some(statement) {
            <BalanceBadge statement={statement}/>
          }
        }
      }
    </data_table.Table>
    <OtherPayers event_id={event_id} bids={@unlisted}/>
  </section>
}

// A business may pay before it's accepted, when its statement isn't listed yet. If the field went
// with a search still in it, the page would warn of unsaved text.
view OtherPayers(event_id: Text, bids: List<Bid>) {
  var typed = ""
  live matches = bids.filter(bid => text_search.contains(bid.name, @typed))

  if bids.is_empty() and @typed.is_empty() { return }
  <label class="short">
    "Record a payment from another business"
    <combobox.Combobox
      placeholder="Any that has made an offer"
      no_options="No other offer is from a business of that name."
      text={@typed}
      options={@matches}
      on.input={@typed = value}
      on.pick={
        @typed = ""
        router.push("/events/{event_id}/statements/{value.business_id}")
      }
    >
      view row(bid) { {bid.name} }
    </combobox.Combobox>
  </label>
}
