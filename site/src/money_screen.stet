// Where fundraisers see who still owes, and whom to repay.
import fields
import locale
import time
import extra/data_table { DataTable }
import ../../src/money { Summary }
import ./layout { Shell }
import ./statement_parts { BalanceBadge }
import ./words { dollars }

data Row { id: Text, name: Text, title: Text, date: time.Date, email: Text }
Row is fields.Fields

fn row_id(summary: Summary) -> Text { "{summary.event_id} {summary.business_id}" }

view MoneyScreen() at "/money" in Shell {
  live found = await Server.money.outstanding()
  live by_id = Map.of(@found.listed.summaries, it => (row_id(it), it))
  live rows = @found.listed.summaries.map(it => Row {
    id: row_id(it),
    name: it.name,
    title: it.title,
    date: it.date,
    email: @found.emails.get(it.business_id) else "",
  })

  live columns = [
    data_table.column("name", "Business", cell_class: "wrap"),
    data_table.column("title", "Event", cell_class: "wrap"),
    data_table.column("date", "Date"),
    data_table.column("email", "Email", cell_class: "wrap"),
    data_table.column("balance", "Statement", cell_class: "wrap", has_data: false),
  ]
  live table = data_table.table(@rows, row => row.id, @columns)

  <title>"Money"</title>
  <header>
    <hgroup><h1>"Money"</h1><p>"Every statement that's neither settled nor closed."</p></hgroup>
  </header>
  <div class="money">
    <dl class="stats">
      <div><dt>"Owed"</dt><dd>{dollars(@found.listed.owed)}</dd></div>
      <div><dt>"To refund"</dt><dd>{dollars(@found.listed.to_refund)}</dd></div>
    </dl>
    <DataTable table={@table} label="Statements" empty="Nothing is owed, and nothing is to refund.">
      view cell(row, field) {
        summary = @by_id.get(row.id) else return
        match field {
          "name" => <a href="/events/{summary.event_id}/statements/{summary.business_id}">
            <b>{row.name}</b>
          </a>
          "title" => <a href="/events/{summary.event_id}">{row.title}</a>
          "date" => "{locale.date(row.date)}"
          "email" => <a href="mailto:{row.email}">{row.email}</a>
          else => <BalanceBadge statement={summary.statement}/>
        }
      }
    </DataTable>
  </div>
}
