// The fundraisers' directory, where they find a contact or correct a business's trade.
import editing { Draft }
import fields
import extra/data_table { DataTable }
import widgets/dialog
import ../../src/businesses { DirectoryRow }
import ../../src/trades { Trade }
import ./layout { Field, Shell }

data Row { id: Text, name: Text, trade: Text, contact: Text, email: Text }
Row is fields.Fields

view BusinessesScreen() at "/businesses" in Shell {
  live directory = await Server.businesses.list()
  live all_trades = await Server.trades.list()
  live rows = @directory.map(it => Row {
    id: it.id,
    name: it.business.name,
    trade: it.trade,
    contact: it.contact,
    email: it.email,
  })

  live columns = [
    data_table.column("name", "Business"),
    data_table.column("trade", "Trade", filter: true),
    data_table.column("contact", "Contact"),
    data_table.column("email", "Email"),
    data_table.actions_column("Actions", width: 110),
  ]
  live table = data_table.table(@rows, row => row.id, @columns, default_sort: "name")
  var correcting_id: Text? = none

  <title>"Businesses"</title>
  <header>
    <hgroup>
      <h1>"Businesses"</h1>
      <p>"Each chose its own trade. Correct any that's wrong, since exclusivity goes by it."</p>
    </hgroup>
    <a class="button" href="/businesses/trades">"Edit the trades"</a>
  </header>
  <DataTable table={@table} label="Businesses" empty="No business has registered yet.">
    view cell(row, field) {
      match field {
        "name" => <b>{row.name}</b>
        "email" => <a href="mailto:{row.email}">{row.email}</a>
        "actions" => <button
          class="ghost small"
          aria-label="Correct {row.name}"
          on.click={@correcting_id = row.id}
        >
          "Correct"
        </button>
        else => "{@table.cell_text(row, field)}"
      }
    }
  </DataTable>
  if @directory.first_where(it => it.id == @correcting_id) is some(listed) {
    <CorrectionDialog listed={listed} all_trades={@all_trades} on.close={@correcting_id = none}/>
  }
}

view CorrectionDialog(listed: DirectoryRow, all_trades: List<Trade>, on.close) {
  var draft = Draft.of(listed.business)

  <dialog.Dialog aria-label="Correct a business" on.close={on.close()}>
    <form
      edits={edit @draft}
      key={listed.id}
      on.submit={
        await Server.businesses.correct(listed.id, form)
        on.close()
      }
    >
      <h2>"Correct a business"</h2>
      <Field label="Business name" value={edit @draft.name} required/>
      <label>
        "Its trade"
        <select value={edit @draft.trade_id}>
          for trade in all_trades { <option value={trade.id}>{trade.name}</option> }
        </select>
      </label>
      <footer>
        <button class="primary">"Save"</button>
        <button type="button" class="ghost" on.click={on.close()}>"Cancel"</button>
      </footer>
    </form>
  </dialog.Dialog>
}
