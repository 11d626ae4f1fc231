// The offers in one contest.
import fields
import extra/data_table
import ../../src/contest { Bid, Contest }
import ./words { dollars }

data Row { id: Text, name: Text, ordinary: Int?, exclusive: Int? }
Row is fields.Fields

fn Row.new(bid: Bid) -> Row {
  Row {
    id: bid.business_id,
    name: bid.name,
    ordinary: bid.terms.ordinary,
    exclusive: bid.terms.exclusive,
  }
}

pub view BidTable(contest: Contest) {
  live columns = [
    data_table.column("name", "Business", cell_class: "wrap"),
    data_table.column("ordinary", "Ordinary"),
    data_table.column("exclusive", "Exclusive"),
  ]
  live table =
    data_table.table(contest.bids.map(bid => Row(bid)), row => row.id, @columns, is_paged: false)

  <data_table.Table table={@table} label="{contest.trade} offers">
    view cell(row, field) {
      bid = contest.bids.first_where(it => it.business_id == row.id) else return
      match field {
        "name" => <Bidder bid={bid}/>
        "ordinary" => <AmountCell amount={row.ordinary}/>
        else => <AmountCell amount={row.exclusive}/>
      }
    }
  </data_table.Table>
}

view Bidder(bid: Bid) {
  <div class="bidder">
    <b>{bid.name}</b>
    if not bid.terms.note.is_blank() { <small class="muted">"“{bid.terms.note}”"</small> }
  </div>
}

view AmountCell(amount: Int?) {
  <span class="amount">{amount.map(it => dollars(it)) else "—"}</span>
}
