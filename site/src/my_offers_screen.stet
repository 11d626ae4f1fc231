// All of a business's offers, in one table, and its statements.
import fields
import locale
import time
import extra/data_table
import ../../src/board { Posting }
import ./badges { StatusBadge }
import ./layout { Shell }
import ./own_statement { StatementCard }
import ./words { dollars, dollars_or_dash }

data Row { id: Text, title: Text, date: time.Date, ordinary: Int?, exclusive: Int?, pledged: Int? }
Row is fields.Fields

fn row_for(posting: Posting) -> Row? {
  (listing, offer) = (posting.listing, try posting.offer)
  pledged: Int? = match offer.status {
    _ if listing.stage is :canceled => none
    :accepted(:ordinary) => offer.terms.ordinary
    :accepted(:exclusive) => offer.terms.exclusive
    else => none
  }

  Row {
    id: listing.id,
    title: listing.details.title,
    date: listing.details.date,
    ordinary: offer.terms.ordinary,
    exclusive: offer.terms.exclusive,
    pledged,
  }
}

view MyOffersScreen() at "/offers" in Shell {
  live postings = await Server.board.events()
  live rows = @postings.filter_map(row_for)
  live columns = [
    data_table.column("title", "Event", cell_class: "wrap"),
    data_table.column("date", "Date"),
    data_table.column("status", "Status", has_data: false),
    data_table.column("ordinary", "Ordinary"),
    data_table.column("exclusive", "Exclusive"),
    data_table.column("pledged", "Pledged"),
  ]
  live table =
    data_table.table(@rows, row => row.id, @columns, default_sort: "-date", is_paged: false)

  <title>"Your offers"</title>
  <header>
    <hgroup>
      <h1>"Your offers"</h1>
      total = @rows.sum(row => row.pledged else 0)
      if total > 0 { <p>"You've pledged {dollars(total)} in all. Thank you!"</p> }
    </hgroup>
  </header>
  <data_table.Table table={@table} label="Offers" empty="You haven't made an offer yet.">
    view cell(row, field) {
      match field {
        "title" => <a class="row-link" href="/events/{row.id}">{row.title}</a>
        "date" => "{locale.date(row.date)}"
        "ordinary" => "{dollars_or_dash(row.ordinary)}"
        "exclusive" => "{dollars_or_dash(row.exclusive)}"
        "pledged" => <b>{dollars_or_dash(row.pledged)}</b>
        else => <StatusCell posting={@postings.first_where(it => it.listing.id == row.id)}/>
      }
    }
  </data_table.Table>
  if @postings.any(it => it.money is not none) { <Statements postings={@postings.reversed()}/> }
}

// A statement outlasts its offer, so these aren't part of the table.
view Statements(postings: List<Posting>) {
  <section>
    <h2>"Your statements"</h2>
    <div class="event-cards statements">
      for posting in postings key posting.listing.id {
        own = posting.money else continue
        <StatementCard own={own}>
          <div>
            <h3><a href="/events/{posting.listing.id}">{posting.listing.details.title}</a></h3>
            <small class="muted">{locale.date(posting.listing.details.date)}</small>
          </div>
        </StatementCard>
      }
    </div>
  </section>
}

view StatusCell(posting: Posting?) {
  stage = posting?.listing.stage else return

  if stage is :canceled {
    <span class="badge danger">"Event canceled"</span>
  } else if posting?.offer is some(offer) {
    <StatusBadge status={offer.status} is_upcoming={stage is :upcoming}/>
  }
}
