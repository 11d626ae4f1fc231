// The offers in one contest.
import fields
import extra/data_table
import ../../src/contest { Bid, Contest }
import ../../src/offer { Reason }
import ../../src/terms { Kind }
import ./badges { StatusBadge, reason_text }
import ./words { dollars_or_dash }

// A button that a fundraiser has pressed.
pub type Choice =
  | accept(bid: Bid, kind: Kind, amount: Int)
  | accept_all_ordinary
  | decline(bid: Bid, reason: Reason?)  // They're asked for a reason if there's none yet.
  | reconsider(Bid)
  | release(Bid)

data Row { id: Text, name: Text, ordinary: Int?, exclusive: Int? }
Row is fields.Fields

fn Row.new(bid: Bid) -> Row {
  Row {
    id: bid.business_id,
    name: bid.name,
    ordinary: bid.terms.ordinary,
    exclusive: bid.terms.exclusive,
  }
}

pub view BidTable(
  contest: Contest,
  disabled_ids: List<Text>,
  is_upcoming: Bool,
  is_busy: Bool,
  on.choose: Choice,
) {
  live columns = [
    data_table.column("name", "Business", cell_class: "wrap"),
    data_table.column("ordinary", "Ordinary", width: 170, cell_class: "wrap"),
    data_table.column("exclusive", "Exclusive", width: 170, cell_class: "wrap"),
    data_table.actions_column("Actions", width: 110),
  ]
  live rows = contest.bids.map(bid => Row(bid))
  live table = data_table.table(@rows, row => row.id, @columns, is_paged: false)

  <data_table.Table table={@table} label="{contest.trade} offers">
    view cell(row, field) {
      bid = contest.bids.first_where(it => it.business_id == row.id) else return
      if Kind.from_name(field) is some(kind) {
        <AmountCell
          bid={bid}
          kind={kind}
          is_upcoming={is_upcoming}
          is_busy={is_busy}
          on.choose={on.choose(value)}
        />
      } else if field == "name" {
        <Bidder bid={bid} is_disabled={disabled_ids.has(row.id)} is_upcoming={is_upcoming}/>
      } else if is_upcoming {
        <OtherChoice bid={bid} is_busy={is_busy} on.choose={on.choose(value)}/>
      }
    }
  </data_table.Table>
}

view Bidder(bid: Bid, is_disabled: Bool, is_upcoming: Bool) {
  <div class="bidder">
    <div class="row">
      <b>{bid.name}</b><StatusBadge status={bid.status} is_upcoming={is_upcoming}/>
      if is_disabled { <span class="badge danger">"Account disabled"</span> }
    </div>
    if not bid.terms.note.is_blank() { <small class="muted">"“{bid.terms.note}”"</small> }
    if bid.declined_as is some(reason) { <small class="muted reason">{reason_text(reason)}</small> }
    if bid.accepted_by is some(name) { <small class="muted">"Accepted by {name}"</small> }
  </div>
}

view AmountCell(bid: Bid, kind: Kind, is_upcoming: Bool, is_busy: Bool, on.choose: Choice) {
  offered = if kind is :exclusive { bid.terms.exclusive } else { bid.terms.ordinary }
  is_acceptable = is_upcoming and bid.acceptable.has(kind)

  if is_acceptable and offered is some(amount) {
    <button
      class="small accept {kind.name}"
      aria-label="Accept {bid.name}'s {kind.name} offer"
      aria-disabled={is_busy}
      on.click={on.choose(:accept(bid, kind, amount))}
    >
      "Accept"
    </button>
  }
  <span
    class="amount"
    class.declined={bid.status is :declined and offered is not none}
    class.agreed={bid.status == :accepted(kind)}
    class.muted={not is_acceptable}
  >
    {dollars_or_dash(offered)}
  </span>
}

view OtherChoice(bid: Bid, is_busy: Bool, on.choose: Choice) {
  (verb, choice) = match bid.status {
    :accepted(_) => ("Release", Choice.release(bid))
    :declined => ("Reconsider", Choice.reconsider(bid))
    :waiting | :shut_out => ("Decline", Choice.decline(bid, none))
  }

  <button
    class="ghost small"
    aria-label="{verb} {bid.name}"
    aria-disabled={is_busy}
    on.click={on.choose(choice)}
  >
    {verb}
  </button>
}
