// Where fundraisers see whether exclusivity has paid.
import fields
import locale
import time
import extra/data_table { DataTable }
import ../../src/report { Decision, Tally }
import ../../src/terms { Kind }
import ./bars { Bars }
import ./layout { Shell }
import ./words { dollars }

view ReportScreen() at "/report" in Shell {
  live found = await Server.report.exclusivity()

  <title>"Does exclusivity pay?"</title>
  <header>
    <hgroup>
      <h1>"Does exclusivity pay?"</h1><p class="verdict">{verdict(@found.went_exclusive)}</p>
    </hgroup>
  </header>
  if @found.decisions.is_empty() {
    <p class="empty">"This fills in as you accept exclusive offers, or pass them up."</p>
    return
  }
  <div class="columns tallies">
    <TallyCard title="Where we went exclusive" chosen={:exclusive} tally={@found.went_exclusive}/>
    <TallyCard title="Where we stayed open" chosen={:ordinary} tally={@found.stayed_open}/>
  </div>
  <p class="muted">
    "“Raised” counts only accepted offers, so it can still grow where a trade stayed open. “Passed up” is what was on offer when the trade's first sponsor was accepted. It counts offers that were waiting or declined as “Not this time”, but not those declined as “Not suitable”. “Not collected” is what a decision's sponsors owe, or had written off."
  </p>
  <section><h2>"By trade"</h2><TradeTallies by_trade={@found.by_trade}/></section>
  <section><h2>"Every decision"</h2><DecisionTable decisions={@found.decisions}/></section>
}

fn verdict(deals: Tally) -> Text {
  gain = deals.exclusive - deals.ordinary
  if deals.count == 0 {
    "It's too soon to say. No exclusive offer has been accepted."
  } else if gain > 0 {
    "Yes. Exclusive deals have raised {dollars(gain)} more than the ordinary offers they replaced."
  } else if gain < 0 {
    "No. Exclusive deals have raised {dollars(-gain)} less than the ordinary offers they replaced."
  } else {
    "Not so far. Exclusive deals have only matched the ordinary offers they replaced."
  }
}

view TallyCard(title: Str, chosen: Kind, tally: Tally) {
  <div class="card stack">
    <div class="row spread">
      <h2>{title}</h2>
      <span class="badge {chosen.name}">{tally.count.with_noun("time", "times")}</span>
    </div>
    <Bars
      exclusive_label={
        if chosen is :exclusive { "Exclusive, raised" } else { "Exclusive, passed up" }
      }
      exclusive={tally.exclusive}
      ordinary_label={if chosen is :ordinary { "Ordinary, raised" } else { "Ordinary, passed up" }}
      ordinary={tally.ordinary}
      scale={max(tally.exclusive, tally.ordinary)}
    />
  </div>
}

// All the trades are drawn to one scale, so that they can be compared.
view TradeTallies(by_trade: List<(Text, Tally)>) {
  live scale = by_trade.map(((_, tally)) => max(tally.exclusive, tally.ordinary)).max() else 0

  <ul class="list trade-tallies">
    for (trade, tally) in by_trade key trade {
      <li>
        <div>
          <h3>{trade}</h3>
          <small>"Exclusivity is worth {signed_dollars(tally.exclusive - tally.ordinary)}"</small>
        </div>
        <Bars
          exclusive_label="Exclusive"
          exclusive={tally.exclusive}
          ordinary_label="Ordinary"
          ordinary={tally.ordinary}
          scale={@scale}
        />
      </li>
    }
  </ul>
}

data Row {
  event_id: Text,
  title: Text,
  date: time.Date,
  trade: Text,
  choice: Text,
  raised: Int,
  passed_up: Int,
  gain: Int,
  not_collected: Int,
}

Row is fields.Fields

fn Row.new(decision: Decision) -> Row {
  Decision { event_id, title, date, trade, chosen, exclusive, ordinary, not_collected } = decision
  (choice, raised, passed_up) = match chosen {
    :exclusive => ("Went exclusive", exclusive, ordinary)
    :ordinary => ("Stayed open", ordinary, exclusive)
  }

  Row {
    event_id,
    title,
    date,
    trade,
    choice,
    raised,
    passed_up,
    gain: raised - passed_up,
    not_collected,
  }
}

view DecisionTable(decisions: List<Decision>) {
  live columns = [
    data_table.column("title", "Event", cell_class: "wrap"),
    data_table.column("date", "Date"),
    data_table.column("trade", "Trade", filter: true, cell_class: "wrap"),
    data_table.column("choice", "Choice", filter: true),
    data_table.column("raised", "Raised"),
    data_table.column("passed_up", "Passed up"),
    data_table.column("gain", "Gain"),
    data_table.column("not_collected", "Not collected"),
  ]
  live rows = decisions.map(decision => Row(decision))
  live table =
    data_table.table(@rows, row => "{row.event_id} {row.trade}", @columns, default_sort: "-date")

  <DataTable table={@table} label="Decisions" class="decisions">
    view cell(row, field) {
      match field {
        "title" => <a href="/events/{row.event_id}">{row.title}</a>
        "date" => "{locale.date(row.date)}"
        "raised" => "{dollars(row.raised)}"
        "passed_up" => "{dollars(row.passed_up)}"
        "not_collected" => "{dollars(row.not_collected)}"
        "gain" => <b class.success={row.gain > 0} class.danger={row.gain < 0}>
          {signed_dollars(row.gain)}
        </b>
        else => "{@table.cell_text(row, field)}"
      }
    }
  </DataTable>
}

fn signed_dollars(amount: Int) -> Text {
  if amount > 0 { "+{dollars(amount)}" } else { dollars(amount) }
}
