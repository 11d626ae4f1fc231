// Where fundraisers keep the list of trades.
import calls
import editing { Draft }
import icons { Icon }
import ../../src/account
import ../../src/trades { Trade }
import ./layout { Shell }
import ./merge_dialog { MergeDialog }

view TradesScreen() at "/businesses/trades" in Shell {
  live is_fundraiser = await Server.account.is_fundraiser()
  live all_trades = await Server.trades.list()

  // This isn't kept in the trade's row, which goes if someone else merges or removes that trade.
  var duplicate: Trade? = none

  <title>"Trades"</title>
  <header>
    <hgroup>
      <h1>"Trades"</h1>
      <p>
        "Each business belongs to one. Keep them from overlapping, or two rivals could both be “the only one”."
      </p>
    </hgroup>
  </header>
  if not @is_fundraiser {
    <p class="alert">"Only fundraisers can change the trades."</p>
    return
  }
  <form
    class="row short"
    on.submit={
      await Server.trades.add(form)
      form.reset()
    }
  >
    <div><input name="name" aria-label="New trade" placeholder="New trade" required/></div>
    <button class="primary">"Add trade"</button>
  </form>
  <ul class="list short trades">
    for trade in @all_trades {
      <ChoosableRow trade={trade} on.merge={@duplicate = trade}/>
    }
  </ul>
  <MergedTrades/>
  if @duplicate is some(chosen) {
    <MergeDialog duplicate={chosen} all_trades={@all_trades} on.close={@duplicate = none}/>
  }
}

view MergedTrades() {
  live loaded = Server.trades.merged()

  merged = @loaded else return

  if merged.is_empty() { return }
  <section class="short">
    <h2>"Merged"</h2>
    <p class="muted">"Nobody can choose these, but past events still list offers under them."</p>
    <ul class="list merged">
      for trade in merged { <TradeRow trade={trade}/> }
    </ul>
  </section>
}

// `children` are its buttons besides Rename.
view TradeRow(trade: Trade, children: view()) {
  var is_renaming = false

  <li tabindex="-1">
    if @is_renaming {
      <RenameForm trade={trade} on.close={@is_renaming = false}/>
    } else {
      <p>{trade.name}</p>
      <button class="ghost small" aria-label="Rename {trade.name}" on.click={@is_renaming = true}>
        <Icon name={icons.pencil}/>"Rename"
      </button>
      children()
    }
  </li>
}

view ChoosableRow(trade: Trade, on.merge) {
  live decision = calls.deciding_on(trade)

  <TradeRow trade={trade}>
    <button class="ghost small" aria-label="Merge {trade.name} into…" on.click={on.merge()}>
      <Icon name={icons.merge}/>"Merge into…"
    </button>
    <button
      class="ghost small"
      aria-label="Remove {trade.name}"
      on.click={await Server.trades.remove(@decision.seen)}
    >
      <Icon name={icons.x}/>"Remove"
    </button>
  </TradeRow>
}

view RenameForm(trade: Trade, on.close) {
  var draft = Draft.of(trade.name)

  <form
    class="row"
    edits={edit @draft}
    key={trade.id}
    on.submit={
      await Server.trades.rename(trade.id, form)
      on.close()
    }
  >
    <div><input aria-label="Trade's name" value={edit @draft} required autofocus/></div>
    <button class="primary">"Save"</button>
    <button type="button" on.click={on.close()}>"Cancel"</button>
  </form>
}
