// What the server saves, and the rules that it follows. Rows are held in memory, and each change is
// synced to a log on disk before the reply is sent.
import server/members
import server/private_rows { Private }
import server/saved_state
import server/store
import ./business { Business, BusinessIndexes, TradeChanges, TradeIndexes, TradeName }
import ./event { Event }
import ./ledger { Ledger }
import ./offer { KeptTrades, Offer, OfferKey, Status }
import ./promises
import ./roles { Role }
import ./rules
import ./sponsorship { ContestKey, Opening, Sponsorships }
import ./terms { Terms }

// A form shows the message that follows each `where`.
pub type UserName = Text
  where not it.is_blank() and it.char_count() <= 100, "Enter a name of up to 100 characters."

pub type State {
  // By user id.
  pub names: store.Table<Text, UserName> = store.Table(),

  // By id.
  pub trades: store.Table<Text, TradeName, store.InMemory, TradeIndexes> = store.Table(),
  pub events: store.Table<Text, Event> = store.Table(),

  // By the trade's id. A trade has no row until its first change.
  pub trade_changes: store.Table<Text, TradeChanges> = store.Table(),

  // When each trade was merged into another. One only stays in `trades` if a past event lists
  // offers under it.
  pub merged_trades: store.Table<Text, Moment> = store.Table(),

  // A business's id is that of its account.
  pub businesses: store.Table<Text, Business, store.InMemory, BusinessIndexes> = store.Table(),

  pub offers: store.Table<OfferKey, Offer> = store.Table(),
  pub kept_trades: KeptTrades = store.Table(),
  pub sponsorships: Sponsorships = store.Table(),

  // For each contest that has a sponsor, what the other kind of offer came to when the first was
  // accepted. It's saved, since those offers can be withdrawn later. Only fundraisers may read it.
  pub passed_up: store.Table<ContestKey, Private<Int>> = store.Table(),

  // Each belongs to its business. It begins with the first entry or closing, and outlasts the
  // offer.
  pub ledgers: store.Table<OfferKey, Private<Ledger>> = store.Table(),
}

pub State is store.Tables

pub fn State.is_upcoming(self, event_id: Str, now: Moment) -> Bool {
  claim result == promises.is_to_come(self, event_id, now)

  @events.get(event_id) is some(saved) and saved.stage(now) is :upcoming
}

pub fn State.opening(self, event_id: Str, trade_id: Str) -> Opening {
  if @sponsorships.count_by(it => it.exclusive, (trade_id, event_id)) > 0 { return :taken }
  if @sponsorships.count_by(it => it.contest, (trade_id, event_id)) > 0 { :shared } else { :open }
}

// The trade that an offer is listed under. At a past event, that may not be its business's.
pub fn State.trade_of(self, key: OfferKey) -> Text {
  if @sponsorships.get(key) is some(agreed) { return agreed.trade_id }
  if @kept_trades.get(key) is some(trade_id) { return trade_id }
  @businesses.get(key.1)?.trade_id else panic("only a business makes an offer")
}

pub fn State.status(self, key: OfferKey) -> Status {
  if @sponsorships.get(key) is some(agreed) { return :accepted(agreed.kind) }
  if @offers.get(key)?.declined_as is not none { return :declined }
  if @opening(key.0, @trade_of(key)) is :taken { :shut_out } else { :waiting }
}

// `offered` is that offer's terms, which the caller has opened.
pub fn State.due(self, key: OfferKey, offered: Terms?) -> Int {
  agreed = @sponsorships.get(key) else return 0
  if @events.get(key.0)?.is_canceled == true { return 0 }
  offered?.amount(agreed.kind) else panic("`State.invariants` says that a sponsor has that amount")
}

pub fn State.sponsors_upcoming_event(self, business_id: Str, now: Moment) -> Bool {
  claim result == any event_id: Text {
    @sponsorships.row((event_id, business_id)) is not none
      and promises.is_to_come(self, event_id, now)
  }

  sponsored = @sponsorships.all_with_key(it => it.business, business_id).keys()
  sponsored.any(key => @is_upcoming(key.0, now))
}

pub fn State.is_trade_in_use(self, trade_id: Str) -> Bool {
  claim every id: Text {
    if @businesses.row(id)?.trade_id == trade_id { result }
  }

  claim every key: OfferKey {
    if @kept_trades.row(key) == trade_id or @sponsorships.row(key)?.trade_id == trade_id { result }
  }

  @businesses.count_by(it => it.trade, trade_id) > 0
    or @kept_trades.count_by(it => it.trade, trade_id) > 0
    or @sponsorships.count_by(it => it.trade, trade_id) > 0
}

pub fn State.changes_to(self, trade_id: Str) -> TradeChanges {
  @trade_changes.get(trade_id) else TradeChanges {}
}

pub fn State.count_change(edit self, trade_id: Str, renames: Int = 0, moves: Int = 0) {
  earlier = @changes_to(trade_id)
  @trade_changes.put(trade_id, TradeChanges {
    renames: earlier.renames + renames,
    moves: earlier.moves + moves,
  })
}

// This counts a move in each trade that the business joins or leaves.
pub fn State.put_business(edit self, id: Str, saved: Business) {
  earlier_trade = @businesses.get(id)?.trade_id
  if earlier_trade != saved.trade_id {
    @count_change(saved.trade_id, moves: 1)
    if earlier_trade is some(left) { @count_change(left, moves: 1) }
  }

  @businesses.put(id, saved)
}

pub fn State.remove_trade(edit self, trade_id: Str) {
  @trades.remove(trade_id)
  @trade_changes.remove(trade_id)
}

pub const database = saved_state.Database<State>.new()

// Users sign in with an email address that they've shown is theirs. Their session is in a cookie.
pub const store_options: saved_state.Options = saved_state.Options {
  members: members.Options {
    token_transport: :cookie,
    names: :confirmed_emails,
    // So that an admin who leaves can be removed by another. Any admin can then demote or disable
    // the rest.
    top_role: Role.admin.rank(),
  },
}

pub State is saved_state.Stored {
  keeps_members = true
  keeps_jobs = true
  staff_role = Role.fundraiser.rank()  // The lowest rank for an export that takes `Staff`.

  // This runs after every change, whichever mutation, job or sign-up made it. If a rule is broken,
  // nothing is saved. Each `proved require` shows that no change breaks its rule.
  fn rules(before: State, after: State, edit tx: saved_state.Tx) {
    // A new table won't compile until it's listed here, as a reminder to give it a rule.
    State {
      names: _,
      trades: _,
      events: _,
      trade_changes: _,
      merged_trades: _,
      businesses: _,
      offers: _,
      kept_trades: _,
      sponsorships: _,
      passed_up: _,
      ledgers: _,
    } = after

    // ## Accounts and businesses

    kept_names = tx.keeps_rule(
      "only a fundraiser can set someone else's name",
      rules.name_changes_allowed(before, after, tx),
    )
    proved require kept_names

    kept_businesses = tx.keeps_rule(
      "a business registers itself, and then only a fundraiser can change it",
      rules.business_changes_allowed(before, after, tx),
    )
    proved require kept_businesses

    kept_fundraisers_out = tx.keeps_rule(
      "a fundraiser's account never gets a business",
      rules.no_fundraiser_registers(before, after, tx),
    )
    proved require kept_fundraisers_out

    // A proof doesn't know that a change begins with no new roles, so this one is only checked.
    // `people.give_role` has the claim.
    tx.guard_rule(
      "a business's account never becomes a fundraiser",
      rules.no_business_is_promoted(after, tx),
    )

    // ## Trades

    kept_trade_list = tx.keeps_rule(
      "only a fundraiser can change the list of trades",
      rules.trade_changes_allowed(before, after, tx),
    )
    proved require kept_trade_list

    kept_merges = tx.keeps_rule(
      "only a fundraiser merges a trade, and that's never undone",
      rules.merges_are_final(before, after, tx),
    )
    proved require kept_merges

    kept_sponsors_trades = tx.keeps_rule(
      "a sponsor keeps its trade until the event is over",
      rules.sponsors_keep_trades(before, after, tx.now),
    )
    proved require kept_sponsors_trades

    kept_past_trades = tx.keeps_rule(
      "an offer stays in its trade once its event is over or canceled, and only then",
      rules.past_offers_keep_trades(before, after, tx.now),
    )
    proved require kept_past_trades

    // ## Events

    kept_events = tx.keeps_rule(
      "only a fundraiser can post or change an event, though the server can move its end",
      rules.event_changes_allowed(before, after, tx),
    )
    proved require kept_events

    kept_rows = tx.keeps_rule(
      "no event or business is ever removed",
      rules.events_and_businesses_stay(before, after),
    )
    proved require kept_rows

    kept_history = tx.keeps_rule(
      "nothing about an event but its ledgers changes once it's over or canceled",
      rules.history_is_fixed(before, after, tx.now),
    )
    proved require kept_history

    // ## Offers and sponsors

    kept_offers = tx.keeps_rule(
      "nobody but the business sets its amounts",
      rules.offer_changes_allowed(before, after, tx),
    )
    proved require kept_offers

    kept_sponsors = tx.keeps_rule(
      "only a fundraiser picks sponsors, each in its own trade",
      rules.sponsor_changes_allowed(before, after, tx),
    )
    proved require kept_sponsors

    kept_deals = tx.keeps_rule(
      "nobody changes an offer once it's accepted",
      rules.accepted_offers_are_fixed(before, after),
    )
    proved require kept_deals

    kept_passed_up = tx.keeps_rule(
      "only a fundraiser records what was passed up, and it isn't rewritten",
      rules.passed_up_changes_allowed(before, after, tx),
    )
    proved require kept_passed_up

    // ## Ledgers

    kept_ledgers = tx.keeps_rule(
      "only a fundraiser changes a ledger, and each change is a new revision",
      rules.ledger_changes_allowed(before, after, tx),
    )
    proved require kept_ledgers

    kept_entries = tx.keeps_rule(
      "no entry is lost, or changed except by voiding",
      rules.entries_stay(before, after),
    )
    proved require kept_entries

    kept_closing = tx.keeps_rule(
      "a statement isn't closed before its event is over or canceled, and then its entries are fixed",
      rules.closing_is_respected(before, after, tx.now),
    )
    proved require kept_closing

    // ## Promises
    // These don't rest on the rules above, so they'd catch a slip that a rule shared with a route.
    if not tx.skips_proof {
      proved require if promises.exclusives_have_no_rivals(before) {
        promises.exclusives_have_no_rivals(after)
      }

      proved require if promises.sponsors_are_in_own_trades(before, tx.now) {
        promises.sponsors_are_in_own_trades(after, tx.now)
      }

      proved require promises.past_offers_keep_their_trades(before, after, tx.now)
      proved require if promises.trades_in_use_are_listed(before) {
        promises.trades_in_use_are_listed(after)
      }

      proved require if promises.merged_trades_have_no_businesses(before) {
        promises.merged_trades_have_no_businesses(after)
      }

      proved require promises.entries_are_kept(before, after)
      proved require if promises.refunds_are_within_payments(before) {
        promises.refunds_are_within_payments(after)
      }
    }
  }

  // This also runs after every change, and a new release tests it on all the saved rows.
  fn invariants(before: State, after: State, edit checks: saved_state.Checks) {
    kept_exclusivity = checks.keeps_rule(
      "an exclusive sponsor never shares an event with another from its trade",
      rules.exclusives_are_alone(before, after),
    )
    proved require kept_exclusivity

    kept_backing = checks.keeps_rule(
      "a sponsor has an offer that isn't declined, with the kind of amount that was accepted",
      rules.sponsors_have_offers(before, after),
    )
    proved require kept_backing

    kept_figures = checks.keeps_rule(
      "what was passed up is on record for just the contests that have a sponsor",
      rules.figures_follow_sponsors(before, after),
    )
    proved require kept_figures

    kept_used_trades = checks.keeps_rule(
      "a trade that's in use stays on the list",
      rules.used_trades_stay(before, after),
    )
    proved require kept_used_trades

    kept_merged_empty = checks.keeps_rule(
      "no business is in a trade that was merged away",
      rules.merged_trades_are_empty(before, after),
    )
    proved require kept_merged_empty

    kept_refunds = checks.keeps_rule(
      "a ledger belongs to its business, and its refunds never exceed its payments",
      rules.refunds_are_covered(before, after),
    )
    proved require kept_refunds

    // Its proof needs the rows before the change to keep it too, so that's at the end of `rules`.
    checks.guard_rule(
      "nothing is put in a trade that isn't on the list",
      rules.new_trade_ids_are_listed(before, after),
    )
  }
}
