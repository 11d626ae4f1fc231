// What the server saves, and the rules that it follows. Rows are held in memory, and each change is
// synced to a log on disk before the reply is sent.
import server/members
import server/saved_state
import server/store
import ./business { Business, BusinessIndexes, TradeIndexes, TradeName }
import ./event { Event }
import ./offer { Offer, OfferKey }
import ./roles { Role }
import ./rules

// A form shows the message that follows each `where`.
pub type UserName = Text
  where not it.is_blank() and it.char_count() <= 100, "Enter a name of up to 100 characters."

pub type State {
  // By user id. Show these to others, and not email addresses.
  pub names: store.Table<Text, UserName> = store.Table(),

  // By id.
  pub trades: store.Table<Text, TradeName, store.InMemory, TradeIndexes> = store.Table(),
  pub events: store.Table<Text, Event> = store.Table(),

  // A business's id is that of its account.
  pub businesses: store.Table<Text, Business, store.InMemory, BusinessIndexes> = store.Table(),

  pub offers: store.Table<OfferKey, Offer> = store.Table(),
}

pub State is store.Tables

pub fn State.is_upcoming(self, event_id: Str, now: Moment) -> Bool {
  @events.get(event_id) is some(saved) and saved.stage(now) is :upcoming
}

pub const database = saved_state.Database<State>.new()

// Users sign in with an email address that they've shown is theirs. Their session is in a cookie.
pub const store_options: saved_state.Options = saved_state.Options {
  members: members.Options {
    token_transport: :cookie,
    names: :confirmed_emails,
    // So that an admin who leaves can be removed by another. Any admin can then demote or disable
    // the rest, so say that in your README.
    top_role: Role.admin.rank(),
  },
}

pub State is saved_state.Stored {
  keeps_members = true
  keeps_jobs = true
  staff_role = Role.fundraiser.rank()  // The lowest rank for an export that takes `Staff`.

  // This runs after every change, whichever mutation, job or sign-up made it. If a rule is broken,
  // nothing is saved. Each `proved require` shows that no change breaks its rule.
  fn rules(before: State, after: State, edit tx: saved_state.Tx) {
    // A new table won't compile until it's listed here. Give it a rule, or write `name: _`.
    State { names, trades, events, businesses, offers } = after

    kept_names = tx.keeps_rule(
      "only a fundraiser can set someone else's name",
      rules.name_changes_allowed(before, after, tx),
    )
    proved require kept_names

    kept_trades = tx.keeps_rule(
      "only a fundraiser can change the list of trades",
      rules.trade_changes_allowed(before, after, tx),
    )
    proved require kept_trades

    kept_businesses = tx.keeps_rule(
      "a business registers itself, and then only a fundraiser can change it",
      rules.business_changes_allowed(before, after, tx),
    )
    proved require kept_businesses

    kept_events = tx.keeps_rule(
      "only a fundraiser can post or change an event",
      rules.event_changes_allowed(before, after, tx),
    )
    proved require kept_events

    kept_offers = tx.keeps_rule(
      "nobody but the business sets its amounts",
      rules.offer_changes_allowed(before, after, tx),
    )
    proved require kept_offers

    kept_history = tx.keeps_rule(
      "nothing about an event changes once it's over or canceled",
      rules.history_is_fixed(before, after, tx.now),
    )
    proved require kept_history
  }
}
