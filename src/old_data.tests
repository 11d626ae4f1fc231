// Starts the server on data that was saved without today's rules or types.
import json { Json }
import test_tabs { css }
import server/jobs
import server/members
import server/private_rows { Private }
import server/rules
import server/saved_state
import server/scenarios { Checkpoint, checkpoint, start, wait }
import server/store
import ./account
import ./board
import ./bookkeeping
import ./business { Business, BusinessIndexes, BusinessName, TradeIndexes, TradeName }
import ./desk
import ./event { Event }
import ./helpers {
  accepting, balance_of, bidder, details_for, merge_trades, move_to_trade, post_event, seen_by,
  sheet_of, signed_in, slip_for,
}
import ./main { play_on }
import ./offer { OfferKey }
import ./profile
import ./report
import ./roles { Role }
import ./sponsorship { ContestKey, Sponsorship, Sponsorships }
import ./state
import ./terms { Terms }

// As it was saved before declining took a reason.
data OldOffer { terms: Private<Terms>, made_at: Moment, is_declined: Bool = false }

// Some of State's tables, with none of its rules.
type Unruled {
  trades: store.Table<Text, TradeName, store.InMemory, TradeIndexes> = store.Table(),
  businesses: store.Table<Text, Business, store.InMemory, BusinessIndexes> = store.Table(),
  events: store.Table<Text, Event> = store.Table(),
  offers: store.Table<OfferKey, OldOffer> = store.Table(),
  sponsorships: Sponsorships = store.Table(),
  passed_up: store.Table<ContestKey, Private<Int>> = store.Table(),
}

Unruled is store.Tables

Unruled is saved_state.Stored {
  keeps_members = true
  keeps_jobs = true
  fn rules(_before: Unruled, _after: Unruled, edit _tx: saved_state.Tx) {}
}

const unruled = saved_state.Database<Unruled>.new()

data Account { role: Role, has_business: Bool }

// They sign in as "old0", "old1" and so on.
fn save_accounts(accounts: [Account]) {
  with saved_state.Store = unruled.open(state.store_options) {
    password = members.hash_password("a-password", unruled)
    unruled.change(rules.no_caller(), (db, tx) => {
      db.trades.insert("baking", "Baking")
      for i, account in accounts {
        name = BusinessName.of("old{i}") else panic("it's short")
        id = members.add_account(edit tx, "{name}@example.com", password, unruled).id
        members.confirm_address(
          edit tx,
          id,
          "{name}@example.com",
          members.allowed_by_app(),
          unruled,
        )
        members.set_role(edit tx, id, account.role.rank(), members.allowed_by_app(), unruled)
        if account.has_business {
          db.businesses.insert(id, Business { name, trade_id: "baking" })
        }
      }
    })
  }
}

test "a business that was saved as a fundraiser can't read its rivals' amounts" with scenarios {
  both = Account { role: :fundraiser, has_business: true }
  play_on(
    () => save_accounts([both]),
    () => {
      (baker, fair) = (signed_in("old0"), post_event("Fair"))
      _ = bidder(fair, "Bun", "Baking", ordinary: 200)
      expect baker.send(Server.profile.mine())?.trade == "Baking"
      expect baker.send(Server.desk.contests(fair)) fails e and e.kind is :forbidden
    },
  )
}

test "whatever was saved, each business is only a business, and everyone else keeps their role" (
  accounts: [Account; 4],
) with scenarios {
  set_time_limit(2m)
  play_on(
    () => save_accounts(accounts),
    () => {
      for i, account in accounts {
        client = signed_in("old{i}")
        role = if account.has_business { Role.business } else { account.role }
        expect client.send(Server.account.is_fundraiser()) == (role is not :business)
        expect client.send(Server.account.is_admin()) == (role is :admin)
        expect (client.send(Server.profile.mine()) is not none) == account.has_business
      }
    },
  )
}

// At both events, Rye's offer is declined. The quiz is over, and Bun was its exclusive sponsor.
fn save_declined_offers() {
  with saved_state.Store = unruled.open(state.store_options) {
    unruled.change(rules.no_caller(), (db, tx) => {
      db.trades.insert("baking", "Baking")
      db.trades.insert("law", "Law")
      db.businesses.insert("rye", Business { name: "Rye", trade_id: "baking" })
      db.businesses.insert("bun", Business { name: "Bun", trade_id: "baking" })
      db.events.insert("quiz", Event {
        details: details_for("Quiz", "2027-02-01"),
        ends_at: tx.now - 648h,
      })

      db.events.insert("fair", Event { details: details_for("Fair"), ends_at: tx.now + 63h })
      for id in ["quiz", "fair"] {
        ryes = Private("rye", Terms { ordinary: 300 })
        buns = Private("bun", Terms { ordinary: 200, exclusive: 400 })
        db.offers.insert((id, "rye"), OldOffer {
          terms: ryes,
          made_at: tx.now - 700h,
          is_declined: true,
        })

        db.offers.insert((id, "bun"), OldOffer { terms: buns, made_at: tx.now - 699h })
      }

      db.sponsorships.insert(("quiz", "bun"), Sponsorship {
        trade_id: "baking",
        kind: :exclusive,
        accepted_by: "fay",
      })

      db.passed_up.insert(("baking", "quiz"), Private("fundraisers", 200))
    })
  }
}

test "an offer that was declined with no reason is not suitable, and old figures stay"
    with scenarios, test_tabs {
  set_time_limit(2m)
  play_on(
    () => save_declined_offers(),
    () => {
      admin = signed_in("admin")
      tab = admin.open_tab("/events/fair")
      expect tab.texts(css(".bidder .badge")) == ["Declined", "Waiting"]
      expect tab.texts(css(".reason")) == ["Not suitable"]

      admin.send(accepting(admin, "fair", "Bun", :exclusive))
      lines = admin.send(Server.report.exclusivity()).decisions
      expect lines.map(it => "{it.title} {it.exclusive} {it.ordinary}")
        == ["Fair 400 200", "Quiz 400 200"]
    },
  )
}

test "an offer that was already saved for a past event stays where it's listed" with scenarios {
  play_on(
    () => save_declined_offers(),
    () => {
      admin = signed_in("admin")
      listed = admin.send(Server.desk.contests("quiz"))
      for name in ["Rye", "Bun"] { move_to_trade(admin, name, "Law") }
      expect admin.send(Server.desk.contests("quiz")) == listed
      expect admin.send(Server.desk.contests("fair")).map(it => it.trade) == ["Law"]
    },
  )
}

// Rye and Bun are old0 and old1. They're ordinary sponsors of the fair, at $300 and $250.
fn save_sponsors() {
  save_accounts([Account { role: :business, has_business: true }; 2])
  with saved_state.Store = unruled.open(state.store_options) {
    unruled.change(rules.no_caller(), (db, tx) => {
      db.events.insert("fair", Event { details: details_for("Fair"), ends_at: tx.now + 63h })
      db.passed_up.insert(("baking", "fair"), Private("fundraisers", 0))
      for (id, business) in db.businesses.all().to_list() {
        terms = Private(id, Terms { ordinary: if business.name == "old0" { 300 } else { 250 } })
        db.offers.insert(("fair", id), OldOffer { terms, made_at: tx.now })
        db.sponsorships.insert(("fair", id), Sponsorship {
          trade_id: "baking",
          kind: :ordinary,
          accepted_by: "fay",
        })
      }
    })
  }
}

test "sponsors from before there were statements owe in full, and aren't mailed for that"
    with scenarios {
  play_on(
    () => save_sponsors(),
    () => {
      (since, admin, rye, bun) =
        (checkpoint(), signed_in("admin"), signed_in("old0"), signed_in("old1"))
      expect ["old0", "old1"].map(name => balance_of(admin, "fair", name))
        == [:owes(300), :owes(250)]
      wait(1m)
      expect since.outgoing_calls("MAIL old0@example.com").is_empty()

      buns_board = bun.post_call(Server.board.events()).body
      slip = slip_for(300, note: "check 1042")
      admin.send(Server.bookkeeping.record_payment(seen_by(admin, "fair", "old0"), slip, false))
      expect sheet_of(admin, "fair", "old0").lines.map(it => "{it.note}, {it.recorded_by}")
        == ["check 1042, Admin"]
      expect rye.send(Server.board.event("fair")).money?.transfers
          .map(it => "{it.amount} {it.date}")
        == ["300 2027-03-01"]
      expect not rye.post_call(Server.board.events()).contains("check 1042")

      wait(1m)
      expect bun.post_call(Server.board.events()).body == buns_board
      expect since.outgoing_calls("MAIL old0@example.com").size == 1
      expect since.outgoing_calls("MAIL old1@example.com").is_empty()
    },
  )
}

test "trades from before there were merges can be merged" with scenarios {
  play_on(
    () => save_declined_offers(),
    () => {
      admin = signed_in("admin")
      listed = admin.send(Server.desk.contests("quiz"))
      merge_trades(admin, "Baking", "Law")
      expect admin.send(Server.desk.contests("quiz")) == listed
      expect admin.send(Server.desk.contests("fair")).map(it => it.trade) == ["Law"]
    },
  )
}

test "an event that an earlier release saved follows a corrected time zone" with scenarios {
  play_on(
    () => save_declined_offers(),
    () => {
      start(["TZ=CST6"])
      admin = signed_in("admin")
      wait(68h)  // It's now 11 at night there, on the day of the fair.
      expect admin.send(Server.board.event("fair")).listing.stage is :upcoming
      wait(1h)
      expect admin.send(Server.board.event("fair")).listing.stage is :over
    },
  )
}

// ## Queued mail

// This is written out again, so that a change to the server's type can't change it too.
data OldNotice {
  event_id: Text,
  business_id: Text,
  is_moved: Bool = false,
  is_for_statement: Bool = false,
}

OldNotice is Json { is_saved = true }

data OldNotices {}

OldNotices is jobs.Queue {
  name = "offer_notices"
  Value = OldNotice
}

// Rye is old0. It's the only sponsor of a fair that has moved to April, and has three mails to
// come.
fn save_queued_mail() {
  save_accounts([Account { role: :business, has_business: true }])
  with saved_state.Store = unruled.open(state.store_options) {
    unruled.change(rules.no_caller(), (db, tx) => {
      rye = copy db.businesses.all().keys()[0]
      details = details_for("Fair", "2027-04-01")
      db.events.insert("fair", Event { details, ends_at: tx.now + 759h })
      terms = Private(rye, Terms { exclusive: 700 })
      db.offers.insert(("fair", rye), OldOffer { terms, made_at: tx.now })
      db.passed_up.insert(("baking", "fair"), Private("fundraisers", 0))
      db.sponsorships.insert(("fair", rye), Sponsorship {
        trade_id: "baking",
        kind: :exclusive,
        accepted_by: "fay",
      })

      plain = OldNotice { event_id: "fair", business_id: rye }
      OldNotices {}.add(edit tx, rye, plain)
      OldNotices {}.add(edit tx, rye, OldNotice { ..plain, is_for_statement: true })
      OldNotices {}.add(edit tx, rye, OldNotice { ..plain, is_moved: true })
    })
  }
}

test "mail that an earlier release queued is sent, with the same words" with scenarios {
  play_on(
    () => save_queued_mail(),
    () => {
      wait(1m)
      sent = Checkpoint {}.outgoing_calls("MAIL old0@example.com")
      expect sent.map(it => "{it.header("subject")} | {it.body.lines()[0]}") == [
        "News of your sponsorship offer | Fair: Thank you! You're the only sponsor from your trade.",
        "Your statement has changed | Fair: Your statement for this event has changed.",
        "News of your sponsorship offer | Fair: This event has moved to 2027-04-01.",
      ]
    },
  )
}
