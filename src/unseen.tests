// Whatever a fundraiser begins, it's about what was on their screen at that moment. If that changes
// before they finish, nothing is saved, however the change reached their page.
import calls { Edit }
import test_tabs { BrowserTab, css }
import server/scenarios { becomes_true, wait }
import ./board
import ./desk
import ./events
import ./helpers {
  accepting, badges, begin_entry, bidder, cancel_event, close_statement, details_for,
  fair_with_rye_as, invited, open_statement, pay, post_event, release_sponsor, reopen_statement,
  save_entry, sheet_of, signed_in, until_after_the_event, warnings,
}
import ./main { play }
import ./money
import ./offers
import ./terms { Terms }

// On a bad one, a save's answer comes late, and may bring someone else's change with it.
type Connection = good | lost_replies | slow_request | slow_reply

fn set_connection(tab: BrowserTab, connection: Connection) {
  match connection {
    :good => {}
    :lost_replies => tab.set_network(:lost_reply(2))
    :slow_request => tab.set_network(:late_request(2.5s))
    :slow_reply => tab.set_network(:late_reply(2.5s))
  }
}

// ## A statement that someone else changes

test "a refund is refused if its business is accepted again while the form is open"
    with scenarios, test_tabs {
  set_time_limit(2m)
  play(() => {
    (admin, (fair, _)) = (signed_in("admin"), fair_with_rye_as(:ordinary))
    pay(admin, fair, "Rye", 300)
    release_sponsor(admin, fair, "Rye")
    tab = open_statement(invited("fay", :fundraiser).0, fair, "Rye")
    begin_entry(tab, "refund", "300")
    admin.send(accepting(admin, fair, "Rye", :ordinary))
    expect becomes_true(5s, () => badges(tab) == ["Settled"])
    wait(1s)
    tab.click("Save refund")
    expect tab.has_text(css("form"), "changed") and tab.count(css(".entries li")) == 1
  })
}

test "a confirmed payment is refused if the statement changed during the question"
    with scenarios, test_tabs {
  set_time_limit(2m)
  play(() => {
    (admin, (fair, _)) = (signed_in("admin"), fair_with_rye_as(:ordinary))
    tab = open_statement(invited("fay", :fundraiser).0, fair, "Rye")
    save_entry(tab, "payment", "350")
    pay(admin, fair, "Rye", 350, is_confirmed: true)
    wait(5s)
    tab.click("Yes, record it")
    expect tab.has_text(css("form"), "changed") and tab.count(css(".entries li")) == 1
  })
}

test "a payment is refused after each change, and then asked about by the latest figures"
    with scenarios, test_tabs {
  set_time_limit(2m)
  has_reached_page = each(true, false)
  play(() => {
    (admin, (fair, _)) = (signed_in("admin"), fair_with_rye_as(:exclusive))
    tab = open_statement(invited("fay", :fundraiser).0, fair, "Rye")
    begin_entry(tab, "payment", "100")
    for amount in [650, 20] {
      pay(admin, fair, "Rye", amount)
      if has_reached_page { wait(5s) }
      tab.click("Save payment")
      if amount == 20 and not has_reached_page {
        // The page asks by the figures that it has, and the server then refuses.
        expect tab.is_visible("That's $50 more than it owes.")
        tab.click("Yes, record it")
      }

      expect tab.has_text(css("form"), "changed") and not tab.is_visible("Yes, record it")
    }

    tab.click("Save payment")
    expect tab.is_visible("Record $100 from Rye?")
    expect tab.is_visible("That's $70 more than it owes.")
    tab.click("Yes, record it")
    expect tab.texts(css(".figures dt + dd")) == ["$700", "$770"]
    expect badges(tab) == ["To refund $70"] and warnings(tab) == []
  })
}

test "a statement isn't reopened if it changed while that was on its way"
    with scenarios, test_tabs {
  set_time_limit(2m)
  play(() => {
    (admin, (fair, _)) = (signed_in("admin"), fair_with_rye_as(:exclusive))
    wait(until_after_the_event)
    close_statement(admin, fair, "Rye")
    tab = open_statement(invited("fay", :fundraiser).0, fair, "Rye")
    tab.set_network(:lost_request(2))
    tab.click("Reopen")
    reopen_statement(admin, fair, "Rye")
    pay(admin, fair, "Rye", 100)
    close_statement(admin, fair, "Rye")
    wait(20s)
    expect badges(tab) == ["Written off $600"] and tab.has_text(css("body"), "changed")
  })
}

// ## A press while one's own change to a statement is saving

fn void_on_bad_connection(tab: BrowserTab, amount: Str) {
  tab.click("Void entry 1: Payment of {amount}")
  tab.set_network(:lost_reply(2))
  tab.click("Yes, void it")
}

test "a statement isn't closed over a void that was still saving" with scenarios, test_tabs {
  set_time_limit(2m)
  play(() => {
    (admin, (fair, _)) = (signed_in("admin"), fair_with_rye_as(:exclusive))
    pay(admin, fair, "Rye", 600)
    wait(until_after_the_event)
    tab = open_statement(admin, fair, "Rye")
    void_on_bad_connection(tab, "$600")
    tab.click("Close statement")
    wait(20s)
    expect tab.has_text(css("dialog"), "$100 will be written off.")
    tab.click("Yes, close it")
    expect badges(tab) == ["Owes $700", "Overdue"] and tab.has_text(css("body"), "changed")

    tab.click("Close statement")
    expect tab.has_text(css("dialog"), "$700 will be written off.")
    tab.click("Yes, close it")
    expect badges(tab) == ["Written off $700"]
  })
}

test "a refund isn't kept as a gift by agreeing to a write-off" with scenarios, test_tabs {
  set_time_limit(2m)
  play(() => {
    (admin, (fair, _)) = (signed_in("admin"), fair_with_rye_as(:exclusive))
    pay(admin, fair, "Rye", 100)
    wait(until_after_the_event)
    tab = open_statement(invited("fay", :fundraiser).0, fair, "Rye")
    void_on_bad_connection(tab, "$100")
    tab.click("Close statement")
    pay(admin, fair, "Rye", 1_000, is_confirmed: true)
    wait(20s)
    expect tab.has_text(css("dialog"), "$600 will be written off.")
    tab.click("Yes, close it")
    expect badges(tab) == ["To refund $300"]
    expect admin.send(Server.money.outstanding()).listed.summaries
        .map(it => (it.name, it.statement.balance))
      == [("Rye", :to_refund(300))]
  })
}

test "a payment isn't counted twice if its form was opened while a void was saving"
    with scenarios, test_tabs {
  set_time_limit(2m)
  play(() => {
    (admin, (fair, _)) = (signed_in("admin"), fair_with_rye_as(:exclusive))
    pay(admin, fair, "Rye", 30)
    tab = open_statement(invited("fay", :fundraiser).0, fair, "Rye")
    void_on_bad_connection(tab, "$30")
    begin_entry(tab, "payment", "300")
    pay(admin, fair, "Rye", 300)
    wait(20s)
    tab.click("Save payment")
    expect tab.texts(css(".transfer s")) == ["Payment of $30 · Mar 1, 2027"]
    expect tab.texts(css(".transfer b")) == ["Payment of $300 · Mar 1, 2027"]
    expect badges(tab) == ["Owes $400"] and tab.texts(css(".figures dt + dd")) == ["$700", "$300"]
    expect tab.has_text(css("form"), "changed") and tab.value("Amount") == "300"
  })
}

table Change | first_button: Str               | last_button: Str {
  payment    | "Record a payment"              | "Save payment"
  refund     | "Record a refund"               | "Save refund"
  voiding    | "Void entry 2: Payment of $200" | "Yes, void it"
  closing    | "Close statement"               | "Yes, close it"
}

fn begin(tab: BrowserTab, change: Change) {
  tab.click(change.first_button)
  if change is :payment | :refund { tab.type("Amount", "5") }
}

// A payment is more than is owed here, so it has a question too.
fn finish(tab: BrowserTab, change: Change) {
  tab.click(change.last_button)
  if tab.is_visible("Yes, record it") { tab.click("Yes, record it") }
  wait(20s)
}

type Pace = at_once | after_the_answer | after_a_rival

test "a statement is changed just if it's still as it was shown when that was begun"
    with scenarios, test_tabs {
  set_time_limit(5m)
  (change, connection, pace) = (each(Change.all), each(Connection.all), each(Pace.all))
  play(() => {
    (admin, (fair, _)) = (signed_in("admin"), fair_with_rye_as(:exclusive))
    for amount in [100, 200] { pay(admin, fair, "Rye", amount) }
    cancel_event(admin, fair)
    tab = open_statement(invited("fay", :fundraiser).0, fair, "Rye")
    tab.click("Void entry 1: Payment of $100")
    set_connection(tab, connection)
    tab.click("Yes, void it")

    has_seen_all = tab.is_visible("Voided") and pace is not :after_a_rival
    begin(tab, change)
    if pace is not :at_once { wait(3s) }
    if pace is :after_a_rival { pay(admin, fair, "Rye", 50, is_confirmed: true) }
    if pace is not :at_once { wait(20s) }
    finish(tab, change)

    // Two payments and the void come before it, and perhaps the rival's payment.
    earlier = if pace is :after_a_rival { 4 } else { 3 }
    if not has_seen_all {
      expect sheet_of(admin, fair, "Rye").version.revision == earlier
      expect tab.has_text(css("body"), "changed")

      // Their next try is about the new figures.
      if change is :voiding | :closing { begin(tab, change) }
      finish(tab, change)
    }

    expect sheet_of(admin, fair, "Rye").version.revision == earlier + 1
  })
}

// ## Offers and events

table Decision | first_button: Str              | last_button: Str {
  accept       | "Accept Rye's exclusive offer" | "Yes, accept"
  decline      | "Decline Rye"                  | "Not this time"
}

test "no decision is made on an offer that changed after its question was asked"
    with scenarios, test_tabs {
  set_time_limit(5m)
  (decision, is_canceling) = (each(Decision.all), each(false, true))
  play(() => {
    (admin, fair) = (signed_in("admin"), post_event("Fair"))
    rye = bidder(fair, "Rye", "Baking", ordinary: 300, exclusive: 700)
    _ = bidder(fair, "Sue", "Law", exclusive: 90)
    tab = admin.open_tab("/events/{fair}")
    if is_canceling {
      // This is refused, since the event is edited as it's on its way.
      tab.click("Cancel event")
      tab.set_network(:lost_request(2))
      tab.click("Yes, cancel it")
      _ = admin.send(Server.events.update(fair, Edit.of(details_for("Fair"), details_for("Gala"))))
    } else {
      tab.click("Decline Sue")
      tab.set_network(:lost_reply(2))
      tab.click("Not this time")
    }

    tab.click(decision.first_button)
    lowered = Edit.of(Terms { ordinary: 300, exclusive: 700 }, Terms { ordinary: 3, exclusive: 7 })
    _ = rye.send(Server.offers.revise(fair, lowered))
    wait(20s)
    saved = admin.send(Server.desk.contests(fair))
    tab.click(decision.last_button)
    wait(5s)
    expect admin.send(Server.desk.contests(fair)) == saved
  })
}

test "an event isn't canceled if it was edited after Cancel event was pressed"
    with scenarios, test_tabs {
  set_time_limit(3m)
  connection = each(Connection.all)
  play(() => {
    (admin, (fair, _)) = (signed_in("admin"), fair_with_rye_as(:ordinary))
    tab = admin.open_tab("/events/{fair}")
    tab.click("Decline Bun")
    set_connection(tab, connection)
    tab.click("Not this time")
    tab.click("Cancel event")
    moved = Edit.of(details_for("Fair"), details_for("Fair", "2027-06-01"))
    _ = admin.send(Server.events.update(fair, moved))
    wait(20s)
    tab.click("Yes, cancel it")
    wait(5s)
    expect admin.send(Server.board.event(fair)).listing.stage is :upcoming
    expect tab.has_text(css("body"), "changed")

    tab.click("Cancel event")
    tab.click("Yes, cancel it")
    expect tab.is_visible("This event was canceled.")
  })
}
