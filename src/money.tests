import test_tabs { BrowserTab, css }
import server/scenarios { TestClient, wait }
import ./events
import ./helpers {
  accepting, badges, balance_of, bidder, business_id_of, cancel_event, close_statement, details_for,
  fair_with_rye_as, listed_at, make_offer, pay, post_event, release_sponsor, rows_of, signed_in,
  totals_of, until_after_the_event, warnings,
}
import ./main { play }

test "the accepted amount is due from each sponsor, until the event is canceled" with scenarios {
  play(() => {
    (admin, (fair, _)) = (signed_in("admin"), fair_with_rye_as(:exclusive))
    for name in ["zest", "Éclair"] {
      _ = bidder(fair, name, "Law", ordinary: 20)
      admin.send(accepting(admin, fair, name, :ordinary))
    }

    expect listed_at(admin, fair) == ["Éclair", "Rye", "zest"]
    expect balance_of(admin, fair, "Rye") == :owes(700) and totals_of(admin, fair) == (0, 740, 0)
    expect balance_of(admin, fair, "Bun") == :settled
    cancel_event(admin, fair)
    expect listed_at(admin, fair) == [] and totals_of(admin, fair) == (0, 0, 0)
  })
}

// ## Through the page

test "after a release, one business's debt doesn't offset another's refund"
    with scenarios, test_tabs {
  set_time_limit(2m)
  play(() => {
    (admin, (fair, _)) = (signed_in("admin"), fair_with_rye_as(:exclusive))
    pay(admin, fair, "Rye", 700)
    tab = admin.open_tab("/events/{fair}")
    expect rows_of(tab, "Statements") == ["Rye | $700 | $700 | Settled"]
    expect tab.texts(css(".money dd")) == ["$700", "$0", "$0"]

    tab.click("Release Rye")
    expect tab.has_text(css("dialog"), "$700 will then be to refund.")
    tab.click("Yes, release")
    for name in ["Rye", "Bun"] {
      tab.click("Accept {name}'s ordinary offer")
      tab.click("Yes, accept")
    }

    expect rows_of(tab, "Statements")
      == ["Bun | $250 | $0 | Owes $250", "Rye | $300 | $700 | To refund $400"]
    expect tab.texts(css(".money dd")) == ["$700", "$250", "$400"]

    tab.click("Release Bun")
    expect not tab.has_text(css("dialog"), "refund")
  })
}

test "Cancel event says how much will be to refund, if anything" with scenarios, test_tabs {
  set_time_limit(2m)
  play(() => {
    (admin, (fair, _)) = (signed_in("admin"), fair_with_rye_as(:ordinary))
    _ = bidder(fair, "Crumb", "Baking", ordinary: 200)
    for name in ["Bun", "Crumb"] { admin.send(accepting(admin, fair, name, :ordinary)) }
    tab = admin.open_tab("/events/{fair}")
    tab.click("Cancel event")
    expect not tab.has_text(css("dialog"), "refund")
    tab.click("Keep it")

    pay(admin, fair, "Rye", 300)
    pay(admin, fair, "Bun", 100)
    wait(2s)
    tab.click("Cancel event")
    expect tab.has_text(css("dialog"), "$400 will then be to refund.")
    tab.click("Yes, cancel it")
    expect rows_of(tab, "Statements")
      == ["Bun | $0 | $100 | To refund $100", "Rye | $0 | $300 | To refund $300"]
    expect tab.texts(css(".money dd")) == ["$400", "$0", "$400"]
  })
}

test "a payment can be recorded for a business whose statement isn't listed"
    with scenarios, test_tabs {
  set_time_limit(2m)
  play(() => {
    (admin, (fair, _)) = (signed_in("admin"), fair_with_rye_as(:exclusive))
    tab = admin.open_tab("/events/{fair}")
    tab.type("Record a payment from another business", "b")
    tab.click(css("[role=option]", text: "Bun"))
    tab.click("Record a payment")
    tab.type("Amount", "40")
    tab.click("Save payment")
    tab.click("Yes, record it")
    tab.click("Fair")
    expect rows_of(tab, "Statements")
      == ["Bun | $0 | $40 | To refund $40", "Rye | $700 | $0 | Owes $700"]
    tab.click("Rye")
    expect tab.texts(css("h1")) == ["Rye's statement"]
  })
}

test "picking another business, and recording its payment, give no warning"
    with scenarios, test_tabs {
  set_time_limit(2m)
  play(() => {
    fair = post_event("Fair")
    _ = bidder(fair, "Bun", "Baking", ordinary: 250)
    tab = signed_in("admin").open_tab("/events/{fair}")
    tab.type("Record a payment from another business", "bu")
    tab.click(css("[role=option]", text: "Bun"))
    expect tab.texts(css("h1")) == ["Bun's statement"] and warnings(tab) == []
    tab.click("Record a payment")
    tab.type("Amount", "100")
    tab.click("Save payment")
    tab.click("Yes, record it")
    expect badges(tab) == ["To refund $100"] and warnings(tab) == []
  })
}

test "the Money screen lists what's neither settled nor closed, by date and then by name"
    with scenarios, test_tabs {
  set_time_limit(2m)
  play(() => {
    admin = signed_in("admin")
    expect admin.open_tab("/money").is_visible("Nothing is owed, and nothing is to refund.")
    gala = admin.send(Server.events.post(details_for("Gala", "2027-04-01")))
    rye = bidder(gala, "Rye", "Baking", ordinary: 300, exclusive: 700)
    _ = bidder(gala, "Bun", "Baking", ordinary: 250)
    admin.send(accepting(admin, gala, "Rye", :exclusive))
    pay(admin, gala, "Rye", 700)
    release_sponsor(admin, gala, "Rye")
    for name in ["Rye", "Bun"] { admin.send(accepting(admin, gala, name, :ordinary)) }

    // These two are on the same day, which has passed by the time that we look.
    (quiz, walk) = (post_event("Quiz"), post_event("Walk"))
    make_offer(rye, quiz, ordinary: 80)
    admin.send(accepting(admin, quiz, "Rye", :ordinary))
    for name in ["Paid", "Gone", "apple"] {
      _ = bidder(walk, name, "Law", ordinary: 9)
      admin.send(accepting(admin, walk, name, :ordinary))
    }

    wait(until_after_the_event)
    pay(admin, walk, "Paid", 9)
    close_statement(admin, walk, "Gone")

    tab = admin.open_tab("/")
    tab.click("Money")
    expect rows_of(tab, "Statements") == [
      "apple | Walk | Mar 3, 2027 | apple@example.com | Owes $9 Overdue",
      "Rye | Quiz | Mar 3, 2027 | Rye@example.com | Owes $80 Overdue",
      "Bun | Gala | Apr 1, 2027 | Bun@example.com | Owes $250",
      "Rye | Gala | Apr 1, 2027 | Rye@example.com | To refund $400",
    ]
    expect tab.texts(css(".money dd")) == ["$339", "$400"]
    tab.click("Bun")
    expect tab.texts(css("h1")) == ["Bun's statement"]
  })
}

test "a business is refused the Money screen, and any fundraiser's view of a statement"
    with scenarios, test_tabs {
  play(() => {
    (admin, (fair, rye)) = (signed_in("admin"), fair_with_rye_as(:ordinary))
    expect rye.send(Server.money.outstanding()) fails e and e.kind is :forbidden
    expect rye.send(Server.money.at_event(fair)) fails e and e.kind is :forbidden
    for name in ["Rye", "Bun"] {
      expect rye.send(Server.money.sheet(fair, business_id_of(admin, name))) fails e
        and e.kind is :forbidden
    }

    tab = rye.open_tab("/money")
    expect tab.is_visible("Go to the events") and not tab.screen().contains("$")
    tab.click("Go to the events")
    expect not tab.is_visible("Money")
  })
}
