import calls { Edit, Seen }
import test_tabs { css }
import server/scenarios { Checkpoint, TestClient, checkpoint, kill, set_peer, start, wait }
import ./board
import ./events
import ./helpers {
  accepting, bidder, business_id_of, cancel_event, close_statement, decline_offer, details_for,
  fair_with_rye_as, fair_with_two_bakeries, move_to_trade, news_for, pay, post_event, refund,
  release_sponsor, reopen_statement, signed_in, until_after_the_event, until_the_last_hour,
  void_entry,
}
import ./main { play }
import ./offers
import ./people

const needs_ordinary = "Fair: Your trade has a sponsor, so only an ordinary amount can now be accepted. You may change your offer."

const waiting_again =
  "Fair: Your offer is waiting for a decision again. You aren't a sponsor for now."

test "a decision is mailed to just the businesses that it affects" with scenarios {
  play(() => {
    (admin, (fair, _)) = (signed_in("admin"), fair_with_two_bakeries())
    _ = bidder(fair, "Sue", "Law", ordinary: 100)
    since = checkpoint()
    admin.send(accepting(admin, fair, "Rye", :exclusive))
    expect news_for("Rye", since) == ["Fair: Thank you! You're the only sponsor from your trade."]
    expect news_for("Bun", since)
      == ["Fair: Another business is now the only sponsor from your trade."]

    release_sponsor(admin, fair, "Rye")
    for name in ["Rye", "Bun"] { expect news_for(name, since)[1].contains("waiting") }
    expect news_for("Sue", since).is_empty()
  })
}

test "a business hears when an event is moved or canceled, but not of other edits" with scenarios {
  play(() => {
    (admin, (fair, _)) = (signed_in("admin"), fair_with_two_bakeries())
    (since, renamed) = (checkpoint(), details_for("Fete"))
    _ = admin.send(Server.events.update(fair, Edit.of(details_for("Fair"), renamed)))
    _ = admin.send(Server.events.update(fair, Edit.of(renamed, details_for("Fete", "2027-04-01"))))
    expect news_for("Bun", since) == ["Fete: This event has moved to 2027-04-01."]
    cancel_event(admin, fair)
    expect news_for("Bun", since)[1].contains("has been canceled")
  })
}

test "a mail that was held up doesn't say that a withdrawn offer is waiting" with scenarios {
  play(() => {
    (admin, (fair, rye)) = (signed_in("admin"), fair_with_two_bakeries())
    since = checkpoint()
    set_peer("smtp", :down)
    for name in ["Rye", "Bun"] { decline_offer(admin, fair, name) }
    rye.send(Server.offers.withdraw(fair, Seen.of(Terms { ordinary: 300, exclusive: 900 })))
    set_peer("smtp", :ok)
    wait(5m)
    expect news_for("Bun", since) == ["Fair: Thank you for your offer, but we've declined it."]
    expect news_for("Rye", since) == []
  })
}

test "a released sponsor's last mail doesn't say that it's the only sponsor" with scenarios {
  play(() => {
    (admin, fair) = (signed_in("admin"), post_event("Fair"))
    _ = bidder(fair, "Rye", "Baking", exclusive: 900)
    since = checkpoint()
    simulate(replay: "slow(smtp_request, 1)", () => {
      admin.send(accepting(admin, fair, "Rye", :exclusive))
      release_sponsor(admin, fair, "Rye")
      wait(1s)
    })

    wait(5m)
    expect news_for("Rye", since) == [
      "Fair: Thank you! You're the only sponsor from your trade.",
      "Fair: Your offer is waiting for a decision again. You aren't a sponsor for now.",
    ]
  })
}

type Upset = release | cancel | move_again

test "whatever goes wrong, the last mail to arrive has the latest news" with scenarios {
  set_time_limit(10m)
  upset = each(Upset.all)
  play(() => {
    (admin, fair) = (signed_in("admin"), post_event("Fair"))
    rye = bidder(fair, "Rye", "Baking", exclusive: 900)
    since = checkpoint()
    simulate(() => {
      // A fault may cut off either change, so the check goes by what was saved.
      change_twice(admin, fair, upset) catch _ {}
      wait(1s)
    })

    wait(30m, jumps: 30)
    (posting, last) = (rye.send(Server.board.event(fair)), news_for("Rye", since).last())
    if posting.listing.stage is :canceled {
      expect last?.contains("has been canceled") == true
    } else if posting.listing.details != details_for("Fair") {
      expect last?.contains("moved to {posting.listing.details.date}") == true
    } else if posting.offer?.status == :accepted(:exclusive) {
      expect last?.contains("You're the only sponsor") == true
    } else {
      expect last?.contains("You aren't a sponsor") != false
    }
  })
}

// Gives Rye some news, and at once overturns it.
fn change_twice(admin: TestClient, fair: Str, upset: Upset) {
  if upset is :move_again {
    (april, may) = (details_for("Fair", "2027-04-01"), details_for("Fair", "2027-05-01"))
    _ = admin.send(Server.events.update(fair, Edit.of(details_for("Fair"), april)))
    _ = admin.send(Server.events.update(fair, Edit.of(april, may)))
  } else {
    admin.send(accepting(admin, fair, "Rye", :exclusive))
    if upset is :cancel { cancel_event(admin, fair) } else { release_sponsor(admin, fair, "Rye") }
  }
}

test "a mail that's held up until the event is over doesn't say that an offer is waiting"
    with scenarios {
  play(() => {
    (admin, (fair, _)) = (signed_in("admin"), fair_with_two_bakeries())
    admin.send(accepting(admin, fair, "Rye", :exclusive))
    wait(until_the_last_hour)
    since = checkpoint()
    set_peer("smtp", :down)
    release_sponsor(admin, fair, "Rye")
    wait(2h)
    set_peer("smtp", :ok)
    wait(15m)
    for name in ["Rye", "Bun"] {
      expect news_for(name, since) == ["Fair: This event is over, and your offer wasn't accepted."]
    }
  })
}

test "a business hears when a corrected trade brings its offer back, or shuts it out"
    with scenarios {
  play(() => {
    (admin, (fair, _)) = (signed_in("admin"), fair_with_two_bakeries())
    _ = bidder(fair, "Sue", "Law", ordinary: 100)
    admin.send(accepting(admin, fair, "Rye", :exclusive))
    wait(10s)
    since = checkpoint()
    move_to_trade(admin, "Bun", "Law")
    move_to_trade(admin, "Sue", "Baking")
    expect news_for("Bun", since)
      == ["Fair: Your offer is waiting for a decision again. You aren't a sponsor for now."]
    expect news_for("Sue", since)
      == ["Fair: Another business is now the only sponsor from your trade."]
  })
}

test "a business's mail and screen are the same whichever reason it was declined for"
    with scenarios, test_tabs {
  play(() => {
    (admin, (fair, rye)) = (signed_in("admin"), fair_with_two_bakeries())
    since = checkpoint()
    decline_offer(admin, fair, "Rye", each(Reason.all))
    expect news_for("Rye", since) == ["Fair: Thank you for your offer, but we've declined it."]
    tab = rye.open_tab("/events/{fair}")
    expect tab.texts(css(".wide > p > *"))
      == ["Declined", "If you change it, a fundraiser will look again."]
  })
}

test "an exclusive-only offer's business hears once that it can't be accepted, and when it can"
    with scenarios {
  play(() => {
    (admin, fair) = (signed_in("admin"), post_event("Fair"))
    _ = bidder(fair, "Rye", "Baking", exclusive: 700)
    _ = bidder(fair, "Bun", "Baking", ordinary: 800)
    _ = bidder(fair, "Crumb", "Baking", ordinary: 100, exclusive: 150)
    since = checkpoint()
    admin.send(accepting(admin, fair, "Bun", :ordinary))
    expect news_for("Rye", since) == [needs_ordinary] and news_for("Crumb", since) == []

    admin.send(accepting(admin, fair, "Crumb", :ordinary))
    release_sponsor(admin, fair, "Bun")
    expect news_for("Rye", since) == [needs_ordinary]
    expect news_for("Bun", since).last() == waiting_again
    release_sponsor(admin, fair, "Crumb")
    expect news_for("Rye", since) == [needs_ordinary, waiting_again]
  })
}

test "it hears the same when its trade is corrected, unless nothing changes for it" with scenarios {
  play(() => {
    (admin, fair) = (signed_in("admin"), post_event("Fair"))
    _ = bidder(fair, "Rye", "Fitness", exclusive: 700)
    _ = (bidder(fair, "Bun", "Baking", ordinary: 800), bidder(fair, "Sue", "Law", ordinary: 50))
    for name in ["Bun", "Sue"] { admin.send(accepting(admin, fair, name, :ordinary)) }
    since = checkpoint()
    for trade in ["Baking", "Law"] {
      move_to_trade(admin, "Rye", trade)
      expect news_for("Rye", since) == [needs_ordinary]
    }

    move_to_trade(admin, "Rye", "Fitness")
    expect news_for("Rye", since) == [needs_ordinary, waiting_again]
  })
}

test "a held-up mail doesn't ask for an ordinary amount that has since been offered"
    with scenarios {
  is_revised = each(true, false)
  play(() => {
    (admin, (fair, _)) = (signed_in("admin"), fair_with_two_bakeries())
    (tart, since) = (bidder(fair, "Tart", "Baking", exclusive: 700), checkpoint())
    set_peer("smtp", :down)
    admin.send(accepting(admin, fair, "Bun", :ordinary))
    revision = Edit.of(Terms { exclusive: 700 }, Terms { ordinary: 600 })
    if is_revised { _ = tart.send(Server.offers.revise(fair, revision)) }
    set_peer("smtp", :ok)
    wait(5m)
    expect news_for("Tart", since) == [if is_revised { waiting_again } else { needs_ordinary }]
  })
}

// ## Statements

const statement_changed = "Fair: Your statement for this event has changed."

test "each entry is mailed to its business alone, with a link and no amount" with scenarios {
  play(() => {
    (admin, (fair, _)) = (signed_in("admin"), fair_with_rye_as(:exclusive))
    wait(10s)
    since = checkpoint()
    pay(admin, fair, "Rye", 200)
    pay(admin, fair, "Rye", 500)
    expect refund(admin, fair, "Rye", 1) fails _
    expect news_for("Bun", since) == []
    whole: Text = "{statement_changed}\n\nhttps://app.example/events/{fair}\n"
    expect since.outgoing_calls("MAIL Rye@example.com").map(it => it.body) == [whole, whole]
  })
}

test "it's mailed after a withdrawal and after the event, but not for closing or reopening"
    with scenarios {
  is_canceled = each(true, false)
  play(() => {
    (admin, (fair, rye)) = (signed_in("admin"), fair_with_rye_as(:ordinary))
    pay(admin, fair, "Rye", 300)
    release_sponsor(admin, fair, "Rye")
    rye.send(Server.offers.withdraw(fair, Seen.of(Terms { ordinary: 300, exclusive: 700 })))
    if is_canceled { cancel_event(admin, fair) }
    wait(until_after_the_event)
    since = checkpoint()
    refund(admin, fair, "Rye", 100)
    close_statement(admin, fair, "Rye")
    reopen_statement(admin, fair, "Rye")
    void_entry(admin, fair, "Rye", 1)
    expect news_for("Rye", since) == [statement_changed, statement_changed]

    admin.send(Server.people.set_disabled(business_id_of(admin, "Rye"), true))
    refund(admin, fair, "Rye", 100)
    expect news_for("Rye", since).size == 2
  })
}

test "each kind of mail outlasts a restart while the relay is down" with scenarios {
  play(() => {
    (admin, (fair, _)) = (signed_in("admin"), fair_with_two_bakeries())
    since = checkpoint()
    set_peer("smtp", :down)
    admin.send(accepting(admin, fair, "Rye", :exclusive))
    pay(admin, fair, "Rye", 200)
    moved = Edit.of(details_for("Fair"), details_for("Fair", "2027-04-01"))
    _ = admin.send(Server.events.update(fair, moved))
    kill()
    set_peer("smtp", :ok)
    start([])
    wait(5m)
    expect news_for("Rye", since).sorted() == [
      "Fair: Thank you! You're the only sponsor from your trade.",
      "Fair: This event has moved to 2027-04-01.",
      statement_changed,
    ]
  })
}

test "a notice is saved in the form that an earlier release can send" {
  (topic, flags) = each(
    (Topic.offer, `"is_moved":false,"is_for_statement":false`),
    (Topic.new_date, `"is_moved":true,"is_for_statement":false`),
    (Topic.statement, `"is_moved":false,"is_for_statement":true`),
  )
  expect json.encode(Notice { event_id: "fair", business_id: "rye", topic }.saved())
    == `{"event_id":"fair","business_id":"rye",` + flags + `}`
}
