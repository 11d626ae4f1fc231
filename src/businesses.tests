import calls { Edit, Seen }
import tasks
import test_tabs { css }
import server/scenarios { TestClient, kill, start, wait }
import ./account
import ./desk
import ./events
import ./helpers {
  accepting, bidder, cancel_event, details_for, directory_row, in_card, invited, joined, make_offer,
  move_to_trade, post_event, race, registered, signed_in, trade_named, until_after_the_event,
}
import ./main { play }
import ./people
import ./profile
import ./report
import ./trades

test "a business registers, and a fundraiser corrects its trade" with scenarios, test_tabs {
  play(() => {
    rye = joined("Rye")
    tab = rye.open_tab("/")
    tab.type("Business name", "Rye Smile")
    tab.type("Trade", "Law")
    tab.click("Register")
    expect not tab.is_visible("Register")

    office = signed_in("admin").open_tab("/businesses")
    expect office.texts(css("tbody tr > *"))[..4] == ["Rye Smile", "Law", "Rye", "Rye@example.com"]
    office.click("Correct Rye Smile")
    office.type("Its trade", "Baking")
    office.click("Save")
    expect rye.send(Server.profile.mine())?.trade == "Baking"
  })
}

test "a business can't change its own trade, or take another's name" with scenarios {
  play(() => {
    rye = registered("Rye", "Baking")
    lawyers = Registration { name: "RYE", trade_id: trade_named(rye, "Law").id }
    expect rye.send(Server.profile.register(lawyers)) fails e
      and e.message.contains("already registered")
    row = directory_row(signed_in("admin"), "Rye")
    expect rye.send(Server.businesses.correct(row.id, Edit.of(row.business, lawyers))) fails e
      and e.kind is :forbidden
    expect joined("Mal").send(Server.profile.register(lawyers)) fails e
      and e.message.contains("under that name")
  })
}

test "no account is both a business and a fundraiser" with scenarios {
  play(() => {
    (admin, _) = (signed_in("admin"), registered("Rye", "Baking"))
    row = directory_row(admin, "Rye")
    expect admin.send(Server.people.set_role(row.id, each(:fundraiser, :admin))) fails e
      and e.message.contains("rivals' amounts")
    expect admin.send(Server.people.invite("Rye", "rye@example.com", :fundraiser)) fails _
    own = Registration { ..row.business, name: "Side Line" }
    expect admin.send(Server.profile.register(own)) fails e and e.kind is :forbidden
  })
}

test "an account that registers just as it's promoted doesn't become both" with scenarios {
  set_time_limit(5m)
  promotion = each(0, 1)  // which of the two calls is sent first
  play(() => {
    (admin, (rye, id)) = (signed_in("admin"), invited("rye"))
    own = Registration { name: "Rye", trade_id: trade_named(rye, "Baking").id }
    sent = [(admin, Server.people.set_role(id, :fundraiser)), (rye, Server.profile.register(own))]
    replies = race([sent[promotion], sent[1 - promotion]])

    is_fundraiser = rye.send(Server.account.is_fundraiser())
    expect is_fundraiser == (rye.send(Server.profile.mine()) is none)
    expect replies[promotion].status() == if is_fundraiser { 200 } else { 400 }
    expect replies[1 - promotion].status() == if is_fundraiser { 403 } else { 200 }
  })
}

test "a business is always in a trade that's on the list" with scenarios {
  play(() => {
    (admin, _) = (signed_in("admin"), registered("Rye", "Baking"))
    expect admin.send(Server.trades.remove(Seen.of(trade_named(admin, "Baking")))) fails e
      and e.message.contains("in use")
    lost = Registration { name: "Lost", trade_id: "nothing" }
    expect joined("Lost").send(Server.profile.register(lost)) fails e and e.kind is :not_found
  })
}

test "a trade stays on the list while a past event has a sponsor from it" with scenarios {
  play(() => {
    (admin, fair) = (signed_in("admin"), post_event("Fair"))
    _ = bidder(fair, "Rye", "Baking", exclusive: 900)
    admin.send(accepting(admin, fair, "Rye", :exclusive))
    wait(until_after_the_event)
    move_to_trade(admin, "Rye", "Law")
    expect admin.send(Server.trades.remove(Seen.of(trade_named(admin, "Baking")))) fails e
      and e.message.contains("in use")
    expect admin.send(Server.report.exclusivity()).decisions.map(it => it.trade) == ["Baking"]
  })
}

test "correcting a trade moves offers for upcoming events, and leaves a past event as it was"
    with scenarios, test_tabs {
  set_time_limit(2m)
  (is_canceled, is_restarted) = (each(false, true), each(false, true))
  play(() => {
    (admin, fair) = (signed_in("admin"), post_event("Fair"))
    gala = admin.send(Server.events.post(details_for("Gala", "2027-06-01")))
    _ = bidder(fair, "Rye", "Baking", ordinary: 300)
    crumb = bidder(fair, "Crumb", "Baking", ordinary: 200)
    _ = bidder(fair, "Bun", "Baking", exclusive: 400)
    _ = bidder(fair, "Sue", "Law", exclusive: 50)
    make_offer(crumb, gala, ordinary: 200)
    admin.send(accepting(admin, fair, "Sue", :exclusive))
    if is_canceled { cancel_event(admin, fair) } else { wait(until_after_the_event) }

    move_to_trade(admin, "Crumb", "Law")
    if is_restarted {
      kill()
      start([])
    }

    tab = admin.open_tab("/events/{fair}")
    expect tab.texts(in_card("Baking", ".bidder b")) == ["Rye", "Crumb", "Bun"]
    expect tab.texts(in_card("Baking", ".advice"))
      == ["Recommended: ordinary sponsors, who raise $100 more."]
    expect crumb.open_tab("/events/{fair}").is_visible("Not accepted")
    expect admin.send(Server.desk.contests(gala)).map(it => it.trade) == ["Law"]
  })
}

test "a trade is in use while any offer is listed under it" with scenarios {
  play(() => {
    (admin, fair) = (signed_in("admin"), post_event("Fair"))
    admin.send(Server.trades.add("Kites"))
    kites = trade_named(admin, "Kites")
    _ = bidder(fair, "Sky", "Kites", ordinary: 100)
    cancel_event(admin, fair)
    expect admin.send(Server.trades.remove(Seen.of(kites))) fails e and e.message.contains("in use")

    // Only the trade that the offer is listed under stays in use.
    for trade in ["Law", "Baking"] { move_to_trade(admin, "Sky", trade) }
    expect admin.send(Server.trades.remove(Seen.of(kites))) fails e and e.message.contains("in use")
    admin.send(Server.trades.remove(Seen.of(trade_named(admin, "Law"))))
    _ = admin.send(Server.trades.rename(kites.id, Edit.of(kites.name, "Toys")))
    expect admin.send(Server.desk.contests(fair)).map(it => it.trade) == ["Toys"]
  })
}
