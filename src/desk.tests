import calls { Edit }
import test_tabs { css }
import server/scenarios { TestClient, becomes_true, wait }
import ./business { BusinessName }
import ./helpers {
  accepting, bidder, cancel_event, decline_offer, fair_with_two_bakeries, find_bidder, in_card,
  invited, move_to_trade, post_event, registered, signed_in, until_after_the_event,
}
import ./main { play }
import ./model { menu }
import ./offers
import ./people
import ./terms { Amount, Kind, Terms }

test "each trade's offers are compared by themselves" with scenarios, test_tabs {
  set_time_limit(2m)
  play(() => {
    fair = post_event("Fair")
    _ = bidder(fair, "Sue", "Law", ordinary: 400, exclusive: 500)
    _ = bidder(fair, "Tort", "Law", ordinary: 100)
    _ = bidder(fair, "Rye", "Baking", ordinary: 300, exclusive: 700)
    _ = bidder(fair, "Bun", "Baking", ordinary: 100, exclusive: 800)
    _ = bidder(fair, "Safe", "Insurance", ordinary: 1_200)
    _ = bidder(fair, "Sure", "Insurance", exclusive: 900)
    _ = bidder(post_event("Gala"), "Tart", "Baking", ordinary: 5_000)

    tab = signed_in("admin").open_tab("/events/{fair}")
    expect tab.texts(css(".contest h2")) == ["Baking", "Insurance", "Law"]
    expect tab.texts(css(".bars b")) == ["$800", "$400", "$900", "$1,200", "$500", "$500"]
    expect tab.texts(css(".advice")) == [
      "Recommended: the best exclusive offer, which raises $400 more.",
      "Recommended: ordinary sponsors, who raise $300 more.",
      "Recommended: ordinary sponsors, since it's a tie.",
    ]
    expect tab.texts(in_card("Baking", ".bidder b")) == ["Rye", "Bun"]
    expect tab.texts(in_card("Insurance", ".amount")) == ["$1,200", "—", "—", "$900"]
    expect tab.attribute(in_card("Baking", ".fill.ordinary"), "style") == "width: 50%;"
    expect tab.attribute(in_card("Insurance", ".fill.exclusive"), "style") == "width: 75%;"
  })
}

test "an offer follows its business to a corrected trade" with scenarios {
  play(() => {
    (admin, fair) = (signed_in("admin"), post_event("Fair"))
    _ = (bidder(fair, "Rye", "Baking", ordinary: 300), bidder(fair, "Bun", "Law", ordinary: 200))
    move_to_trade(admin, "Bun", "Baking")
    expect admin.send(Server.desk.contests(fair)).map(it => it.comparison.ordinary_total) == [500]
  })
}

test "following the advice picks the earlier of two best exclusive offers"
    with scenarios, test_tabs {
  set_time_limit(2m)
  play(() => {
    (fair, _) = fair_with_two_bakeries()
    _ = bidder(fair, "Apple", "Baking", exclusive: 900)
    tab = signed_in("admin").open_tab("/events/{fair}")
    tab.click("Make Rye the only one")
    expect tab.is_visible("Make Rye the only Baking sponsor, for $900?")
    tab.set_network(each(:ok, :lost_reply(1)))
    tab.click("Yes, accept")
    wait(30s)
    expect tab.texts(css(".bidder .badge")) == ["Exclusive sponsor", "Trade taken", "Trade taken"]
    expect tab.texts(css(".agreed")) == ["$900"] and tab.is_visible("Accepted by Admin")
    expect tab.count(css(".contest .accept, .contest .primary")) == 0
  })
}

test "a business loses its place by revising its offer, and is skipped once declined"
    with scenarios {
  play(() => {
    (admin, (fair, rye)) = (signed_in("admin"), fair_with_two_bakeries())
    _ = bidder(fair, "Apple", "Baking", exclusive: 900)
    expect put_forward(admin, fair) == "Rye"
    revised = Edit.of(Terms { ordinary: 300, exclusive: 900 }, Terms { exclusive: 900 })
    _ = rye.send(Server.offers.revise(fair, revised))
    for name in ["Apple", "Rye", "Bun"] {
      expect put_forward(admin, fair) == name
      decline_offer(admin, fair, name)
    }

    expect put_forward(admin, fair) is none
  })
}

fn put_forward(fundraiser: TestClient, event_id: Str) -> Text? {
  shown = copy fundraiser.send(Server.desk.contests(event_id))[0]
  shown.bids.first_where(bid => bid.business_id == shown.put_forward)?.name
}

test "following the advice on a tie accepts every ordinary offer" with scenarios, test_tabs {
  set_time_limit(2m)
  play(() => {
    (fair, _) = fair_with_two_bakeries()
    _ = bidder(fair, "Tart", "Baking", ordinary: 400)
    tab = signed_in("admin").open_tab("/events/{fair}")
    tab.click("Accept 3 ordinary offers for $900")
    tab.click("Yes, accept")
    expect tab.texts(css(".agreed")) == ["$300", "$200", "$400"]
    expect tab.count(css(".contest .accept, .contest .primary")) == 0
  })
}

test "a fundraiser is told what going against the advice costs" with scenarios, test_tabs {
  set_time_limit(2m)
  play(() => {
    tab = signed_in("admin").open_tab("/events/{fair_with_two_bakeries().0}")
    tab.click("Accept Bun's exclusive offer")
    expect tab.has_text(css("dialog"), "That's $500 less than the recommendation.")
    tab.click("Cancel")
    tab.click("Accept Bun's ordinary offer")
    expect tab.has_text(css("dialog"), "an exclusive offer that's $400 more")
    tab.click("Yes, accept")
    expect tab.texts(css(".bidder .badge")) == ["Waiting", "Sponsor"]
    expect tab.is_visible("To take it, you'd have to release this trade's sponsors first.")
    expect not tab.is_visible("Accept Rye's exclusive offer")
  })
}

test "the fundraiser who loses a race is told why" with scenarios, test_tabs {
  set_time_limit(2m)
  play(() => {
    (admin, (fair, _)) = (signed_in("admin"), fair_with_two_bakeries())
    slow = invited("fay", :fundraiser).0.open_tab("/events/{fair}")
    slow.click("Accept Bun's ordinary offer")
    slow.set_network(:late_request(2s))
    slow.click("Yes, accept")
    admin.send(accepting(admin, fair, "Rye", :exclusive))
    expect becomes_true(10s, () => slow.has_text(css("body"), "already has an exclusive sponsor"))
    expect slow.texts(css(".bidder .badge")) == ["Exclusive sponsor", "Trade taken"]
  })
}

test "an offer that's lowered while a fundraiser confirms it isn't accepted"
    with scenarios, test_tabs {
  set_time_limit(2m)
  play(() => {
    (fair, rye) = fair_with_two_bakeries()
    tab = signed_in("admin").open_tab("/events/{fair}")
    tab.click("Make Rye the only one")
    lowered = Edit.of(Terms { ordinary: 300, exclusive: 900 }, Terms { exclusive: 9 })
    _ = rye.send(Server.offers.revise(fair, lowered))
    wait(3s)
    tab.click("Yes, accept")
    expect tab.has_text(css("body"), "changed")
    expect tab.texts(css(".bidder .badge")) == ["Waiting", "Waiting"]
  })
}

test "nor is one that's lowered while their decision in another trade is being saved"
    with scenarios, test_tabs {
  set_time_limit(2m)
  play(() => {
    (fair, rye) = fair_with_two_bakeries()
    _ = bidder(fair, "Sue", "Law", exclusive: 90)
    tab = signed_in("admin").open_tab("/events/{fair}")
    tab.set_network(:late_request(3s))
    tab.click("Decline Sue")
    tab.click("Not this time")
    tab.click("Accept Rye's exclusive offer")
    lowered = Edit.of(Terms { ordinary: 300, exclusive: 900 }, Terms { exclusive: 9 })
    _ = rye.send(Server.offers.revise(fair, lowered))
    wait(10s)
    tab.set_network(:ok)
    tab.click("Yes, accept")
    expect tab.has_text(css("body"), "changed")
    expect tab.texts(css(".bidder .badge")) == ["Waiting", "Waiting", "Declined"]
  })
}

test "an offer that's raised while a fundraiser picks a reason isn't declined"
    with scenarios, test_tabs {
  set_time_limit(2m)
  play(() => {
    (fair, rye) = fair_with_two_bakeries()
    tab = signed_in("admin").open_tab("/events/{fair}")
    tab.click("Decline Rye")
    raised = Edit.of(Terms { ordinary: 300, exclusive: 900 }, Terms { exclusive: 9_000 })
    _ = rye.send(Server.offers.revise(fair, raised))
    wait(3s)
    tab.click("Not this time")
    expect tab.has_text(css("body"), "changed")
    expect tab.texts(css(".bidder .badge")) == ["Waiting", "Waiting"]
    expect not tab.is_disabled("Decline Rye")
  })
}

test "a declined offer doesn't count until it's reconsidered" with scenarios, test_tabs {
  set_time_limit(2m)
  play(() => {
    tab = signed_in("admin").open_tab("/events/{fair_with_two_bakeries().0}")
    tab.click("Decline Rye")
    tab.click("Cancel")
    expect tab.texts(css(".bidder .badge")) == ["Waiting", "Waiting"]
    tab.click("Decline Rye")
    tab.click("Not this time")
    expect tab.texts(css(".bars b")) == ["$400", "$200"]
    tab.click("Decline Bun")
    tab.click("Not suitable")
    expect tab.texts(css(".reason")) == ["Not this time", "Not suitable"]
    expect tab.texts(css(".advice")) == ["Every offer from this trade has been declined."]
    tab.click("Reconsider Rye")
    expect tab.texts(css(".bars b")) == ["$900", "$300"]
    expect tab.texts(css(".reason")) == ["Not suitable"]
  })
}

test "releasing an exclusive sponsor opens the trade again" with scenarios, test_tabs {
  set_time_limit(2m)
  play(() => {
    (admin, (fair, _)) = (signed_in("admin"), fair_with_two_bakeries())
    admin.send(accepting(admin, fair, "Rye", :exclusive))
    tab = admin.open_tab("/events/{fair}")
    tab.click("Release Rye")
    tab.click("Yes, release")
    expect tab.texts(css(".bidder .badge")) == ["Waiting", "Waiting"]
    expect tab.is_visible("Accept Bun's exclusive offer")
  })
}

test "an event's totals count what was accepted, and what still can be" with scenarios, test_tabs {
  set_time_limit(2m)
  play(() => {
    (admin, (fair, _)) = (signed_in("admin"), fair_with_two_bakeries())
    _ = bidder(fair, "Tart", "Baking", exclusive: 2_000)
    _ = bidder(fair, "Sue", "Law", ordinary: 150, exclusive: 500)
    _ = bidder(fair, "Tort", "Law", ordinary: 700)
    _ = bidder(fair, "Safe", "Insurance", ordinary: 10, exclusive: 40)
    _ = post_event("Gala")
    admin.send(accepting(admin, fair, "Rye", :ordinary))
    admin.send(accepting(admin, fair, "Sue", :exclusive))

    tab = admin.open_tab("/")
    expect tab.texts(css(".raised")) == ["$800 raised of $2,000", "$0 raised of $2,000"]
    expect tab.texts(css(".event-foot .badge")) == ["2 offers to decide"]
    expect tab.attribute(css(".event-card:first-of-type .fill"), "style") == "width: 40%;"

    // Bun's $200 and Safe's $40 can still be added.
    tab.click("Fair")
    expect tab.texts(css(".stats dt + dd")) == ["$800", "2", "2", "$1,040", "$0", "$800", "$0"]
  })
}

test "only the offers that are left can be accepted, and none after the event"
    with scenarios, test_tabs {
  set_time_limit(2m)
  play(() => {
    (admin, (fair, _)) = (signed_in("admin"), fair_with_two_bakeries())
    _ = bidder(fair, "Tart", "Baking", ordinary: 450)
    admin.send(accepting(admin, fair, "Rye", :ordinary))
    tab = admin.open_tab("/events/{fair}")
    expect tab.is_visible("Accept 2 ordinary offers for $650")
    tab.close()

    wait(until_after_the_event)
    later = admin.open_tab("/events/{fair}")
    expect later.texts(css(".bidder .badge")) == ["Sponsor", "Not accepted", "Not accepted"]
    expect later.count(css(".contest tbody button, .contest .primary")) == 0
  })
}

test "advice that an exclusive sponsor stands in the way of says so, until the event is over"
    with scenarios, test_tabs {
  set_time_limit(2m)
  play(() => {
    (admin, fair) = (signed_in("admin"), post_event("Fair"))
    _ = bidder(fair, "Safe", "Insurance", ordinary: 1_200)
    _ = bidder(fair, "Sure", "Insurance", exclusive: 900)
    admin.send(accepting(admin, fair, "Sure", :exclusive))
    tab = admin.open_tab("/events/{fair}")
    expect tab.texts(css(".advice")) == ["Recommended: ordinary sponsors, who raise $300 more."]
    expect tab.is_visible("To take them, you'd have to release Sure first.")
    tab.close()

    wait(until_after_the_event)
    later = admin.open_tab("/events/{fair}")
    expect later.texts(css(".advice")) == ["Recommended: ordinary sponsors, who raise $300 more."]
    expect not later.screen().contains("release")
  })
}

// Each trade has a sponsor with the same offer, and a rival with another from the menu.
test "a card says whom to release just when its advice needs that" with scenarios, test_tabs {
  set_time_limit(5m)
  (own, kind) = (each(menu), each(Kind.all))
  agreed = own.amount(kind) else return
  trades = ["Accounting", "Baking", "Banking", "Construction", "Dentistry", "Fitness", "Law"]
  play(() => {
    (admin, fair) = (signed_in("admin"), post_event("Fair"))
    for i, other in menu {
      for (role, offered) in [("rival", other), ("sponsor", own)] {
        business = registered(BusinessName.of("{role}{i}") else panic("it's short"), trades[i])
        business.send(Server.offers.make(fair, offered))
      }

      admin.send(accepting(admin, fair, "sponsor{i}", kind))
    }

    tab = admin.open_tab("/events/{fair}")
    for i, other in menu {
      ordinary = (own.ordinary else 0) + (other.ordinary else 0)
      exclusive = max(own.exclusive else 0, other.exclusive else 0)
      (is_in_the_way, whom) = match kind {
        :ordinary => (exclusive > ordinary, "this trade's sponsors")
        :exclusive => (ordinary >= agreed or exclusive > agreed, "sponsor{i}")
      }

      said = tab.texts(in_card(trades[i], "p")).filter(line => line.contains("release"))
      expect said.size == if is_in_the_way { 1 } else { 0 }
      expect said.all(line => line.ends_with("release {whom} first."))
    }
  })
}

test "a disabled account's offer is marked while the event is upcoming, and still counts"
    with scenarios, test_tabs {
  set_time_limit(2m)
  ending = each("enabled", "over", "canceled")
  play(() => {
    (admin, fair) = (signed_in("admin"), post_event("Fair"))
    _ = bidder(fair, "Rye", "Baking", ordinary: 300)
    _ = bidder(fair, "Bun", "Baking", exclusive: 700)
    _ = bidder(fair, "Prank", "Baking", exclusive: 100_000_000)
    (tab, (_, prank)) = (admin.open_tab("/events/{fair}"), find_bidder(admin, fair, "Prank"))
    admin.send(Server.people.set_disabled(prank, true))
    expect becomes_true(10s, () => tab.is_visible("Account disabled"))
    expect tab.texts(css(".bidder .row > *"))
      == ["Rye", "Waiting", "Bun", "Waiting", "Prank", "Waiting", "Account disabled"]
    expect tab.is_visible("Make Prank the only one")
    tab.close()

    match ending {
      "enabled" => admin.send(Server.people.set_disabled(prank, false))
      "canceled" => cancel_event(admin, fair)
      else => wait(until_after_the_event)
    }

    later = admin.open_tab("/events/{fair}")
    expect later.is_visible("Prank") and not later.is_visible("Account disabled")
  })
}

test "a second decline isn't lost while the first is saving" with scenarios, test_tabs {
  set_time_limit(2m)
  play(() => {
    tab = signed_in("admin").open_tab("/events/{fair_with_two_bakeries().0}")
    tab.set_network(:late_request(3s))
    tab.click("Decline Rye")
    tab.click("Not this time")
    expect becomes_true(30s, () => not tab.is_disabled("Decline Bun"))
    tab.click("Decline Bun")
    tab.click("Not suitable")
    wait(30s)
    expect tab.texts(css(".bidder .badge")) == ["Declined", "Declined"]
  })
}

// A card takes one decision at a time, so this covers any button that's added to it.
test "while any decision is saving, its card has no button that can be pressed"
    with scenarios, test_tabs {
  set_time_limit(3m)
  (button, answer) = each(
    ("Accept Rye's ordinary offer", "Yes, accept"),
    ("Accept 2 ordinary offers for $500", "Yes, accept"),
    ("Release Tart", "Yes, release"),
    ("Decline Rye", "Not this time"),
    ("Reconsider Pie", ""),
  )
  play(() => {
    (admin, (fair, _)) = (signed_in("admin"), fair_with_two_bakeries())
    _ = (bidder(fair, "Tart", "Baking", ordinary: 450), bidder(fair, "Pie", "Baking", ordinary: 5))
    admin.send(accepting(admin, fair, "Tart", :ordinary))
    decline_offer(admin, fair, "Pie")
    tab = admin.open_tab("/events/{fair}")
    tab.set_network(:late_request(3s))
    tab.click(button)
    if answer != "" { tab.click(answer) }
    buttons = ".contest :is(tbody button, .primary)"
    expect tab.count(css("{buttons}:not([aria-disabled=true])")) == 0
    wait(30s)
    expect tab.count(css("{buttons}[aria-disabled=true]")) == 0
  })
}

test "the focus stays on a card's button after its question, and after its save"
    with scenarios, test_tabs {
  set_time_limit(2m)
  play(() => {
    tab = signed_in("admin").open_tab("/events/{fair_with_two_bakeries().0}")
    tab.click("Accept Bun's exclusive offer")
    tab.click("Cancel")
    expect tab.is_focused("Accept Bun's exclusive offer")
    tab.set_network(:late_request(3s))
    tab.click("Decline Rye")
    tab.click("Not this time")
    wait(30s)
    expect tab.is_focused("Reconsider Rye")
  })
}
