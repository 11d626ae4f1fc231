import calls { Seen }
import test_tabs { BrowserTab, css }
import server/scenarios { wait }
import ./business { BusinessName }
import ./helpers {
  accepting, bidder, cancel_event, close_statement, decline_offer, fair_with_rye_as,
  fair_with_two_bakeries, in_card, make_offer, pay, post_event, registered, release_sponsor,
  reopen_statement, rows_of, signed_in, until_after_the_event,
}
import ./main { play }
import ./offer { Reason }
import ./offers
import ./terms { Terms }
import ./trades

test "the report sets what each decision raised against what it passed up"
    with scenarios, test_tabs {
  play(() => {
    (admin, (fair, _), gala) = (signed_in("admin"), fair_with_two_bakeries(), post_event("Gala"))
    _ = bidder(fair, "Sue", "Law", ordinary: 300, exclusive: 350)
    _ = bidder(fair, "Tort", "Law", ordinary: 250)
    _ = bidder(fair, "Writ", "Law", ordinary: 7)         // This one is never accepted.
    _ = bidder(fair, "Safe", "Insurance", ordinary: 80)  // Nobody here asked to be exclusive.
    _ = bidder(gala, "Tart", "Baking", exclusive: 100)
    _ = bidder(gala, "Pie", "Baking", ordinary: 130)
    for name in ["Sue", "Tort", "Safe"] { admin.send(accepting(admin, fair, name, :ordinary)) }
    admin.send(accepting(admin, fair, "Rye", :exclusive))
    admin.send(accepting(admin, gala, "Tart", :exclusive))

    tab = admin.open_tab("/report")
    expect tab.has_text(css(".verdict"), "Yes. Exclusive deals have raised $370 more")
    expect tab.texts(css(".tallies .badge")) == ["2 times", "1 time"]
    expect tab.texts(css(".tallies .bars b")) == ["$1,000", "$630", "$350", "$550"]
    expect tab.texts(css(".trade-tallies h3")) == ["Baking", "Law"]
    expect tab.texts(css(".trade-tallies .bars b")) == ["$1,000", "$630", "$350", "$550"]
    expect tab.texts(css(".trade-tallies small"))
      == ["Exclusivity is worth +$370", "Exclusivity is worth -$200"]
    expect tab.attribute(css(".trade-tallies li:last-of-type .fill.ordinary"), "style")
      == "width: 55%;"
    expect rows_of(tab, "Decisions") == [
      "Fair | Mar 3, 2027 | Baking | Went exclusive | $900 | $500 | +$400 | $900",
      "Fair | Mar 3, 2027 | Law | Stayed open | $550 | $350 | +$200 | $550",
      "Gala | Mar 3, 2027 | Baking | Went exclusive | $100 | $130 | -$30 | $100",
    ]
  })
}

test "a bad deal still counts as one after the rival it shut out withdraws"
    with scenarios, test_tabs {
  play(() => {
    (admin, (fair, rye)) = (signed_in("admin"), fair_with_two_bakeries())
    admin.send(accepting(admin, fair, "Bun", :exclusive))
    rye.send(Server.offers.withdraw(fair, Seen.of(Terms { ordinary: 300, exclusive: 900 })))
    expect admin.open_tab("/report")
      .has_text(css(".verdict"), "No. Exclusive deals have raised $100 less")
  })
}

test "an exclusive deal that only ties costs nothing, and gains nothing" with scenarios, test_tabs {
  set_time_limit(2m)
  play(() => {
    fair = post_event("Fair")
    _ = bidder(fair, "Rye", "Baking", ordinary: 300, exclusive: 550)
    _ = bidder(fair, "Bun", "Baking", ordinary: 250)
    _ = bidder(fair, "Sue", "Law", ordinary: 90)
    tab = signed_in("admin").open_tab("/events/{fair}")
    expect tab.texts(in_card("Baking", ".advice"))
      == ["Recommended: ordinary sponsors, since it's a tie."]
    expect tab.texts(in_card("Law", ".advice"))
      == ["Recommended: ordinary sponsors. Nobody has asked to be the only one."]

    tab.click("Accept Rye's exclusive offer")
    expect tab.texts(css("dialog p")) == ["Nobody else from this trade can then sponsor the event."]
    tab.click("Yes, accept")
    tab.click("Accept Sue's ordinary offer")
    tab.click("Yes, accept")
    expect tab.texts(css(".agreed")) == ["$550", "$90"]

    tab.click("Does it pay?")
    expect rows_of(tab, "Decisions")
      == ["Fair | Mar 3, 2027 | Baking | Went exclusive | $550 | $550 | $0 | $550"]
    expect tab.texts(css(".verdict"))
      == ["Not so far. Exclusive deals have only matched the ordinary offers they replaced."]
  })
}

test "a deal doesn't count once it's released, or its event is canceled" with scenarios, test_tabs {
  play(() => {
    (admin, (fair, _)) = (signed_in("admin"), fair_with_two_bakeries())
    admin.send(accepting(admin, fair, "Rye", :exclusive))
    if each(true, false) { release_sponsor(admin, fair, "Rye") } else { cancel_event(admin, fair) }

    tab = admin.open_tab("/report")
    expect tab.has_text(css(".verdict"), "too soon to say") and tab.count(css(".bars")) == 0
  })
}

test "staying open still counts while one of the trade's sponsors is left" with scenarios {
  play(() => {
    (admin, (fair, _)) = (signed_in("admin"), fair_with_two_bakeries())
    for name in ["Rye", "Bun"] { admin.send(accepting(admin, fair, name, :ordinary)) }
    release_sponsor(admin, fair, "Rye")
    expect admin.send(Server.report.exclusivity()).stayed_open
      == Tally { count: 1, exclusive: 900, ordinary: 200 }
  })
}

test "an offer that's declined as not this time is passed up, as if it were left waiting"
    with scenarios, test_tabs {
  set_time_limit(2m)
  (reason, figures) = each(
    (none, "$400 | $500 | -$100"),
    (some(Reason.not_this_time), "$400 | $500 | -$100"),
    (some(Reason.not_suitable), "$400 | $200 | +$200"),
  )
  play(() => {
    (admin, fair) = (signed_in("admin"), post_event("Fair"))
    _ = bidder(fair, "Rye", "Baking", ordinary: 300)
    _ = bidder(fair, "Bun", "Baking", ordinary: 200, exclusive: 400)
    if reason is some(given) { decline_offer(admin, fair, "Rye", given) }

    tab = admin.open_tab("/events/{fair}")
    if reason is not none {
      expect tab.texts(css(".bars b")) == ["$400", "$200"]
        and tab.is_visible("Make Bun the only one")
    }

    tab.click("Accept Bun's exclusive offer")
    tab.click("Yes, accept")
    tab.click("Does it pay?")
    expect rows_of(tab, "Decisions")
      == ["Fair | Mar 3, 2027 | Baking | Went exclusive | {figures} | $400"]
  })
}

test "an exclusive offer that was passed over brings a decision into the report, but a prank doesn't"
    with scenarios, test_tabs {
  play(() => {
    (admin, fair) = (signed_in("admin"), post_event("Fair"))
    _ = bidder(fair, "Rye", "Baking", ordinary: 300)
    _ = bidder(fair, "Bun", "Baking", exclusive: 700)
    _ = bidder(fair, "Prank", "Baking", exclusive: 100_000_000)
    decline_offer(admin, fair, "Prank", :not_suitable)
    decline_offer(admin, fair, "Bun", :not_this_time)
    admin.send(accepting(admin, fair, "Rye", :ordinary))
    expect rows_of(admin.open_tab("/report"), "Decisions")
      == ["Fair | Mar 3, 2027 | Baking | Stayed open | $300 | $700 | -$400 | $300"]
  })
}

test "what's not collected is the only figure that changes after the event"
    with scenarios, test_tabs {
  set_time_limit(2m)
  play(() => {
    (admin, (fair, _)) = (signed_in("admin"), fair_with_rye_as(:exclusive))
    pay(admin, fair, "Rye", 200)
    wait(until_after_the_event)
    (tab, fixed) = (
      admin.open_tab("/report"),
      "Fair | Mar 3, 2027 | Baking | Went exclusive | $700 | $550 | +$150",
    )
    expect rows_of(tab, "Decisions") == ["{fixed} | $500"]
    pay(admin, fair, "Rye", 100)
    close_statement(admin, fair, "Rye")
    tab.reload()
    expect rows_of(tab, "Decisions") == ["{fixed} | $400"]
    reopen_statement(admin, fair, "Rye")
    pay(admin, fair, "Rye", 400)
    tab.reload()
    expect rows_of(tab, "Decisions") == ["{fixed} | $0"]
  })
}

test "a sponsor that has overpaid doesn't make up for one that hasn't paid" with scenarios {
  play(() => {
    (admin, (fair, _)) = (signed_in("admin"), fair_with_rye_as(:ordinary))
    admin.send(accepting(admin, fair, "Bun", :ordinary))
    pay(admin, fair, "Rye", 1_000, is_confirmed: true)
    expect admin.send(Server.report.exclusivity()).decisions.map(it => it.not_collected) == [250]
  })
}

// The two events get the same offers and the same sponsor, but nobody is declined for the gala.
test "declining offers as not this time, before or after, never changes the report" (
  offers: [(Terms, When); 4],
  kind: Kind,
) with scenarios {
  set_time_limit(2m)
  play(() => {
    (admin, fair, gala) = (signed_in("admin"), post_event("Fair"), post_event("Gala"))
    rye = registered("Rye", "Baking")
    for id in [fair, gala] { make_offer(rye, id, ordinary: 300, exclusive: 400) }

    for i, (offered, when) in offers {
      rival = registered(BusinessName.of("r{i}") else panic("it's short"), "Baking")
      for id in [fair, gala] { rival.send(Server.offers.make(id, offered)) }
      if when is :earlier { decline_offer(admin, fair, "r{i}", :not_this_time) }
    }

    for id in [fair, gala] { admin.send(accepting(admin, id, "Rye", kind)) }
    for i, (_, when) in offers {
      if when is :later { decline_offer(admin, fair, "r{i}", :not_this_time) }
    }

    lines = admin.send(Server.report.exclusivity()).decisions
    expect lines.size == 2 and Decision { ..lines[0], event_id: gala, title: "Gala" } == lines[1]
  })
}

// When an offer is declined, compared with the acceptance.
type When = earlier | later | not_at_all

// These are a phone, both sides of each width where the layout changes, a tablet and a laptop.
const widths = [390, 768, 769, 800, 1_023, 1_024, 1_280]

fn is_in_view(tab: BrowserTab, target: Str) -> Bool {
  (cell, frame) = (tab.bounding_box(target), tab.bounding_box(css(".decisions")))
  frame.x <= cell.x
    and cell.x + cell.width <= frame.x + frame.width + 0.5  // The edges are rounded apart.
    and not tab.overflows_horizontally(target)
    and not tab.overflows_horizontally(css("html"))
}

const not_collected_cell = "tbody tr > :last-child"

test "every column of the report can be read without scrolling sideways" with scenarios, test_tabs {
  set_time_limit(3m)
  play(() => {
    (admin, gala) = (signed_in("admin"), post_event("Midsummer Gala and Auction"))
    _ = bidder(gala, "Sue", "Law", ordinary: 4_000, exclusive: 12_500)
    admin.send(accepting(admin, gala, "Sue", :exclusive))
    tab = admin.open_tab("/report")
    for width in widths {
      tab.resize(width, 900)
      expect tab.texts(css(not_collected_cell)) == ["$12,500"]
      expect is_in_view(tab, css(not_collected_cell))
      expect not tab.overflows_horizontally(css(".decisions"))
    }
  })
}

test "what's not collected stays in view beside the longest names and largest figures"
    with scenarios, test_tabs {
  set_time_limit(3m)
  play(() => {
    (admin, gala) = (signed_in("admin"), post_event("Midsummer Gala and Auction"))
    trade = "Telecommunications and Cabling Equipment"
    admin.send(Server.trades.add("Telecommunications and Cabling Equipment"))
    _ = bidder(gala, "Sue", trade, ordinary: 40_000_000, exclusive: 100_000_000)
    admin.send(accepting(admin, gala, "Sue", :exclusive))
    tab = admin.open_tab("/report")
    for width in widths {
      tab.resize(width, 900)
      expect is_in_view(tab, css(not_collected_cell))
    }
  })
}
