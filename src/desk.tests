import test_tabs { css }
import server/scenarios { TestClient }
import ./account { signed_in }
import ./business { BusinessName }
import ./businesses { move_to_trade, registered }
import ./events { post_event }
import ./main { play }
import ./offers
import ./terms { Amount, Terms }

// Registers a business, and has it make an offer.
pub fn bidder(
  event_id: Str,
  name: BusinessName,
  trade: Str,
  ordinary: Amount? = none,
  exclusive: Amount? = none,
) -> TestClient {
  client = registered(name, trade)
  client.send(Server.offers.make(event_id, Terms { ordinary, exclusive }))
  client
}

// Finds something in one trade's card.
pub fn in_card(trade: Str, selector: Str) -> Text { css("article[aria-label={trade}] {selector}") }

test "each trade's offers are compared by themselves" with scenarios, test_tabs {
  play(() => {
    fair = post_event("Fair")
    _ = bidder(fair, "Sue", "Law", ordinary: 400, exclusive: 500)
    _ = bidder(fair, "Tort", "Law", ordinary: 100)
    _ = bidder(fair, "Rye", "Baking", ordinary: 300, exclusive: 700)
    _ = bidder(fair, "Bun", "Baking", ordinary: 100, exclusive: 800)
    _ = bidder(fair, "Safe", "Insurance", ordinary: 1_200)
    _ = bidder(fair, "Sure", "Insurance", exclusive: 900)
    _ = bidder(post_event("Gala"), "Tart", "Baking", ordinary: 5_000)

    tab = signed_in("admin").open_tab("/events/{fair}")
    expect tab.texts(css(".contest h2")) == ["Baking", "Insurance", "Law"]
    expect tab.texts(css(".bars b")) == ["$800", "$400", "$900", "$1,200", "$500", "$500"]
    expect tab.texts(css(".advice")) == [
      "Recommended: the exclusive offer, which raises $400 more.",
      "Recommended: ordinary sponsors, who raise $300 more.",
      "Recommended: ordinary sponsors, since it's a tie.",
    ]
    expect tab.texts(in_card("Baking", ".bidder b")) == ["Rye", "Bun"]
    expect tab.texts(in_card("Insurance", ".amount")) == ["$1,200", "—", "—", "$900"]
    expect tab.attribute(in_card("Baking", ".fill.ordinary"), "style") == "width: 50%;"
    expect tab.attribute(in_card("Insurance", ".fill.exclusive"), "style") == "width: 75%;"
  })
}

test "an offer follows its business to a corrected trade" with scenarios {
  play(() => {
    (admin, fair) = (signed_in("admin"), post_event("Fair"))
    _ = (bidder(fair, "Rye", "Baking", ordinary: 300), bidder(fair, "Bun", "Law", ordinary: 200))
    move_to_trade(admin, "Bun", "Baking")
    expect admin.send(Server.desk.contests(fair)).map(it => it.comparison.ordinary_total) == [500]
  })
}
