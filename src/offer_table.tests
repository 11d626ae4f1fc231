// Measures an event's tables of offers in Chromium.
import test_tabs { BrowserTab, css }
import server/scenarios
import ./account { joined, signed_in }
import ./business { BusinessName }
import ./businesses { Registration }
import ./decisions { accepting, decline_offer }
import ./events { post_event }
import ./main { play }
import ./offers
import ./profile
import ./terms { Terms }
import ./trades { trade_named }

// A name with a space in it can't be in an address too.
fn bid_as(account: Str, event_id: Str, name: BusinessName, terms: Terms, trade: Str = "Baking") {
  client = joined(account)
  client.send(Server.profile.register(Registration {
    name,
    trade_id: trade_named(client, trade).id,
  }))

  client.send(Server.offers.make(event_id, terms))
}

// Returns the widths at which a button, or anything around one, holds more than fits in it.
fn cramped(tab: BrowserTab, widths: [Int]) -> List<Int> {
  boxes = css("html, .contest, .contest > *, .contest tbody :is(th, td, button)")
  widths.filter(width => {
    tab.resize(width, 768)
    tab.overflows_horizontally(boxes)
  })
}

test "Release, Accept, Decline and Reconsider are whole on a phone, a tablet and a desktop"
    with scenarios, test_tabs {
  set_time_limit(3m)
  play(() => {
    (admin, fair) = (signed_in("admin"), post_event("Fair"))
    bid_as("rye", fair, "Rye Smile", Terms { ordinary: 300, exclusive: 700 })
    bid_as("bun", fair, "Bun", Terms { ordinary: 250 })
    bid_as("crumb", fair, "Crumb", Terms { ordinary: 200 })
    admin.send(accepting(admin, fair, "Rye Smile", :ordinary))
    decline_offer(admin, fair, "Crumb")
    tab = admin.open_tab("/events/{fair}")
    expect tab.texts(css(".contest tbody button")) == ["Release", "Accept", "Decline", "Reconsider"]
    expect cramped(tab, [320, 390, 768, 800, 1_023, 1_024, 1_060, 1_280, 1_920]) == []
  })
}
