// Measures an event's tables of offers in Chromium.
import test_tabs { BrowserTab, css, open_blank_tab }
import server/scenarios
import ./business { BusinessName }
import ./helpers {
  accepting, bidder, business_id_of, decline_offer, make_offer, post_event, registered,
  sign_in_by_form, signed_in,
}
import ./main { play }
import ./people
import ./terms { Note, Terms }

// Returns the widths at which a button, or anything around one, holds more than fits in it.
fn cramped(tab: BrowserTab, widths: [Int]) -> List<Int> {
  boxes = css("html, .contest, .contest > *, .contest tbody :is(th, td, button)")
  widths.filter(width => {
    tab.resize(width, 768)
    tab.overflows_horizontally(boxes)
  })
}

test "Release, Accept, Decline and Reconsider are whole on a phone, a tablet and a desktop"
    with scenarios, test_tabs {
  set_time_limit(3m)
  play(() => {
    (admin, fair) = (signed_in("admin"), post_event("Fair"))
    rye = registered("Rye Smile", "Baking", account: "rye")
    make_offer(rye, fair, ordinary: 300, exclusive: 700)
    _ = bidder(fair, "Bun", "Baking", ordinary: 250)
    _ = bidder(fair, "Crumb", "Baking", ordinary: 200)
    admin.send(accepting(admin, fair, "Rye Smile", :ordinary))
    decline_offer(admin, fair, "Crumb")
    tab = admin.open_tab("/events/{fair}")
    expect tab.texts(css(".contest tbody button")) == ["Release", "Accept", "Decline", "Reconsider"]
    expect cramped(tab, [320, 390, 768, 800, 1_023, 1_024, 1_060, 1_280, 1_920]) == []
  })
}

// The layout only changes at a whole number of rems, and between two of those it only gets roomier.
// So this tries each multiple of 16 pixels, and the width after it.
test "every button is whole at every width, beside the longest names and largest amounts"
    with scenarios, test_tabs {
  set_time_limit(5m)
  has_touch_screen = each(false, true)
  play(() => {
    (admin, fair) = (signed_in("admin"), post_event("Fair"))
    note = Note.of("W".repeat(500)) else panic("that's the limit")
    names =
      [0, 1, 2, 3].map(i => BusinessName.of("{"W".repeat(79)}{i}") else panic("that's the limit"))
    for i, name in names {
      business = registered(name, if i < 2 { "Baking" } else { "Law" }, account: "b{i}")
      make_offer(business, fair, ordinary: 99_999_999, exclusive: 100_000_000, note: note)
    }

    _ = bidder(fair, "Sue", "Insurance", ordinary: 5, exclusive: 9)
    admin.send(accepting(admin, fair, names[0], :exclusive))
    decline_offer(admin, fair, names[2])
    for name in names {
      admin.send(Server.people.set_disabled(business_id_of(admin, name), true))
    }

    tab = open_blank_tab()
    if has_touch_screen { tab.add_touch_screen() }
    tab.visit("/events/{fair}")
    sign_in_by_form(tab, "admin", "a-password")
    expect tab.count(css(".contest tbody button")) == 9
    widths = List.filled_by(101, i => 320 + 16 * i).flat_map(width => [width, width + 1])
    expect cramped(tab, widths) == []
  })
}
