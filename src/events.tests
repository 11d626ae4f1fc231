import test_tabs { css }
import time
import server/scenarios
import ./account { joined, signed_in }
import ./event { Title }
import ./main { play }

// A scene starts on 2027-03-01.
pub fn details_for(title: Title, date: Str = "2027-03-03") -> Details {
  day = time.Date.parse(date) else panic("that's a date")
  Details { title, date: day, place: "Town Hall", about: "", goal: 2_000 }
}

test "a business sees the events that were posted, soonest first" with scenarios, test_tabs {
  play(() => {
    admin = signed_in("admin")
    _ = admin.send(Server.events.post(details_for("Gala", "2027-06-01")))
    _ = admin.send(Server.events.post(details_for("Fair", "2027-03-01")))
    tab = joined("rye").open_tab("/")
    expect tab.texts(css("main li")) == ["Fair, Mar 1, 2027", "Gala, Jun 1, 2027"]
  })
}

test "an event can't be posted by a business, or for a day that has passed" with scenarios {
  play(() => {
    expect joined("rye").send(Server.events.post(details_for("Fair"))) fails e
      and e.kind is :forbidden
    expect signed_in("admin").send(Server.events.post(details_for("Fair", "2027-02-28"))) fails e
      and e.message == "That date has already passed."
  })
}
