import test_tabs { css }
import server/scenarios { TestClient, wait }
import ./board
import ./helpers { details_for, joined, post_event, signed_in }
import ./main { play, play_in_zone }

test "a business sees the events that were posted, soonest first" with scenarios, test_tabs {
  play(() => {
    admin = signed_in("admin")
    _ = admin.send(Server.events.post(details_for("Gala", "2027-06-01")))
    _ = admin.send(Server.events.post(details_for("Fair", "2027-03-01")))
    tab = joined("rye").open_tab("/")
    expect tab.texts(css(".event-card h2")) == ["Fair", "Gala"]
    expect tab.is_visible("Monday, March 1, 2027 · Town Hall")
  })
}

test "an event can't be posted by a business, or for a day that has passed" with scenarios {
  play(() => {
    expect joined("rye").send(Server.events.post(details_for("Fair"))) fails e
      and e.kind is :forbidden
    expect signed_in("admin").send(Server.events.post(details_for("Fair", "2027-02-28"))) fails e
      and e.message == "That date has already passed."
  })
}

test "a fundraiser posts an event, edits it and cancels it" with scenarios, test_tabs {
  play(() => {
    tab = signed_in("admin").open_tab("/")
    expect tab.is_visible("No events need sponsors right now.")
    tab.click("Post an event")
    tab.type("Title", "Fair")
    tab.type("Date", "2027-02-28")
    tab.type("Place", "Town Hall")
    tab.click("Post event")
    expect tab.is_visible("That date has already passed.") and tab.value("Title") == "Fair"
    tab.type("Date", "2027-04-01")
    tab.click("Post event")

    tab.click("Edit")
    tab.type("Title", "Spring Fair")
    tab.click("Save changes")
    expect tab.texts(css("h1")) == ["Spring Fair"]

    tab.click("Cancel event")
    tab.click("Yes, cancel it")
    expect tab.is_visible("This event was canceled.") and not tab.is_visible("Edit")
  })
}

test "an event can be moved to today, but not to yesterday or to the calendar's last day"
    with scenarios, test_tabs {
  play(() => {
    (admin, fair) = (signed_in("admin"), post_event("Fair"))
    tab = admin.open_tab("/events/{fair}/edit")
    for (date, refusal) in [
      ("2027-02-28", "That date has already passed."),
      ("9999-12-31", "That date is too far away."),
    ] {
      tab.type("Date", date)
      tab.click("Save changes")
      expect tab.is_visible(refusal)
    }

    tab.type("Date", "2027-03-01")
    tab.click("Save changes")
    expect tab.is_visible("Monday, March 1, 2027 · Town Hall")
    expect admin.send(Server.board.event(fair)).listing.stage is :upcoming
  })
}

test "an event is upcoming until its day ends, and then can't be changed"
    with scenarios, test_tabs {
  play(() => {
    admin = signed_in("admin")
    today = details_for("Fair", "2027-03-01")
    id = admin.send(Server.events.post(today))
    wait(14h)
    seen = admin.send(Server.board.event(id)).listing
    expect seen.stage is :upcoming
    wait(1h)

    moved = Edit.of(today, details_for("Fair", "2027-05-01"))
    expect admin.send(Server.events.update(id, moved)) fails e and e.message.contains("is over")
    expect admin.send(Server.events.cancel(Seen.of(seen))) fails e and e.message.contains("is over")
    tab = admin.open_tab("/")
    expect not tab.is_visible("Fair")
    tab.click("Past and canceled")
    expect tab.is_visible("Fair")
  })
}

test "an edit or a cancellation from a screen that's out of date is refused" with scenarios {
  play(() => {
    (admin, fair) = (signed_in("admin"), details_for("Fair"))
    id = admin.send(Server.events.post(fair))
    seen = admin.send(Server.board.event(id)).listing
    _ = admin.send(Server.events.update(id, Edit.of(fair, details_for("Gala"))))
    expect admin.send(Server.events.update(id, Edit.of(fair, details_for("Ball")))) fails _
    expect admin.send(Server.events.cancel(Seen.of(seen))) fails e and e.code == "changed_elsewhere"
    expect admin.send(Server.board.event(id)).listing.details.title == "Gala"
  })
}

test "an event's day is the charity's, and not UTC's" with scenarios {
  // The scene begins at 11 at night on February 28 in Hawaii.
  play_in_zone("HST10", () => {
    admin = signed_in("admin")
    id = admin.send(Server.events.post(details_for("Luau", "2027-02-28")))
    wait(1h)
    expect admin.send(Server.board.event(id)).listing.stage is :over
  })
}
