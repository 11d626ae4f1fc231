import test_tabs { css }
import server/scenarios { TestClient, anonymous, becomes_true, wait }
import ./board
import ./helpers {
  accepting, decline_offer, fair_with_two_bakeries, joined, post_event, registered, signed_in,
  until_after_the_event,
}
import ./main { play }
import ./terms { Kind }

fn offer_of(business: TestClient, event_id: Str) -> Terms? {
  business.send(Server.board.event(event_id)).offer?.terms
}

test "each business is shown its own offer, and has only one" with scenarios {
  play(() => {
    (rye, bun, fair) =
      (registered("Rye", "Baking"), registered("Bun", "Baking"), post_event("Fair"))
    rye.send(Server.offers.make(fair, Terms { ordinary: 300 }))
    expect rye.send(Server.offers.make(fair, Terms { ordinary: 5 })) fails e
      and e.message.contains("already made an offer")
    expect offer_of(rye, fair) == Terms { ordinary: 300 }
    expect offer_of(bun, fair) is none
  })
}

test "only a registered business can make an offer" with scenarios {
  play(() => {
    making = Server.offers.make(post_event("Fair"), Terms { ordinary: 300 })
    expect anonymous().send(making) fails e and e.kind is :signed_out
    expect joined("New").send(making) fails e and e.kind is :forbidden
    expect signed_in("admin").send(making) fails e and e.kind is :forbidden
  })
}

test "the server refuses amounts that no form would send" with scenarios {
  play(() => {
    (rye, fair) = (registered("Rye", "Baking"), post_event("Fair"))
    for (ordinary, exclusive, status) in [
      ("null", "null", 400), ("-5", "null", 400), ("300", "300", 400), ("300", "301", 200),
    ] {
      amounts = `{"note":"","ordinary":` + ordinary + `,"exclusive":` + exclusive + `}`
      body = `{"event_id":"` + fair + `","terms":` + amounts + `}`
      expect rye.post("/_calls/offers/make", body).status() == status
    }
  })
}

test "an offer isn't revised or withdrawn from a screen that's out of date" with scenarios {
  play(() => {
    (rye, fair, first) = (registered("Rye", "Baking"), post_event("Fair"), Terms { ordinary: 300 })
    rye.send(Server.offers.make(fair, first))
    _ = rye.send(Server.offers.revise(fair, Edit.of(first, Terms { ordinary: 400 })))
    expect rye.send(Server.offers.revise(fair, Edit.of(first, Terms { ordinary: 5 }))) fails _
    expect rye.send(Server.offers.withdraw(fair, Seen.of(first))) fails e
      and e.code == "changed_elsewhere"
    expect offer_of(rye, fair) == Terms { ordinary: 400 }
  })
}

test "offers close when the event is over" with scenarios {
  play(() => {
    (rye, bun, fair) =
      (registered("Rye", "Baking"), registered("Bun", "Baking"), post_event("Fair"))
    first = Terms { ordinary: 300 }
    rye.send(Server.offers.make(fair, first))
    wait(until_after_the_event)
    expect bun.send(Server.offers.make(fair, first)) fails e and e.message.contains("is over")
    expect rye.send(Server.offers.withdraw(fair, Seen.of(first))) fails e
      and e.message.contains("is over")
  })
}

test "a business can only offer what its trade has room for" with scenarios {
  kind = each(Kind.ordinary, Kind.exclusive)
  play(() => {
    (admin, (fair, _), tart) =
      (signed_in("admin"), fair_with_two_bakeries(), registered("Tart", "Baking"))
    admin.send(accepting(admin, fair, "Rye", kind))
    expect tart.send(Server.offers.make(fair, Terms { exclusive: 5_000 })) fails e
      and e.message.contains("our trade")
    is_refused = tart.send(Server.offers.make(fair, Terms { ordinary: 50 })) fails _
    expect is_refused == (kind is :exclusive)
  })
}

test "a declined offer is waiting again only once it has really changed" with scenarios {
  play(() => {
    ((fair, rye), first) = (fair_with_two_bakeries(), Terms { ordinary: 300, exclusive: 900 })
    decline_offer(signed_in("admin"), fair, "Rye")
    _ = rye.send(Server.offers.revise(fair, Edit.of(first, first)))
    expect rye.send(Server.board.event(fair)).offer?.status == :declined
    _ = rye.send(Server.offers.revise(fair, Edit.of(first, Terms { ordinary: 350 })))
    expect rye.send(Server.board.event(fair)).offer?.status == :waiting
  })
}

// ## Through the page

test "a business makes an offer, changes it and withdraws it" with scenarios, test_tabs {
  play(() => {
    tab = registered("Rye", "Baking").open_tab("/events/{post_event("Fair")}")
    tab.click("Send offer")
    expect tab.has_text(css("form"), "Enter at least one amount.")
    tab.type("Ordinary amount", "300")
    tab.type("Exclusive amount", "300")
    tab.click("Send offer")
    expect tab.has_text(css("form"), "has to be larger than the ordinary one.")
    tab.type("Exclusive amount", "1,200")
    tab.set_network(each(:ok, :lost_reply(1)))
    tab.click("Send offer")
    wait(30s)
    expect tab.texts(css(".own-amounts dd")) == ["$300", "$1,200"]
    expect not tab.has_text(css("body"), "already made")

    tab.click("Change offer")
    tab.type("Ordinary amount", "")
    tab.click("Save offer")
    expect tab.texts(css(".own-amounts dd")) == ["—", "$1,200"]
    tab.click("Withdraw")
    tab.click("Yes, withdraw")
    expect tab.value("Exclusive amount") == ""
  })
}

test "a business sees its trade close, and to whom, but not for how much"
    with scenarios, test_tabs {
  (kind, expected) =
    each((Kind.ordinary, "Open to ordinary offers"), (Kind.exclusive, "Your trade is taken"))
  play(() => {
    (admin, (fair, _)) = (signed_in("admin"), fair_with_two_bakeries())
    baker = registered("Tart", "Baking").open_tab("/events/{fair}")
    lawyer = registered("Sue", "Law").open_tab("/")
    expect baker.is_visible("Your trade is open")
    admin.send(accepting(admin, fair, "Rye", kind))

    expect becomes_true(5s, () => baker.is_visible(expected))
    expect baker.is_visible("Send offer") == (kind is :ordinary)
    expect not baker.is_visible("Exclusive amount")
    expect baker.texts(css(".sponsors b")) == ["Rye"]
    expect not baker.screen().contains("$300") and not baker.screen().contains("$900")
    expect lawyer.is_visible("Your trade is open")
  })
}
