import server/scenarios { TestClient, anonymous, wait }
import ./account { joined, signed_in }
import ./board
import ./businesses { registered }
import ./events { post_event }
import ./main { play }

fn offer_of(business: TestClient, event_id: Str) -> Terms? {
  business.send(Server.board.event(event_id)).offer
}

test "each business is shown its own offer, and has only one" with scenarios {
  play(() => {
    (rye, bun, fair) =
      (registered("Rye", "Baking"), registered("Bun", "Baking"), post_event("Fair"))
    rye.send(Server.offers.make(fair, Terms { ordinary: 300 }))
    expect rye.send(Server.offers.make(fair, Terms { ordinary: 5 })) fails e
      and e.message.contains("already made an offer")
    expect offer_of(rye, fair) == Terms { ordinary: 300 }
    expect offer_of(bun, fair) is none
  })
}

test "only a registered business can make an offer" with scenarios {
  play(() => {
    making = Server.offers.make(post_event("Fair"), Terms { ordinary: 300 })
    expect anonymous().send(making) fails e and e.kind is :signed_out
    expect joined("New").send(making) fails e and e.kind is :forbidden
    expect signed_in("admin").send(making) fails e and e.kind is :forbidden
  })
}

test "the server refuses amounts that no form would send" with scenarios {
  play(() => {
    (rye, fair) = (registered("Rye", "Baking"), post_event("Fair"))
    for (ordinary, exclusive, status) in [
      ("null", "null", 400), ("-5", "null", 400), ("300", "300", 400), ("300", "301", 200),
    ] {
      amounts = `{"note":"","ordinary":` + ordinary + `,"exclusive":` + exclusive + `}`
      body = `{"event_id":"` + fair + `","terms":` + amounts + `}`
      expect rye.post("/_calls/offers/make", body).status() == status
    }
  })
}

test "an offer isn't revised or withdrawn from a screen that's out of date" with scenarios {
  play(() => {
    (rye, fair, first) = (registered("Rye", "Baking"), post_event("Fair"), Terms { ordinary: 300 })
    rye.send(Server.offers.make(fair, first))
    _ = rye.send(Server.offers.revise(fair, Edit.of(first, Terms { ordinary: 400 })))
    expect rye.send(Server.offers.revise(fair, Edit.of(first, Terms { ordinary: 5 }))) fails _
    expect rye.send(Server.offers.withdraw(fair, Seen.of(first))) fails e
      and e.code == "changed_elsewhere"
    expect offer_of(rye, fair) == Terms { ordinary: 400 }
  })
}

test "offers close when the event is over" with scenarios {
  play(() => {
    (rye, bun, fair) =
      (registered("Rye", "Baking"), registered("Bun", "Baking"), post_event("Fair"))
    first = Terms { ordinary: 300 }
    rye.send(Server.offers.make(fair, first))
    wait(72h)
    expect bun.send(Server.offers.make(fair, first)) fails e and e.message.contains("is over")
    expect rye.send(Server.offers.withdraw(fair, Seen.of(first))) fails e
      and e.message.contains("is over")
  })
}
