import calls { Edit, ExportCall }
import tasks
import server/scenarios { TestClient, kill, start, wait }
import ./business { BusinessName }
import ./businesses { Registration }
import ./desk
import ./helpers {
  accepting, bidder, decline_offer, fair_with_two_bakeries, find_bidder, invited, joined,
  make_offer, move_to_trade, post_event, race, registered, release_sponsor, signed_in, trade_named,
  until_after_the_event,
}
import ./main { play }
import ./offers
import ./profile
import ./terms { Note, Terms }

fn sponsors_of(fundraiser: TestClient, event_id: Str) -> List<Text> {
  bids = fundraiser.send(Server.desk.contests(event_id)).flat_map(it => it.bids)
  bids.filter(bid => bid.status is :accepted(_)).map(bid => bid.name)
}

test "of two fundraisers who accept rivals at once, only one succeeds" with scenarios {
  set_time_limit(5m)
  rival_kind = each(Kind.ordinary, Kind.exclusive)
  play(() => {
    (fair, _) = fair_with_two_bakeries()
    staff = [signed_in("admin"), invited("fay", :fundraiser).0]
    replies = race([
      (staff[0], accepting(staff[0], fair, "Rye", :exclusive)),
      (staff[1], accepting(staff[1], fair, "Bun", rival_kind)),
    ])
    expect replies.count(reply => reply.status() == 200) == 1
    expect replies.count(reply => reply.contains("This trade already has")) == 1
    expect sponsors_of(staff[0], fair) == [if replies[0].status() == 200 { "Rye" } else { "Bun" }]
  })
}

test "an exclusive deal closes only its own trade at its own event, and outlasts a restart"
    with scenarios {
  play(() => {
    (admin, (fair, _), gala) = (signed_in("admin"), fair_with_two_bakeries(), post_event("Gala"))
    _ = (bidder(fair, "Sue", "Law", exclusive: 50), bidder(gala, "Tart", "Baking", exclusive: 50))
    admin.send(accepting(admin, fair, "Rye", :exclusive))
    kill()
    start([])
    expect admin.send(accepting(admin, fair, "Bun", :ordinary)) fails e
      and e.message.contains("already has an exclusive sponsor")
    admin.send(accepting(admin, fair, "Sue", :exclusive))
    admin.send(accepting(admin, gala, "Tart", :exclusive))
  })
}

test "all the ordinary offers are accepted, or else the exclusive one that races them"
    with scenarios {
  set_time_limit(5m)
  play(() => {
    (admin, (fair, _)) = (signed_in("admin"), fair_with_two_bakeries())
    _ = bidder(fair, "Tart", "Baking", exclusive: 450)
    (seen, tart) = find_bidder(admin, fair, "Tart")
    replies = race([
      (admin, Server.decisions.accept_all_ordinary(seen)),
      (admin, Server.decisions.accept(seen, tart, :exclusive)),
    ])
    expect replies.count(reply => reply.status() == 200) == 1
    expected = if replies[0].status() == 200 { "Rye, Bun" } else { "Tart" }
    expect sponsors_of(admin, fair).join(", ") == expected
  })
}

test "an amount isn't accepted unless it was offered, and the fundraiser has seen it"
    with scenarios {
  play(() => {
    (admin, (fair, rye)) = (signed_in("admin"), fair_with_two_bakeries())
    stale = accepting(admin, fair, "Rye", :exclusive)
    lowered = Edit.of(Terms { ordinary: 300, exclusive: 900 }, Terms { exclusive: 9 })
    _ = rye.send(Server.offers.revise(fair, lowered))
    expect admin.send(stale) fails e and e.message.contains("have just changed")
    expect admin.send(accepting(admin, fair, "Rye", :ordinary)) fails e
      and e.message.contains("that kind of offer")
    expect sponsors_of(admin, fair).is_empty()
  })
}

test "a business can't accept its own offer, and nobody can after the event" with scenarios {
  play(() => {
    (admin, (fair, rye)) = (signed_in("admin"), fair_with_two_bakeries())
    call = accepting(admin, fair, "Rye", :exclusive)
    expect rye.send(call) fails e and e.kind is :forbidden
    wait(until_after_the_event)
    expect admin.send(call) fails e and e.message.contains("is over")
  })
}

test "an acceptance is saved once, even if the server crashes or its reply is lost" with scenarios {
  set_time_limit(5m)
  play(() => {
    (admin, (fair, _)) = (signed_in("admin"), fair_with_two_bakeries())
    (same_press, call) =
      (admin.with_header("idempotency-key", "k1"), accepting(admin, fair, "Rye", :exclusive))
    _ = simulate(() => same_press.post_call(call))
    same_press.send(call)
    expect sponsors_of(admin, fair) == ["Rye"]
  })
}

test "a sponsor can't change its offer, and keeps its trade until the event is over"
    with scenarios {
  play(() => {
    (admin, (fair, rye)) = (signed_in("admin"), fair_with_two_bakeries())
    admin.send(accepting(admin, fair, "Rye", :exclusive))
    agreed = Terms { ordinary: 300, exclusive: 900 }
    expect rye.send(Server.offers.withdraw(fair, Seen.of(agreed))) fails e
      and e.message.contains("has been accepted")
    expect rye.send(Server.offers.revise(fair, Edit.of(agreed, Terms { exclusive: 9 }))) fails e
      and e.message.contains("has been accepted")
    expect move_to_trade(admin, "Rye", "Law") fails e and e.message.contains("still to come")

    wait(until_after_the_event)
    move_to_trade(admin, "Rye", "Law")
    expect admin.send(Server.desk.contests(fair)).map(it => it.trade) == ["Baking"]
  })
}

test "an offer is never both accepted and declined" with scenarios {
  play(() => {
    (admin, (fair, _)) = (signed_in("admin"), fair_with_two_bakeries())
    decline_offer(admin, fair, "Bun")
    expect admin.send(accepting(admin, fair, "Bun", :ordinary)) fails e
      and e.message.contains("was declined")
    admin.send(Server.decisions.accept_all_ordinary(find_bidder(admin, fair, "Bun").0))
    expect decline_offer(admin, fair, "Rye") fails e and e.message.contains("Release it first")
    expect release_sponsor(admin, fair, "Bun") fails e and e.message.contains("isn't a sponsor")
    expect sponsors_of(admin, fair) == ["Rye"]
  })
}

test "an offer has to be reconsidered before it's declined for another reason" with scenarios {
  play(() => {
    (admin, (fair, _)) = (signed_in("admin"), fair_with_two_bakeries())
    decline_offer(admin, fair, "Bun", :not_suitable)
    expect decline_offer(admin, fair, "Bun", :not_this_time) fails e
      and e.message.contains("Reconsider it first")
    (seen, id) = find_bidder(admin, fair, "Bun")
    admin.send(Server.decisions.reconsider(seen, id))
    decline_offer(admin, fair, "Bun", :not_this_time)
  })
}

test "nobody is declined or released after the event" with scenarios {
  play(() => {
    (admin, (fair, _)) = (signed_in("admin"), fair_with_two_bakeries())
    admin.send(accepting(admin, fair, "Rye", :ordinary))
    wait(until_after_the_event)
    expect decline_offer(admin, fair, "Bun") fails e and e.message.contains("is over")
    expect release_sponsor(admin, fair, "Rye") fails e and e.message.contains("is over")
  })
}

test "a crowd of the longest offers doesn't stop a fundraiser from deciding" with scenarios {
  set_time_limit(5m)
  play(() => {
    (admin, (fair, _)) = (signed_in("admin"), fair_with_two_bakeries())
    admin.send(accepting(admin, fair, "Bun", :ordinary))

    // JSON takes six bytes for this character, so the contest comes to over 2 MB.
    (filler, trade_id) = ("\u{1}", trade_named(admin, "Baking").id)
    note = Note.of(filler.repeat(500)) else panic("that's the longest")
    for i in 0..560 {
      name = BusinessName.of("{i.zero_pad(3)}{filler.repeat(77)}") else panic("that's the longest")
      prankster = joined("p{i}")
      prankster.send(Server.profile.register(Registration { name, trade_id }))
      make_offer(prankster, fair, ordinary: 1, note: note)
    }

    decline_offer(admin, fair, "000{filler.repeat(77)}")
    release_sponsor(admin, fair, "Bun")
    admin.send(accepting(admin, fair, "Rye", :exclusive))
    expect sponsors_of(admin, fair) == ["Rye"]
  })
}

test "a decision is the same size whatever businesses have offered or written" (
  offers: [Terms; 4],
  kind: Kind,
) with scenarios {
  set_time_limit(2m)
  play(() => {
    (admin, (fair, _)) = (signed_in("admin"), fair_with_two_bakeries())
    sizes = decision_sizes(admin, fair, kind)
    for i, offered in offers {
      rival = registered(BusinessName.of("r{i}") else panic("it's short"), "Baking")
      rival.send(Server.offers.make(fair, offered))
      expect decision_sizes(admin, fair, kind) == sizes
    }
  })
}

// In bytes, for each decision that can be made about Rye.
fn decision_sizes(fundraiser: TestClient, event_id: Str, kind: Kind) -> List<Int> {
  (seen, id) = find_bidder(fundraiser, event_id, "Rye")
  decisions = [
    Server.decisions.accept(seen, id, kind),
    Server.decisions.accept_all_ordinary(seen),
    Server.decisions.decline(seen, id, :not_this_time),
    Server.decisions.reconsider(seen, id),
    Server.decisions.release(seen, id),
  ]
  decisions.map(call => Int(fundraiser.new_call(call).body.size))
}
