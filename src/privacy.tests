import calls { Edit, Seen }
import server/scenarios { TestClient, anonymous }
import server/two_worlds
import ./bookkeeping
import ./decisions
import ./helpers {
  accepting, bidder, fair_with_rye_as, fair_with_two_bakeries, find_bidder, invited, pay,
  post_event, registered, seen_by, signed_in, slip_for,
}
import ./main { play }
import ./offers
import ./statement { StatementVersion }
import ./terms { Kind }

// Rye's amounts are far below Bun's in one world, and far above in the other.
test "nothing that a business reads or does tells it a rival's amounts" with scenarios {
  set_time_limit(10m)
  accepted_as: Kind? = each(none, some(Kind.ordinary), some(Kind.exclusive))
  check_alike(
    Terms { ordinary: 10, exclusive: 20 },
    Terms { ordinary: 4_000, exclusive: 9_000 },
    accepted_as,
  )
}

// Once an offer is accepted, its kind is public, but not whether it had the other kind too.
test "nor does anything tell it which kinds of amount a rival has offered" with scenarios {
  set_time_limit(10m)
  (ordinary, exclusive) = (Terms { ordinary: 4_000 }, Terms { exclusive: 9_000 })
  both = Terms { ordinary: 10, exclusive: 20, note: "A secret" }
  accepted_as: Kind? = each(none, some(Kind.ordinary), some(Kind.exclusive))
  match accepted_as {
    none => check_alike(ordinary, exclusive, accepted_as)
    some(:ordinary) => check_alike(ordinary, both, accepted_as)
    some(:exclusive) => check_alike(exclusive, both, accepted_as)
  }
}

test "nor does anything tell it why its own offer was declined" with scenarios {
  set_time_limit(10m)
  two_worlds.run(play, worlds => {
    (admin, (fair, rye)) = (signed_in("admin"), fair_with_two_bakeries())
    (seen, id) = find_bidder(admin, fair, "Rye")
    _ = worlds.secretly_either(
      owner: admin,
      outsiders: [rye, anonymous()],
      () => admin.post_call(Server.decisions.decline(seen, id, :not_this_time)),
      () => admin.post_call(Server.decisions.decline(seen, id, :not_suitable)),
    )
    admin.send(accepting(admin, fair, "Bun", :ordinary))
    _ = rye.post_call(Server.decisions.release(seen, id))
    own = Terms { ordinary: 300, exclusive: 900 }
    _ = rye.post_call(Server.offers.revise(fair, Edit.of(own, own)))
    _ = rye.post_call(Server.offers.make(fair, own))
    _ = rye.post_call(Server.offers.withdraw(fair, Seen.of(Terms { ordinary: 1 })))
    try_bookkeeping(rye, seen_by(admin, fair, "Rye"))
  })
}

test "nor does anything tell it that a rival has paid" with scenarios {
  set_time_limit(10m)
  two_worlds.run(play, worlds => {
    (admin, (fair, _), bun) = (signed_in("admin"), fair_with_rye_as(:ordinary), signed_in("Bun"))
    admin.send(accepting(admin, fair, "Bun", :ordinary))
    pay(admin, fair, "Bun", 100)
    seen = seen_by(admin, fair, "Rye")
    _ = worlds.secretly(
      owner: admin,
      outsiders: [bun, anonymous()],
      () => admin.post_call(Server.bookkeeping.record_payment(seen, slip_for(300), false)),
    )
    try_bookkeeping(bun, seen)
  })
}

test "nor does anything tell it the note on its own entry, or who recorded that" with scenarios {
  set_time_limit(10m)
  two_worlds.run(play, worlds => {
    (admin, (fair, rye)) = (signed_in("admin"), fair_with_rye_as(:ordinary))
    (fay, seen) = (invited("fay", :fundraiser).0, seen_by(admin, fair, "Rye"))
    _ = worlds.secretly_either(
      owner: admin,
      outsiders: [rye, anonymous()],
      () => admin.post_call(
        Server.bookkeeping.record_payment(seen, slip_for(300, note: "check 1042"), false)
      ),
      () => fay.post_call(Server.bookkeeping.record_payment(seen, slip_for(300), false)),
    )
    try_bookkeeping(rye, seen)
  })
}

fn try_bookkeeping(outsider: TestClient, seen: Seen<StatementVersion>) {
  for call in [
    Server.bookkeeping.record_payment(seen, slip_for(1), true),
    Server.bookkeeping.record_refund(seen, slip_for(1)),
    Server.bookkeeping.void(seen, 0),
    Server.bookkeeping.close(seen),
    Server.bookkeeping.reopen(seen),
  ] {
    expect outsider.post_call(call).status() == 403
  }
}

// Plays a scene twice, with Rye offering `one` and then `other`. It fails if any route, including
// one that's added later, then tells Bun something different.
fn check_alike(one: Terms, other: Terms, accepted_as: Kind?) {
  two_worlds.run(play, worlds => {
    (admin, rye, fair) = (signed_in("admin"), registered("Rye", "Baking"), post_event("Fair"))
    bun = bidder(fair, "Bun", "Baking", ordinary: 300, exclusive: 600)
    _ = worlds.secretly_either(
      owner: rye,
      outsiders: [bun, anonymous()],
      () => rye.post_call(Server.offers.make(fair, one)),
      () => rye.post_call(Server.offers.make(fair, other)),
    )
    if accepted_as is some(kind) {
      call = accepting(admin, fair, "Rye", kind)
      _ = bun.post_call(call)
      admin.send(call)
    }

    (first, second) = (Terms { ordinary: 300, exclusive: 600 }, Terms { ordinary: 350 })
    _ = bun.post_call(Server.offers.revise(fair, Edit.of(first, second)))
    _ = bun.post_call(Server.offers.withdraw(fair, Seen.of(second)))
    _ = bun.post_call(Server.offers.make(fair, second))
  })
}
