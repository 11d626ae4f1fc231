import calls { ExportCall }
import server/scenarios { Checkpoint, TestClient, checkpoint, kill, start, wait }
import ./account { joined, signed_in }
import ./board
import ./bookkeeping { pay }
import ./business { BusinessName }
import ./businesses { id_of, registered }
import ./comparison { Comparison }
import ./decisions { accepting, decline_offer, find_bidder, release_sponsor }
import ./desk
import ./events { cancel_event, details_for, post_event }
import ./main { play }
import ./money { balance_of, sheet_of }
import ./offer_mail { news_for }
import ./offers
import ./people
import ./profile
import ./report
import ./terms { Amount, Note, Terms }
import ./trades { trade_named }

// Rye and Bun are in Baking. Tart, Choux and Flan are in Patisserie, and Flan's account is
// disabled.
data Town {
  admin: TestClient,
  rye: TestClient,
  bun: TestClient,
  tart: TestClient,
  choux: TestClient,
}

fn Town.new() -> Town {
  admin = signed_in("admin")
  admin.send(Server.trades.add("Patisserie"))
  _ = registered("Flan", "Patisserie")
  admin.send(Server.people.set_disabled(id_of(admin, "Flan"), true))
  Town {
    admin,
    rye: registered("Rye", "Baking"),
    bun: registered("Bun", "Baking"),
    tart: registered("Tart", "Patisserie"),
    choux: registered("Choux", "Patisserie"),
  }
}

fn make_offer(
  business: TestClient,
  event_id: Str,
  ordinary: Amount? = none,
  exclusive: Amount? = none,
  note: Note = "",
) {
  business.send(Server.offers.make(event_id, Terms { ordinary, exclusive, note }))
}

fn plan_for(fundraiser: TestClient, duplicate: Str = "Patisserie", kept: Str = "Baking") -> Plan {
  (duplicate_id, kept_id) =
    (trade_named(fundraiser, duplicate).id, trade_named(fundraiser, kept).id)
  fundraiser.send(Server.merging.plan(duplicate_id, kept_id))
}

// The call that would confirm a merge which the fundraiser was shown just now.
fn confirming(
  fundraiser: TestClient,
  duplicate: Str = "Patisserie",
  kept: Str = "Baking",
) -> ExportCall<()> {
  Server.merging.merge(Seen.of(plan_for(fundraiser, duplicate, kept)))
}

pub fn merge_trades(fundraiser: TestClient, duplicate: Str = "Patisserie", kept: Str = "Baking") {
  fundraiser.send(confirming(fundraiser, duplicate, kept))
}

fn count_in(fundraiser: TestClient, trade: Str) -> Int {
  fundraiser.send(Server.businesses.list()).count(it => it.trade == trade)
}

fn can_choose(client: TestClient, trade: Str) -> Bool {
  client.send(Server.trades.list()).any(it => it.name == trade)
}

fn mails_since(since: Checkpoint) -> List<Int> {
  ["Rye", "Bun", "Tart", "Choux", "Flan"].map(name => news_for(name, since).size)
}

fn report_lines(fundraiser: TestClient) -> List<Text> {
  lines = fundraiser.send(Server.report.exclusivity()).decisions
  lines.map(it => "{it.title} {it.trade} {it.exclusive} {it.ordinary}")
}

test "a merge moves every business, and their offers are compared together" with scenarios {
  is_restarted = each(false, true)
  play(() => {
    (Town { admin, rye, tart, choux, .. }, fair) = (Town(), post_event("Fair"))
    make_offer(rye, fair, ordinary: 300, exclusive: 700)
    make_offer(tart, fair, ordinary: 250, note: "And cake")
    make_offer(choux, fair, ordinary: 200)
    (since, apart) = (checkpoint(), admin.send(Server.desk.contests(fair)))
    expect apart[0].comparison.recommended is :exclusive and plan_for(admin).moving == 3

    merge_trades(admin)
    if is_restarted {
      kill()
      start([])
    }

    together = admin.send(Server.desk.contests(fair))
    expect together.map(it => it.trade) == ["Baking"]
    expect together[0].comparison
      == Comparison { ordinary_total: 750, best_exclusive: 700, recommended: :ordinary }
    expect together[0].bids.map(it => (it.name, it.terms, it.made_at))
      == apart.flat_map(it => it.bids).map(it => (it.name, it.terms, it.made_at))
    expect count_in(admin, "Baking") == 5 and not can_choose(admin, "Patisserie")
    expect mails_since(since) == [0, 0, 0, 0, 0]
  })
}

test "a moved offer keeps its place, and its reason for being declined" with scenarios {
  play(() => {
    (Town { admin, rye, bun, tart, choux }, fair) = (Town(), post_event("Fair"))
    make_offer(tart, fair, exclusive: 500)
    wait(1m)
    make_offer(rye, fair, exclusive: 500)
    make_offer(bun, fair, ordinary: 300)
    make_offer(choux, fair, ordinary: 200)
    decline_offer(admin, fair, "Choux", :not_this_time)

    merge_trades(admin)
    shown = copy admin.send(Server.desk.contests(fair))[0]
    expect shown.bids.map(it => it.declined_as) == [none, none, none, some(:not_this_time)]
    expect shown.put_forward == id_of(admin, "Tart")
    expect shown.comparison
      == Comparison { ordinary_total: 300, best_exclusive: 500, recommended: :exclusive }

    (seen, id) = find_bidder(admin, fair, "Choux")
    admin.send(Server.decisions.reconsider(seen, id))
    expect admin.send(Server.desk.contests(fair))[0].comparison
      == Comparison { ordinary_total: 500, best_exclusive: 500, recommended: :ordinary }
  })
}

test "a merge mails those whose standing changes, and leaves the report alone" with scenarios {
  play(() => {
    (Town { admin, rye, bun, tart, choux }, fair, gala) =
      (Town(), post_event("Fair"), post_event("Gala"))
    make_offer(rye, fair, ordinary: 300, exclusive: 700)
    make_offer(tart, fair, ordinary: 250)
    make_offer(bun, gala, ordinary: 100)
    make_offer(choux, gala, exclusive: 400)
    admin.send(accepting(admin, fair, "Rye", :exclusive))
    admin.send(accepting(admin, gala, "Bun", :ordinary))
    wait(1m)

    since = checkpoint()
    merge_trades(admin)
    expect tart.send(Server.board.event(fair)).offer?.status == :shut_out
    expect mails_since(since) == [0, 0, 1, 1, 0]
    expect news_for("Tart", since)[0].starts_with("Fair: Another business is now the only")
    expect news_for("Choux", since)[0].starts_with("Gala: Your trade has a sponsor, so only an ord")
    expect report_lines(admin) == ["Fair Baking 700 300"]
  })
}

test "a merge leaves a statement as it was" with scenarios {
  play(() => {
    (Town { admin, tart, .. }, fair) = (Town(), post_event("Fair"))
    make_offer(tart, fair, ordinary: 250)
    pay(admin, fair, "Tart", 100, is_confirmed: true)
    wait(1m)

    (since, sheet) = (checkpoint(), sheet_of(admin, fair, "Tart"))
    merge_trades(admin)
    expect sheet_of(admin, fair, "Tart") == sheet and sheet.lines.size == 1
    expect balance_of(admin, fair, "Tart") == :to_refund(100) and news_for("Tart", since) == []
    admin.send(accepting(admin, fair, "Tart", :ordinary))
    expect balance_of(admin, fair, "Tart") == :owes(150)
  })
}

test "no trade is merged into itself, and no business merges any" with scenarios {
  play(() => {
    Town { admin, rye, .. } = Town()
    expect plan_for(admin, "Baking", "Baking") fails e and e.message.contains("into itself")
    shown = plan_for(admin)
    expect admin.send(Server.merging.merge(Seen.of(Plan {
      ..shown,
      kept: shown.duplicate,
    }))) fails e and e.message.contains("into itself")

    expect plan_for(rye) fails e and e.kind is :forbidden
    expect rye.send(confirming(admin)) fails e and e.kind is :forbidden
    expect count_in(admin, "Patisserie") == 3
  })
}

test "a trade with no businesses can be merged, and its name is then free" with scenarios {
  play(() => {
    admin = Town().admin
    (listed, entries) = (admin.send(Server.trades.list()), admin.send(Server.businesses.list()))
    merge_trades(admin, "Floristry")
    expect admin.send(Server.trades.list()) == listed.filter(it => it.name != "Floristry")
    expect admin.send(Server.businesses.list()) == entries
    admin.send(Server.trades.add("Floristry"))
  })
}

test "a merge is refused whole while one of the duplicate's businesses sponsors an upcoming event"
    with scenarios {
  (is_rye_a_sponsor, ending) = (each(true, false), each("released", "over", "canceled"))
  play(() => {
    (Town { admin, rye, tart, .. }, fair) = (Town(), post_event("Fair"))
    make_offer(rye, fair, exclusive: 700)
    make_offer(tart, fair, ordinary: 250)
    if is_rye_a_sponsor { admin.send(accepting(admin, fair, "Rye", :exclusive)) }
    asked_earlier = confirming(admin)
    admin.send(accepting(admin, fair, "Tart", :ordinary))
    expect plan_for(admin) fails e and e.message.starts_with("Tart sponsors Fair")
    expect admin.send(asked_earlier) fails e and e.message.starts_with("Tart sponsors Fair")
    expect count_in(admin, "Patisserie") == 3 and can_choose(admin, "Patisserie")

    match ending {
      "released" => release_sponsor(admin, fair, "Tart")
      "over" => wait(72h)
      else => cancel_event(admin, fair)
    }

    merge_trades(admin)
    expect count_in(admin, "Baking") == 5
  })
}

test "a past event keeps its offers and its decision under the duplicate" with scenarios {
  is_canceled = each(false, true)
  play(() => {
    (Town { admin, rye, tart, choux, .. }, fair) = (Town(), post_event("Fair"))
    gala = admin.send(Server.events.post(details_for("Gala", "2027-06-01")))
    make_offer(rye, fair, exclusive: 700)
    make_offer(tart, fair, exclusive: 400)
    for id in [fair, gala] { make_offer(choux, id, ordinary: 200) }
    for name in ["Rye", "Tart"] { admin.send(accepting(admin, fair, name, :exclusive)) }
    if is_canceled { cancel_event(admin, fair) } else { wait(72h) }
    wait(1m)

    (since, past) = (checkpoint(), admin.send(Server.desk.contests(fair)))
    reported = admin.send(Server.report.exclusivity())
    merge_trades(admin)
    expect admin.send(Server.desk.contests(fair)) == past
    expect admin.send(Server.report.exclusivity()) == reported
    expect rye.send(Server.board.sponsors(fair)).map(it => it.trade) == ["Baking", "Patisserie"]
    expect admin.send(Server.desk.contests(gala)).map(it => it.trade) == ["Baking"]
    expect not can_choose(admin, "Patisserie") and mails_since(since) == [0, 0, 0, 0, 0]
  })
}

test "nobody can choose a merged trade, even one that a past event keeps on the list"
    with scenarios {
  has_past_offer = each(false, true)
  play(() => {
    (Town { admin, tart, .. }, fair) = (Town(), post_event("Fair"))
    if has_past_offer { make_offer(tart, fair, ordinary: 250) }
    cancel_event(admin, fair)
    (gone, law) = (trade_named(admin, "Patisserie").id, trade_named(admin, "Law").id)
    merge_trades(admin)

    own = Registration { name: "Eclair", trade_id: gone }
    expect joined("Eclair").send(Server.profile.register(own)) fails e
      and e.message.contains("merged")
    rye = Registration { name: "Rye", trade_id: trade_named(admin, "Baking").id }
    correction = calls.Edit.of(rye, Registration { ..rye, trade_id: gone })
    expect admin.send(Server.businesses.correct(id_of(admin, "Rye"), correction)) fails e
      and e.message.contains("merged")
    expect admin.send(Server.merging.plan(gone, law)) fails e and e.message.contains("merged")
    expect admin.send(Server.merging.plan(law, gone)) fails e and e.message.contains("merged")
  })
}
