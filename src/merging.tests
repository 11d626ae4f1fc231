import calls { Edit, ExportCall }
import tasks
import test_tabs { BrowserTab, css }
import server/scenarios { Checkpoint, TestClient, becomes_true, checkpoint, kill, start, wait }
import ./board
import ./business { BusinessName, TradeName }
import ./businesses { Registration }
import ./comparison { Comparison }
import ./decisions
import ./desk
import ./events
import ./helpers {
  accepting, balance_of, business_id_of, cancel_event, confirming, decline_offer, details_for,
  find_bidder, invited, joined, make_offer, merge_trades, move_to_trade, news_for, pay, plan_for,
  post_event, race, registered, release_sponsor, sheet_of, signed_in, trade_named,
  until_after_the_event,
}
import ./main { play }
import ./people
import ./profile
import ./report
import ./trades

// Rye and Bun are in Baking. Tart, Choux and Flan are in Patisserie, and Flan's account is
// disabled.
data Town {
  admin: TestClient,
  rye: TestClient,
  bun: TestClient,
  tart: TestClient,
  choux: TestClient,
}

fn Town.new() -> Town {
  admin = signed_in("admin")
  admin.send(Server.trades.add("Patisserie"))
  _ = registered("Flan", "Patisserie")
  admin.send(Server.people.set_disabled(business_id_of(admin, "Flan"), true))
  Town {
    admin,
    rye: registered("Rye", "Baking"),
    bun: registered("Bun", "Baking"),
    tart: registered("Tart", "Patisserie"),
    choux: registered("Choux", "Patisserie"),
  }
}

fn count_in(fundraiser: TestClient, trade: Str) -> Int {
  fundraiser.send(Server.businesses.list()).count(it => it.trade == trade)
}

fn can_choose(client: TestClient, trade: Str) -> Bool {
  client.send(Server.trades.list()).any(it => it.name == trade)
}

fn mails_since(since: Checkpoint) -> List<Int> {
  ["Rye", "Bun", "Tart", "Choux", "Flan"].map(name => news_for(name, since).size)
}

fn report_lines(fundraiser: TestClient) -> List<Text> {
  lines = fundraiser.send(Server.report.exclusivity()).decisions
  lines.map(it => "{it.title} {it.trade} {it.exclusive} {it.ordinary}")
}

test "a merge moves every business, and their offers are compared together" with scenarios {
  is_restarted = each(false, true)
  play(() => {
    (Town { admin, rye, tart, choux, .. }, fair) = (Town(), post_event("Fair"))
    make_offer(rye, fair, ordinary: 300, exclusive: 700)
    make_offer(tart, fair, ordinary: 250, note: "And cake")
    make_offer(choux, fair, ordinary: 200)
    (since, apart) = (checkpoint(), admin.send(Server.desk.contests(fair)))
    expect apart[0].comparison.recommended is :exclusive and plan_for(admin).moving == 3

    merge_trades(admin)
    if is_restarted {
      kill()
      start([])
    }

    together = admin.send(Server.desk.contests(fair))
    expect together.map(it => it.trade) == ["Baking"]
    expect together[0].comparison
      == Comparison { ordinary_total: 750, best_exclusive: 700, recommended: :ordinary }
    expect together[0].bids.map(it => (it.name, it.terms, it.made_at))
      == apart.flat_map(it => it.bids).map(it => (it.name, it.terms, it.made_at))
    expect count_in(admin, "Baking") == 5 and not can_choose(admin, "Patisserie")
    expect mails_since(since) == [0, 0, 0, 0, 0]
  })
}

test "a moved offer keeps its place, and its reason for being declined" with scenarios {
  play(() => {
    (Town { admin, rye, bun, tart, choux }, fair) = (Town(), post_event("Fair"))
    make_offer(tart, fair, exclusive: 500)
    wait(1m)
    make_offer(rye, fair, exclusive: 500)
    make_offer(bun, fair, ordinary: 300)
    make_offer(choux, fair, ordinary: 200)
    decline_offer(admin, fair, "Choux", :not_this_time)

    merge_trades(admin)
    shown = copy admin.send(Server.desk.contests(fair))[0]
    expect shown.bids.map(it => it.declined_as) == [none, none, none, some(:not_this_time)]
    expect shown.put_forward == business_id_of(admin, "Tart")
    expect shown.comparison
      == Comparison { ordinary_total: 300, best_exclusive: 500, recommended: :exclusive }

    (seen, id) = find_bidder(admin, fair, "Choux")
    admin.send(Server.decisions.reconsider(seen, id))
    expect admin.send(Server.desk.contests(fair))[0].comparison
      == Comparison { ordinary_total: 500, best_exclusive: 500, recommended: :ordinary }
  })
}

test "a merge mails those whose standing changes, and leaves the report alone" with scenarios {
  play(() => {
    (Town { admin, rye, bun, tart, choux }, fair, gala) =
      (Town(), post_event("Fair"), post_event("Gala"))
    make_offer(rye, fair, ordinary: 300, exclusive: 700)
    make_offer(tart, fair, ordinary: 250)
    make_offer(bun, gala, ordinary: 100)
    make_offer(choux, gala, exclusive: 400)
    admin.send(accepting(admin, fair, "Rye", :exclusive))
    admin.send(accepting(admin, gala, "Bun", :ordinary))
    wait(1m)

    since = checkpoint()
    merge_trades(admin)
    expect tart.send(Server.board.event(fair)).offer?.status == :shut_out
    expect mails_since(since) == [0, 0, 1, 1, 0]
    expect news_for("Tart", since)[0].starts_with("Fair: Another business is now the only")
    expect news_for("Choux", since)[0].starts_with("Gala: Your trade has a sponsor, so only an ord")
    expect report_lines(admin) == ["Fair Baking 700 300"]
  })
}

test "a merge leaves a statement as it was" with scenarios {
  play(() => {
    (Town { admin, tart, .. }, fair) = (Town(), post_event("Fair"))
    make_offer(tart, fair, ordinary: 250)
    pay(admin, fair, "Tart", 100, is_confirmed: true)
    wait(1m)

    (since, sheet) = (checkpoint(), sheet_of(admin, fair, "Tart"))
    merge_trades(admin)
    expect sheet_of(admin, fair, "Tart") == sheet and sheet.lines.size == 1
    expect balance_of(admin, fair, "Tart") == :to_refund(100) and news_for("Tart", since) == []
    admin.send(accepting(admin, fair, "Tart", :ordinary))
    expect balance_of(admin, fair, "Tart") == :owes(150)
  })
}

test "no trade is merged into itself, and no business merges any" with scenarios {
  play(() => {
    Town { admin, rye, .. } = Town()
    expect plan_for(admin, "Baking", "Baking") fails e and e.message.contains("into itself")
    shown = plan_for(admin)
    expect admin.send(Server.merging.merge(Seen.of(Plan {
      ..shown,
      kept: shown.duplicate,
    }))) fails e and e.message.contains("into itself")

    expect plan_for(rye) fails e and e.kind is :forbidden
    expect rye.send(confirming(admin)) fails e and e.kind is :forbidden
    expect count_in(admin, "Patisserie") == 3
  })
}

test "a trade with no businesses can be merged, and its name is then free" with scenarios {
  play(() => {
    admin = Town().admin
    (listed, directory) = (admin.send(Server.trades.list()), admin.send(Server.businesses.list()))
    merge_trades(admin, "Floristry")
    expect admin.send(Server.trades.list()) == listed.filter(it => it.name != "Floristry")
    expect admin.send(Server.businesses.list()) == directory
    admin.send(Server.trades.add("Floristry"))
  })
}

test "a merge is refused whole while one of the duplicate's businesses sponsors an upcoming event"
    with scenarios {
  (is_rye_a_sponsor, ending) = (each(true, false), each("released", "over", "canceled"))
  play(() => {
    (Town { admin, rye, tart, .. }, fair) = (Town(), post_event("Fair"))
    make_offer(rye, fair, exclusive: 700)
    make_offer(tart, fair, ordinary: 250)
    if is_rye_a_sponsor { admin.send(accepting(admin, fair, "Rye", :exclusive)) }
    asked_earlier = confirming(admin)
    admin.send(accepting(admin, fair, "Tart", :ordinary))
    expect plan_for(admin) fails e and e.message.starts_with("Tart sponsors Fair")
    expect admin.send(asked_earlier) fails e and e.message.starts_with("Tart sponsors Fair")
    expect count_in(admin, "Patisserie") == 3 and can_choose(admin, "Patisserie")

    match ending {
      "released" => release_sponsor(admin, fair, "Tart")
      "over" => wait(until_after_the_event)
      else => cancel_event(admin, fair)
    }

    merge_trades(admin)
    expect count_in(admin, "Baking") == 5
  })
}

test "a past event keeps its offers and its decision under the duplicate" with scenarios {
  is_canceled = each(false, true)
  play(() => {
    (Town { admin, rye, tart, choux, .. }, fair) = (Town(), post_event("Fair"))
    gala = admin.send(Server.events.post(details_for("Gala", "2027-06-01")))
    make_offer(rye, fair, exclusive: 700)
    make_offer(tart, fair, exclusive: 400)
    for id in [fair, gala] { make_offer(choux, id, ordinary: 200) }
    for name in ["Rye", "Tart"] { admin.send(accepting(admin, fair, name, :exclusive)) }
    if is_canceled { cancel_event(admin, fair) } else { wait(until_after_the_event) }
    wait(1m)

    (since, past) = (checkpoint(), admin.send(Server.desk.contests(fair)))
    reported = admin.send(Server.report.exclusivity())
    merge_trades(admin)
    expect admin.send(Server.desk.contests(fair)) == past
    expect admin.send(Server.report.exclusivity()) == reported
    expect rye.send(Server.board.sponsors(fair)).map(it => it.trade) == ["Baking", "Patisserie"]
    expect admin.send(Server.desk.contests(gala)).map(it => it.trade) == ["Baking"]
    expect not can_choose(admin, "Patisserie") and mails_since(since) == [0, 0, 0, 0, 0]
  })
}

test "nobody can choose a merged trade, even one that a past event keeps on the list"
    with scenarios {
  has_past_offer = each(false, true)
  play(() => {
    (Town { admin, tart, .. }, fair) = (Town(), post_event("Fair"))
    if has_past_offer { make_offer(tart, fair, ordinary: 250) }
    cancel_event(admin, fair)
    (gone, law) = (trade_named(admin, "Patisserie").id, trade_named(admin, "Law").id)
    merge_trades(admin)

    own = Registration { name: "Eclair", trade_id: gone }
    expect joined("Eclair").send(Server.profile.register(own)) fails e
      and e.message.contains("merged")
    rye = Registration { name: "Rye", trade_id: trade_named(admin, "Baking").id }
    correction = Edit.of(rye, Registration { ..rye, trade_id: gone })
    expect admin.send(Server.businesses.correct(business_id_of(admin, "Rye"), correction)) fails e
      and e.message.contains("merged")
    expect admin.send(Server.merging.plan(gone, law)) fails e and e.message.contains("merged")
    expect admin.send(Server.merging.plan(law, gone)) fails e and e.message.contains("merged")
  })
}

// ## A confirmation that's out of date

fn rename_trade(fundraiser: TestClient, from: Str, to: TradeName) {
  trade = trade_named(fundraiser, from)
  _ = fundraiser.send(Server.trades.rename(trade.id, Edit.of(trade.name, to)))
}

// The call has to be refused with these words, and to move nobody.
fn expect_refusal(fundraiser: TestClient, call: ExportCall<()>, words: Str) {
  (listed, directory) =
    (fundraiser.send(Server.trades.list()), fundraiser.send(Server.businesses.list()))
  expect fundraiser.send(call) fails e and e.message.contains(words)
  expect fundraiser.send(Server.trades.list()) == listed
  expect fundraiser.send(Server.businesses.list()) == directory
}

test "a merge is refused if either trade has been renamed, removed or merged away" with scenarios {
  name = each(TradeName.of("Floristry"), TradeName.of("Law")) else panic("they're short")
  change = each("renamed", "renamed back", "removed", "merged")
  play(() => {
    admin = signed_in("admin")
    asked = confirming(admin, "Floristry", "Law")
    match change {
      "removed" => admin.send(Server.trades.remove(Seen.of(trade_named(admin, name))))
      "merged" => merge_trades(admin, name, "Baking")
      else => rename_trade(admin, name, "Toys")
    }

    if change == "renamed back" { rename_trade(admin, "Toys", name) }
    expect_refusal(admin, asked, match change {
      "removed" => "{name} is no longer on the list"
      "merged" => "{name} has been merged into another"
      else => "{name} has just been renamed"
    })
  })
}

test "a merge is refused if a business has joined or left the duplicate" with scenarios {
  change = each("registered", "corrected", "merged", "left", "swapped", "came back")
  play(() => {
    admin = Town().admin
    asked = confirming(admin)
    match change {
      "registered" => _ = registered("Eclair", "Patisserie")
      "corrected" => move_to_trade(admin, "Rye", "Patisserie")
      "merged" => {
        move_to_trade(admin, "Rye", "Law")
        merge_trades(admin, "Law", "Patisserie")
      }
      else => move_to_trade(admin, "Tart", "Law")
    }

    if change == "swapped" { move_to_trade(admin, "Rye", "Patisserie") }
    if change == "came back" { move_to_trade(admin, "Tart", "Patisserie") }
    expect_refusal(admin, asked, "joined or left Patisserie")
    merge_trades(admin)
  })
}

test "no other change stops a merge" with scenarios {
  play(() => {
    (Town { admin, tart, .. }, fair) = (Town(), post_event("Fair"))
    asked = confirming(admin)
    _ = registered("Loaf", "Baking")
    make_offer(tart, fair, ordinary: 250)
    merge_trades(admin, "Floristry", "Patisserie")
    rename_trade(admin, "Baking", "Baking")
    was = Registration { name: "Tart", trade_id: trade_named(admin, "Patisserie").id }
    renamed = Edit.of(was, Registration { ..was, name: "Tartlet" })
    _ = admin.send(Server.businesses.correct(business_id_of(admin, "Tart"), renamed))
    admin.send(asked)
    expect count_in(admin, "Baking") == 6
  })
}

test "a decision on either card from before a merge is refused" with scenarios {
  play(() => {
    (Town { admin, rye, tart, .. }, fair) = (Town(), post_event("Fair"))
    make_offer(rye, fair, exclusive: 700)
    make_offer(tart, fair, exclusive: 800)
    earlier = ["Rye", "Tart"].map(name => accepting(admin, fair, name, :exclusive))
    merge_trades(admin)
    expect admin.send(earlier[0]) fails e and e.message.contains("offers have just changed")
    expect admin.send(earlier[1]) fails e and e.message.contains("no longer has any offers")
  })
}

// ## At the same time

test "of two opposite merges at once, one is saved and the other refused" with scenarios {
  set_time_limit(5m)
  names = each(["Patisserie", "Baking"], ["Baking", "Patisserie"])
  play(() => {
    staff = [Town().admin, invited("fay", :fundraiser).0]
    replies = race([
      (staff[0], confirming(staff[0], names[0], names[1])),
      (staff[1], confirming(staff[1], names[1], names[0])),
    ])
    winner = replies.find_where(reply => reply.status() == 200) else panic("neither was saved")
    expect replies[1 - winner].contains("{names[winner]} has been merged into another")
    expect count_in(staff[0], names[1 - winner]) == 5
    expect can_choose(staff[0], names[1 - winner]) and not can_choose(staff[0], names[winner])
  })
}

test "a merge that races an acceptance never gives an exclusive sponsor a rival" with scenarios {
  set_time_limit(5m)
  merge_at = each(0, 1)
  play(() => {
    (Town { admin, rye, tart, .. }, fair) = (Town(), post_event("Fair"))
    make_offer(rye, fair, exclusive: 700)
    make_offer(tart, fair, ordinary: 250)
    admin.send(accepting(admin, fair, "Rye", :exclusive))
    sent = [(admin, confirming(admin)), (admin, accepting(admin, fair, "Tart", :ordinary))]
    replies = race([sent[merge_at], sent[1 - merge_at]])
    expect replies.count(reply => reply.status() == 200) == 1
    is_merged = replies[merge_at].status() == 200
    expect count_in(admin, "Baking") == if is_merged { 5 } else { 2 }
    expect rye.send(Server.board.sponsors(fair)).map(it => it.trade).join(", ")
      == if is_merged { "Baking" } else { "Baking, Patisserie" }
  })
}

test "a merge that races a registration leaves nobody behind" with scenarios {
  set_time_limit(5m)
  merge_at = each(0, 1)
  play(() => {
    (admin, eclair) = (Town().admin, joined("Eclair"))
    own = Registration { name: "Eclair", trade_id: trade_named(admin, "Patisserie").id }
    sent = [(admin, confirming(admin)), (eclair, Server.profile.register(own))]
    replies = race([sent[merge_at], sent[1 - merge_at]])
    expect replies.count(reply => reply.status() == 200) == 1
    expect (count_in(admin, "Baking"), count_in(admin, "Patisserie"))
      == if replies[merge_at].status() == 200 { (5, 0) } else { (2, 4) }
  })
}

test "a merge is saved whole or not at all, and once, whatever crashes or is lost" with scenarios {
  set_time_limit(5m)
  play(() => {
    (Town { admin, rye, tart, .. }, fair) = (Town(), post_event("Fair"))
    make_offer(rye, fair, exclusive: 700)
    make_offer(tart, fair, ordinary: 250)
    (call, same_press) = (confirming(admin), admin.with_header("idempotency-key", "k1"))
    _ = simulate(() => same_press.post_call(call))
    is_merged = not can_choose(admin, "Patisserie")
    expect count_in(admin, "Baking") == if is_merged { 5 } else { 2 }
    expect admin.send(Server.desk.contests(fair)).size == if is_merged { 1 } else { 2 }

    same_press.send(call)
    expect count_in(admin, "Baking") == 5
  })
}

// ## On the page

fn ask_to_merge(tab: BrowserTab, duplicate: Str = "Patisserie", kept: Str = "Baking") {
  tab.click("Merge {duplicate} into…")
  tab.type("Trade to keep", kept)
  tab.click("Continue")
}

test "a fundraiser picks the trade to keep, and confirms" with scenarios, test_tabs {
  set_time_limit(2m)
  play(() => {
    admin = Town().admin
    tab = admin.open_tab("/businesses/trades")
    tab.click("Merge Patisserie into…")
    expect not tab.texts(css("option")).has("Patisserie")
    tab.click("Cancel")
    ask_to_merge(tab, "Floristry")
    expect tab.screen().contains("0 businesses will move")
    tab.click("Cancel")
    expect can_choose(admin, "Floristry") and tab.count(css("dialog")) == 0

    ask_to_merge(tab)
    expect tab.is_visible("Merge Patisserie into Baking?")
    expect tab.is_visible(
      "3 businesses will move to Baking, and nobody will be able to choose Patisserie. This can't be undone."
    )
    tab.set_network(each(:ok, :lost_reply(1)))
    tab.click("Yes, merge")
    expect becomes_true(30s, () => tab.is_visible("Patisserie has been merged into Baking."))
    expect tab.count(css("dialog")) == 0 and not tab.texts(css(".trades p")).has("Patisserie")
    expect count_in(admin, "Baking") == 5
  })
}

test "a registration that comes while the confirmation is open gets it refused, once"
    with scenarios, test_tabs {
  set_time_limit(2m)
  play(() => {
    admin = Town().admin
    tab = admin.open_tab("/businesses/trades")
    ask_to_merge(tab)
    _ = registered("Eclair", "Patisserie")
    wait(10s)
    tab.click("Yes, merge")
    expect tab.is_visible("A business has just joined or left Patisserie, so nothing was merged.")
    expect count_in(admin, "Patisserie") == 4

    tab.click("Continue")
    expect tab.screen().contains("4 businesses will move")
    tab.click("Yes, merge")
    expect count_in(admin, "Baking") == 6
  })
}

test "a fundraiser is told why, if another merges either trade away first"
    with scenarios, test_tabs {
  set_time_limit(2m)
  (gone, left) = each(("Patisserie", "Baking"), ("Baking", "Patisserie"))
  play(() => {
    tab = Town().admin.open_tab("/businesses/trades")
    ask_to_merge(tab)
    merge_trades(invited("fay", :fundraiser).0, gone, left)
    wait(10s)
    tab.click("Yes, merge")
    expect tab.is_visible("{gone} has been merged into another.")
  })
}

test "the dialog stays open while a merge is on its way, so a refusal isn't missed"
    with scenarios, test_tabs {
  set_time_limit(2m)
  play(() => {
    admin = Town().admin
    tab = admin.open_tab("/businesses/trades")
    ask_to_merge(tab)
    move_to_trade(admin, "Tart", "Law")
    tab.set_network(:late_request(5s))
    tab.click("Yes, merge")
    tab.press("escape")
    expect tab.count(css("dialog")) == 1
    wait(20s)
    expect tab.screen().contains("joined or left Patisserie")
  })
}

test "someone who had the duplicate chosen is refused, and can register in the kept trade"
    with scenarios, test_tabs {
  set_time_limit(2m)
  play(() => {
    (admin, eclair) = (Town().admin, joined("Eclair"))
    tab = eclair.open_tab("/")
    tab.type("Business name", "Eclair")
    tab.type("Trade", "Patisserie")
    merge_trades(admin)
    wait(10s)
    tab.click("Register")
    expect tab.is_visible("Choose one of the options.")
      and eclair.send(Server.profile.mine()) is none
    tab.type("Trade", "Baking")
    tab.click("Register")
    expect eclair.send(Server.profile.mine())?.trade == "Baking"
  })
}

test "a merged trade that a past event needs is listed apart, and can only be renamed"
    with scenarios, test_tabs {
  set_time_limit(2m)
  play(() => {
    (Town { admin, tart, .. }, fair) = (Town(), post_event("Fair"))
    make_offer(tart, fair, ordinary: 250)
    wait(until_after_the_event)
    (tab, patisserie) = (admin.open_tab("/businesses/trades"), trade_named(admin, "Patisserie"))
    expect not tab.is_visible("Merged")
    for duplicate in ["Floristry", "Patisserie"] {
      ask_to_merge(tab, duplicate)
      tab.click("Yes, merge")
    }

    wait(10s)
    expect tab.texts(css(".merged p")) == ["Patisserie"]
    expect tab.texts(css(".merged button")) == ["Rename"]
    expect not tab.texts(css(".trades p")).has("Patisserie")
    expect admin.send(Server.trades.remove(Seen.of(patisserie))) fails e
      and e.message.contains("in use")
    expect admin.send(Server.trades.add("Patisserie")) fails e and e.message.contains("already")

    tab.click("Rename Patisserie")
    tab.type("Trade's name", "Pastry")
    tab.click("Save")
    expect admin.send(Server.desk.contests(fair)).map(it => it.trade) == ["Pastry"]
    expect not can_choose(admin, "Pastry")
    admin.send(Server.trades.add("Patisserie"))
  })
}

test "a past event keeps its trades through a correction and two merges" with scenarios, test_tabs {
  set_time_limit(2m)
  play(() => {
    (admin, fair) = (signed_in("admin"), post_event("Fair"))
    gala = admin.send(Server.events.post(details_for("Gala", "2027-06-01")))
    admin.send(Server.trades.add("Patisserie"))
    (tart, rye) = (registered("Tart", "Patisserie"), registered("Rye", "Baking"))
    for id in [fair, gala] {
      make_offer(tart, id, ordinary: 250)
      make_offer(rye, id, ordinary: 300)
    }

    cancel_event(admin, fair)
    move_to_trade(admin, "Tart", "Baking")
    merge_trades(admin, "Baking", "Groceries")
    merge_trades(admin, "Groceries", "Restaurants")

    tab = admin.open_tab("/events/{fair}")
    expect tab.texts(css(".contest h2, .bidder b")) == ["Baking", "Rye", "Patisserie", "Tart"]
    tab.visit("/events/{gala}")
    expect tab.texts(css(".contest h2")) == ["Restaurants"]
    expect tab.texts(css(".bars b")) == ["$0", "$550"]
    tab.visit("/businesses/trades")
    expect tab.texts(css(".merged p")) == ["Baking"]
    expect can_choose(admin, "Patisserie") and not can_choose(admin, "Groceries")
    admin.send(Server.trades.add("Groceries"))
    expect can_choose(admin, "Groceries")
  })
}

test "merging fits on a phone, even with the longest name" with scenarios, test_tabs {
  set_time_limit(2m)
  play(() => {
    (admin, long): (TestClient, TradeName) =
      (signed_in("admin"), "Telecommunicationsinfrastructureservices")
    admin.send(Server.trades.add(long))
    tab = admin.open_tab("/businesses/trades")
    tab.resize(390, 800)
    expect not tab.overflows_horizontally(css("html"))
    ask_to_merge(tab, long)
    expect not tab.overflows_horizontally(css("dialog"))
    tab.click("Yes, merge")
    expect not can_choose(admin, long)
  })
}
