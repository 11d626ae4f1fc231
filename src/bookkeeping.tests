import calls { ExportCall }
import tasks
import server/scenarios { TestClient, kill, start, wait }
import ./desk
import ./events
import ./helpers {
  accepting, balance_of, bidder, cancel_event, close_statement, details_for, fair_with_rye_as,
  invited, listed_at, make_offer, move_to_trade, pay, post_event, race, refund, registered,
  release_sponsor, reopen_statement, seen_by, sheet_of, signed_in, slip_for, totals_of,
  until_after_the_event, until_the_last_hour, void_entry,
}
import ./main { play, play_in_zone }
import ./offers
import ./statement { Statement }
import ./terms { Terms }

test "payments settle what's owed, and count toward a new amount after a release" with scenarios {
  play(() => {
    (admin, (fair, _)) = (signed_in("admin"), fair_with_rye_as(:exclusive))
    expect balance_of(admin, fair, "Rye") == :owes(700) and listed_at(admin, fair) == ["Rye"]
    pay(admin, fair, "Rye", 200)
    expect balance_of(admin, fair, "Rye") == :owes(500)
    pay(admin, fair, "Rye", 500)
    expect balance_of(admin, fair, "Rye") == :settled and totals_of(admin, fair) == (700, 0, 0)
    expect admin.send(Server.desk.totals([fair]))[0].raised == 700
    expect refund(admin, fair, "Rye", 1) fails e and e.message.contains("what's to refund")

    release_sponsor(admin, fair, "Rye")
    for name in ["Rye", "Bun"] { admin.send(accepting(admin, fair, name, :ordinary)) }
    expect balance_of(admin, fair, "Rye") == :to_refund(400)
    expect balance_of(admin, fair, "Bun") == :owes(250)
      and totals_of(admin, fair) == (700, 250, 400)
    expect admin.send(Server.desk.totals([fair]))[0].raised == 550
    expect refund(admin, fair, "Rye", 401) fails e and e.message.contains("what's to refund")
    refund(admin, fair, "Rye", 400)
    expect balance_of(admin, fair, "Rye") == :settled and totals_of(admin, fair) == (300, 250, 0)
  })
}

test "a payment is refused from a business, for a stranger to the event, or outside the limits"
    with scenarios {
  play(() => {
    (admin, (fair, rye)) = (signed_in("admin"), fair_with_rye_as(:exclusive))
    _ = bidder(post_event("Gala"), "Tart", "Baking", ordinary: 5)
    expect pay(admin, fair, "Tart", 5, is_confirmed: true) fails e
      and e.message.contains("no offer")

    seen = seen_by(admin, fair, "Rye")
    tomorrows = Server.bookkeeping.record_payment(seen, slip_for(5, "2027-03-02"), true)
    expect admin.send(tomorrows) fails e and e.field == "date"
    call = Server.bookkeeping.record_payment(seen, slip_for(12_345, note: "memo"), true)
    expect rye.send(call) fails e and e.kind is :forbidden
    expect rye.send(Server.bookkeeping.record_refund(seen, slip_for(5))) fails e
      and e.kind is :forbidden

    body = admin.new_call(call).body
    for (amount, note_size, status) in [
      ("0", 0, 400), ("100000001", 0, 400), ("1", 201, 400), ("100000000", 200, 200),
    ] {
      sent = body.replace(":12345", ":{amount}").replace("memo", "é".repeat(note_size))
      expect admin.post("/_calls/bookkeeping/record_payment", sent).status() == status
    }

    expect sheet_of(admin, fair, "Rye").lines.map(it => it.transfer.amount) == [100_000_000]
  })
}

test "an entry's today is the charity's, and not UTC's" with scenarios {
  // The scene begins at 11 at night on February 28 in Hawaii.
  play_in_zone("HST10", () => {
    (admin, (fair, _)) = (signed_in("admin"), fair_with_rye_as(:ordinary))
    expect "{sheet_of(admin, fair, "Rye").today}" == "2027-02-28"
    expect pay(admin, fair, "Rye", 300) fails e and e.field == "date"
    wait(1h)
    pay(admin, fair, "Rye", 300)
  })
}

test "what we hold stays with its event, through a withdrawal and a corrected trade"
    with scenarios {
  play(() => {
    (admin, rye, quiz) = (signed_in("admin"), registered("Rye", "Baking"), post_event("Quiz"))
    fair = admin.send(Server.events.post(details_for("Fair", "2027-04-01")))
    make_offer(rye, quiz, ordinary: 80)
    make_offer(rye, fair, ordinary: 300)
    for id in [quiz, fair] { admin.send(accepting(admin, id, "Rye", :ordinary)) }
    wait(until_after_the_event)

    pay(admin, fair, "Rye", 300)
    release_sponsor(admin, fair, "Rye")
    rye.send(Server.offers.withdraw(fair, Seen.of(Terms { ordinary: 300 })))
    move_to_trade(admin, "Rye", "Law")
    expect listed_at(admin, fair) == ["Rye"] and balance_of(admin, fair, "Rye") == :to_refund(300)
    expect balance_of(admin, quiz, "Rye") == :owes(80)
    refund(admin, fair, "Rye", 100)
    expect balance_of(admin, fair, "Rye") == :to_refund(200)

    make_offer(rye, fair, ordinary: 250)
    admin.send(accepting(admin, fair, "Rye", :ordinary))
    expect balance_of(admin, fair, "Rye") == :owes(50)
      and balance_of(admin, quiz, "Rye") == :owes(80)
  })
}

// Has each fundraiser send the same call at once, and expects just one to be saved.
fn expect_saved_once(staff: [TestClient], call: ExportCall<()>) {
  replies = race(staff.map(fundraiser => (fundraiser, call)))
  expect replies.count(reply => reply.status() == 200) == 1
  expect replies.count(reply => reply.contains("This statement has just changed")) == 1
}

test "of two fundraisers who record the same payment or refund at once, only one succeeds"
    with scenarios {
  set_time_limit(5m)
  play(() => {
    (fair, _) = fair_with_rye_as(:ordinary)
    (admin, fay) = (signed_in("admin"), invited("fay", :fundraiser).0)
    expect_saved_once(
      [admin, fay],
      Server.bookkeeping.record_payment(seen_by(fay, fair, "Rye"), slip_for(300), true),
    )
    expect totals_of(admin, fair) == (300, 0, 0)

    release_sponsor(admin, fair, "Rye")
    stale = Server.bookkeeping.record_refund(seen_by(fay, fair, "Rye"), slip_for(300))
    admin.send(accepting(admin, fair, "Rye", :ordinary))
    expect fay.send(stale) fails e and e.code == "changed_elsewhere"

    release_sponsor(admin, fair, "Rye")
    expect_saved_once(
      [admin, fay],
      Server.bookkeeping.record_refund(seen_by(fay, fair, "Rye"), slip_for(300)),
    )
    expect balance_of(admin, fair, "Rye") == :settled
      and sheet_of(admin, fair, "Rye").lines.size == 2
  })
}

test "a payment is saved once, even if the server crashes or its reply is lost" with scenarios {
  set_time_limit(5m)
  play(() => {
    (admin, (fair, _)) = (signed_in("admin"), fair_with_rye_as(:ordinary))
    call = Server.bookkeeping.record_payment(seen_by(admin, fair, "Rye"), slip_for(100), false)
    same_press = admin.with_header("idempotency-key", "k1")
    _ = simulate(() => same_press.post_call(call))
    same_press.send(call)
    expect totals_of(admin, fair) == (100, 200, 0)
  })
}

test "money doesn't hold up a decision, or change the recommendation" with scenarios {
  play(() => {
    (admin, (fair, _)) = (signed_in("admin"), fair_with_rye_as(:ordinary))
    (contests, call) =
      (admin.send(Server.desk.contests(fair)), accepting(admin, fair, "Bun", :ordinary))
    for name in ["Rye", "Bun"] { pay(admin, fair, name, 5_000, is_confirmed: true) }
    expect admin.send(Server.desk.contests(fair)) == contests
    admin.send(call)
  })
}

// ## Voiding

test "a void entry is still listed but doesn't count, and can't leave a refund uncovered"
    with scenarios {
  play(() => {
    (admin, (fair, _)) = (signed_in("admin"), fair_with_rye_as(:ordinary))
    pay(admin, fair, "Rye", 200)
    expect pay(admin, fair, "Rye", 250) fails e and e.code == "overpayment"
    pay(admin, fair, "Rye", 250, is_confirmed: true)
    expect balance_of(admin, fair, "Rye") == :to_refund(150)
    refund(admin, fair, "Rye", 150)
    expect balance_of(admin, fair, "Rye") == :settled

    void_entry(admin, fair, "Rye", 0)
    expect balance_of(admin, fair, "Rye") == :owes(200)
    expect void_entry(admin, fair, "Rye", 1) fails e and e.message.contains("exceed payments")
    expect void_entry(admin, fair, "Rye", 0) fails e and e.message.contains("already void")
    for place in [-1, 3] {
      expect void_entry(admin, fair, "Rye", place) fails e and e.kind is :not_found
    }

    expect sheet_of(admin, fair, "Rye").lines
        .map(it => (Int(it.transfer.amount), it.transfer.is_void))
      == [(200, true), (250, false), (150, false)]
    expect totals_of(admin, fair) == (100, 200, 0)
  })
}

test "a payment isn't both voided and refunded, by two fundraisers at once" with scenarios {
  set_time_limit(5m)
  play(() => {
    (fair, _) = fair_with_rye_as(:ordinary)
    staff = [signed_in("admin"), invited("fay", :fundraiser).0]
    pay(staff[0], fair, "Bun", 250, is_confirmed: true)
    seen = seen_by(staff[0], fair, "Bun")
    replies = race([
      (staff[0], Server.bookkeeping.void(seen, 0)),
      (staff[1], Server.bookkeeping.record_refund(seen, slip_for(250))),
    ])
    expect replies.count(reply => reply.status() == 200) == 1
    expect sheet_of(staff[0], fair, "Bun").summary.statement.held == 0
  })
}

// ## Closing

test "after a cancellation, what we hold is refunded or kept as a gift" with scenarios {
  play(() => {
    (admin, (fair, _)) = (signed_in("admin"), fair_with_rye_as(:ordinary))
    _ = bidder(fair, "Crumb", "Baking", ordinary: 200)
    for name in ["Bun", "Crumb"] { admin.send(accepting(admin, fair, name, :ordinary)) }
    pay(admin, fair, "Rye", 300)
    pay(admin, fair, "Bun", 100)
    expect close_statement(admin, fair, "Bun") fails e
      and e.message.contains("until its event is over")

    cancel_event(admin, fair)
    expect ["Rye", "Bun", "Crumb"].map(name => balance_of(admin, fair, name))
      == [:to_refund(300), :to_refund(100), :settled]
    for name in ["Bun", "Rye"] { refund(admin, fair, name, 100) }
    expect close_statement(admin, fair, "Bun") fails e and e.message.contains("is settled")
    close_statement(admin, fair, "Rye")
    expect balance_of(admin, fair, "Rye") == :kept_as_gift(200)
      and totals_of(admin, fair) == (200, 0, 0)
    expect refund(admin, fair, "Rye", 1) fails e and e.message.contains("is closed")
  })
}

test "an overdue amount is written off, and nothing changes until it's reopened" with scenarios {
  play(() => {
    (admin, (fair, _)) = (signed_in("admin"), fair_with_rye_as(:exclusive))
    pay(admin, fair, "Rye", 200)
    wait(until_the_last_hour)
    expect not sheet_of(admin, fair, "Rye").summary.statement.is_overdue
    wait(1h)
    expect sheet_of(admin, fair, "Rye").summary.statement
      == Statement { due: 700, held: 200, balance: :owes(500), is_overdue: true }

    pay(admin, fair, "Rye", 100)
    close_statement(admin, fair, "Rye")
    expect sheet_of(admin, fair, "Rye").summary.statement
      == Statement { due: 700, held: 300, balance: :written_off(400), is_overdue: false }
    expect totals_of(admin, fair) == (300, 0, 0)
    for _ in 0..2 {
      expect pay(admin, fair, "Rye", 400, is_confirmed: true) fails e
        and e.message.contains("is closed")
      expect void_entry(admin, fair, "Rye", 0) fails e and e.message.contains("is closed")
      kill()
      start([])
    }

    reopen_statement(admin, fair, "Rye")
    pay(admin, fair, "Rye", 400)
    expect balance_of(admin, fair, "Rye") == :settled
  })
}

test "a late Close doesn't undo a Reopen, nor a late Reopen a Close" with scenarios {
  play(() => {
    (admin, (fair, _)) = (signed_in("admin"), fair_with_rye_as(:ordinary))
    wait(until_after_the_event)
    closing = Server.bookkeeping.close(seen_by(admin, fair, "Rye"))
    admin.send(closing)
    reopening = Server.bookkeeping.reopen(seen_by(admin, fair, "Rye"))
    admin.send(reopening)
    expect admin.send(closing) fails e and e.code == "changed_elsewhere"
    close_statement(admin, fair, "Rye")
    expect admin.send(reopening) fails e and e.code == "changed_elsewhere"
  })
}
