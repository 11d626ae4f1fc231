import calls { Seen }
import test_tabs { css }
import server/scenarios { wait }
import ./bookkeeping
import ./events
import ./helpers {
  accepting, bidder, cancel_event, close_statement, details_for, fair_with_rye_as,
  fair_with_two_bakeries, make_offer, move_to_trade, pay, post_event, refund, registered,
  release_sponsor, rows_of, seen_by, signed_in, slip_for, until_after_the_event, void_entry,
}
import ./main { play }
import ./money
import ./offers

test "a business's offers are listed, with what it has pledged" with scenarios, test_tabs {
  set_time_limit(2m)
  play(() => {
    (admin, rye) = (signed_in("admin"), registered("Rye", "Baking"))
    (fair, gala, ball, quiz) =
      (post_event("Fair"), post_event("Gala"), post_event("Ball"), post_event("Quiz"))
    _ = post_event("Walk")
    for id in [fair, gala, ball, quiz] { make_offer(rye, id, ordinary: 300, exclusive: 900) }

    admin.send(accepting(admin, fair, "Rye", :exclusive))
    for id in [gala, ball] { admin.send(accepting(admin, id, "Rye", :ordinary)) }
    cancel_event(admin, ball)
    wait(until_after_the_event)

    tab = rye.open_tab("/offers")
    expect tab.is_visible("You've pledged $1,200 in all. Thank you!")
    expect rows_of(tab, "Offers") == [
      "Fair | Mar 3, 2027 | Exclusive sponsor | $300 | $900 | $900",
      "Gala | Mar 3, 2027 | Sponsor | $300 | $900 | $300",
      "Ball | Mar 3, 2027 | Event canceled | $300 | $900 | —",
      "Quiz | Mar 3, 2027 | Not accepted | $300 | $900 | —",
    ]
  })
}

test "sponsors are listed exclusive first and then by name, and can't change their offers"
    with scenarios, test_tabs {
  play(() => {
    (admin, (fair, rye)) = (signed_in("admin"), fair_with_two_bakeries())
    _ = bidder(fair, "Sue", "Law", exclusive: 50)
    _ = bidder(fair, "Safe", "Insurance", ordinary: 70)
    for name in ["Rye", "Bun"] { admin.send(accepting(admin, fair, name, :ordinary)) }
    admin.send(accepting(admin, fair, "Sue", :exclusive))

    tab = rye.open_tab("/events/{fair}")
    expect tab.texts(css(".sponsors b")) == ["Sue", "Bun", "Rye"]
    expect tab.texts(css(".sponsors small")) == ["Law", "Baking", "Baking"]
    expect tab.is_visible("Thank you! Your ordinary amount was accepted.")
    expect not tab.is_visible("Change offer") and not tab.is_visible("Withdraw")
  })
}

test "past events are listed latest first" with scenarios, test_tabs {
  play(() => {
    admin = signed_in("admin")
    _ = admin.send(Server.events.post(details_for("Quiz", "2027-03-02")))
    _ = admin.send(Server.events.post(details_for("Fair", "2027-03-03")))
    _ = admin.send(Server.events.post(details_for("Gala", "2027-03-04")))
    wait(until_after_the_event)  // It's now the day of the gala.
    expect admin.open_tab("/?period=past").texts(css(".event-card h2")) == ["Fair", "Quiz"]
  })
}

test "a business sees its statement at the event and under Your offers, even after withdrawing"
    with scenarios, test_tabs {
  set_time_limit(2m)
  play(() => {
    (admin, (fair, rye)) = (signed_in("admin"), fair_with_rye_as(:ordinary))
    quiz = admin.send(Server.events.post(details_for("Quiz", "2027-03-01")))
    make_offer(rye, quiz, ordinary: 80)
    admin.send(accepting(admin, quiz, "Rye", :ordinary))
    wait(24h)
    pay(admin, fair, "Rye", 30)
    void_entry(admin, fair, "Rye", 0)
    slip = slip_for(300, "2027-02-20", note: "check 1042")
    admin.send(Server.bookkeeping.record_payment(seen_by(admin, fair, "Rye"), slip, false))
    release_sponsor(admin, fair, "Rye")
    rye.send(Server.offers.withdraw(fair, Seen.of(Terms { ordinary: 300, exclusive: 700 })))
    move_to_trade(admin, "Rye", "Law")
    expect admin.send(Server.money.outstanding()).listed.to_refund == 300

    tab = rye.open_tab("/offers")
    expect tab.texts(css(".statement h3")) == ["Fair", "Quiz"]
    expect tab.texts(css(".balance .badge")) == ["To refund $300", "Owes $80", "Overdue"]
    expect tab.texts(css(".figures dt + dd")) == ["$0", "$300", "$80", "$0"]
    refund(admin, fair, "Rye", 100)
    close_statement(admin, quiz, "Rye")
    wait(5s)
    expect tab.texts(css(".balance .badge")) == ["To refund $200", "Written off $80"]

    for address in ["/offers", "/events/{fair}"] {
      tab.visit(address)
      expect tab.is_visible("To refund $200")
      expect tab.texts(css(".transfer s")) == ["Payment of $30 · Mar 1, 2027"]
      expect tab.texts(css(".transfer b"))
        == ["Payment of $300 · Feb 20, 2027", "Refund of $100 · Mar 1, 2027"]
      expect not tab.screen().contains("1042") and not tab.screen().contains("Admin")
    }

    expect signed_in("Bun").open_tab("/offers").count(css(".statement")) == 0
  })
}
