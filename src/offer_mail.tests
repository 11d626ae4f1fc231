import calls { Edit, Seen }
import server/scenarios { Checkpoint, checkpoint, set_peer, wait }
import ./account { signed_in }
import ./board
import ./decisions { accepting, decline, fair_with_two_bakeries, release_sponsor }
import ./desk { bidder }
import ./events { details_for, post_event }
import ./main { play }
import ./offers

// Returns the first line of each mail that they've been sent.
fn news_for(name: Str, since: Checkpoint) -> List<Text> {
  wait(10s)
  since.outgoing_calls("MAIL {name}@example.com").map(sent => Text(sent.body.lines()[0]))
}

test "a decision is mailed to just the businesses that it affects" with scenarios {
  play(() => {
    (admin, (fair, _)) = (signed_in("admin"), fair_with_two_bakeries())
    _ = bidder(fair, "Sue", "Law", ordinary: 100)
    since = checkpoint()
    admin.send(accepting(admin, fair, "Rye", :exclusive))
    expect news_for("Rye", since) == ["Fair: Thank you! You're the only sponsor from your trade."]
    expect news_for("Bun", since)
      == ["Fair: Another business is now the only sponsor from your trade."]

    release_sponsor(admin, fair, "Rye")
    for name in ["Rye", "Bun"] { expect news_for(name, since)[1].contains("waiting") }
    expect news_for("Sue", since).is_empty()
  })
}

test "a business hears when an event is moved or canceled, but not of other edits" with scenarios {
  play(() => {
    (admin, (fair, _)) = (signed_in("admin"), fair_with_two_bakeries())
    (since, renamed) = (checkpoint(), details_for("Fete"))
    _ = admin.send(Server.events.update(fair, Edit.of(details_for("Fair"), renamed)))
    _ = admin.send(Server.events.update(fair, Edit.of(renamed, details_for("Fete", "2027-04-01"))))
    expect news_for("Bun", since) == ["Fete: This event has moved to 2027-04-01."]
    admin.send(Server.events.cancel(Seen.of(admin.send(Server.board.event(fair)).listing)))
    expect news_for("Bun", since)[1].contains("has been canceled")
  })
}

test "a mail that was held up doesn't say that a withdrawn offer is waiting" with scenarios {
  play(() => {
    (admin, (fair, rye)) = (signed_in("admin"), fair_with_two_bakeries())
    since = checkpoint()
    set_peer("smtp", :down)
    for name in ["Rye", "Bun"] { decline(admin, fair, name) }
    rye.send(Server.offers.withdraw(fair, Seen.of(Terms { ordinary: 300, exclusive: 900 })))
    set_peer("smtp", :ok)
    wait(5m)
    expect news_for("Bun", since) == ["Fair: Thank you for your offer, but we've declined it."]
    expect news_for("Rye", since) == []
  })
}

test "a released sponsor's last mail doesn't say that it's the only sponsor" with scenarios {
  play(() => {
    (admin, fair) = (signed_in("admin"), post_event("Fair"))
    _ = bidder(fair, "Rye", "Baking", exclusive: 900)
    since = checkpoint()
    simulate(replay: "slow(smtp_request, 1)", () => {
      admin.send(accepting(admin, fair, "Rye", :exclusive))
      release_sponsor(admin, fair, "Rye")
      wait(1s)
    })

    wait(5m)
    expect news_for("Rye", since) == [
      "Fair: Thank you! You're the only sponsor from your trade.",
      "Fair: Your offer is waiting for a decision again. You aren't a sponsor for now.",
    ]
  })
}
