import server/scenarios { TestClient }
import ./account { signed_in }
import ./businesses { id_of }
import ./decisions { accepting }
import ./desk { bidder }
import ./events { cancel_event, post_event }
import ./main { play }
import ./statement { Balance }
import ./terms { Kind }

pub fn sheet_of(fundraiser: TestClient, event_id: Str, name: Str) -> Sheet {
  fundraiser.send(Server.money.sheet(event_id, id_of(fundraiser, name)))
}

pub fn balance_of(fundraiser: TestClient, event_id: Str, name: Str) -> Balance {
  sheet_of(fundraiser, event_id, name).summary.statement.balance
}

// Received, Owed and To refund.
pub fn totals_of(fundraiser: TestClient, event_id: Str) -> (Int, Int, Int) {
  shown = fundraiser.send(Server.money.at_event(event_id))
  (shown.received, shown.owed, shown.to_refund)
}

pub fn listed_at(fundraiser: TestClient, event_id: Str) -> List<Text> {
  fundraiser.send(Server.money.at_event(event_id)).summaries.map(it => it.name)
}

// Returns an event, and Rye, which offers $300 or an exclusive $700. Bun offers an ordinary $250.
pub fn fair_with_rye_as(kind: Kind) -> (Text, TestClient) {
  (admin, fair) = (signed_in("admin"), post_event("Fair"))
  rye = bidder(fair, "Rye", "Baking", ordinary: 300, exclusive: 700)
  _ = bidder(fair, "Bun", "Baking", ordinary: 250)
  admin.send(accepting(admin, fair, "Rye", kind))
  (fair, rye)
}

test "the accepted amount is due from each sponsor, until the event is canceled" with scenarios {
  play(() => {
    (admin, (fair, _)) = (signed_in("admin"), fair_with_rye_as(:exclusive))
    for name in ["zest", "Éclair"] {
      _ = bidder(fair, name, "Law", ordinary: 20)
      admin.send(accepting(admin, fair, name, :ordinary))
    }

    expect listed_at(admin, fair) == ["Éclair", "Rye", "zest"]
    expect balance_of(admin, fair, "Rye") == :owes(700) and totals_of(admin, fair) == (0, 740, 0)
    expect balance_of(admin, fair, "Bun") == :settled
    cancel_event(admin, fair)
    expect listed_at(admin, fair) == [] and totals_of(admin, fair) == (0, 0, 0)
  })
}
