// Plays generated steps against the real server and a plain model, and compares the two after each.
import calls { Seen }
import server/scenarios { TestClient }
import ./account { signed_in }
import ./business { BusinessName }
import ./businesses { move_to_trade }
import ./decisions { accepting, decline, release_sponsor }
import ./desk { bidder }
import ./events { post_event }
import ./main { play }

const names: List<BusinessName> = ["Rye", "Bun", "Tart"]

type Who = Int where 0 <= it < 3
type Step = accept_ordinary | accept_exclusive | release | decline | change_trade

data Modeled { trade: Text = "Baking", sponsors_as: Kind? = none, is_declined: Bool = false }

// Returns the businesses as they'd be after the step, or none if it should be refused.
fn modeled_step(before: [Modeled], who: Who, step: Step) -> List<Modeled>? {
  var after = before.map(it => copy it)
  is_sponsor = before[who].sponsors_as is not none
  if is_sponsor != (step is :release) { return none }
  match step {
    :accept_ordinary => after[who].sponsors_as = :ordinary
    :accept_exclusive => after[who].sponsors_as = :exclusive
    :release => after[who].sponsors_as = none
    :decline => after[who].is_declined = true
    :change_trade => after[who].trade = other_trade(before[who])
  }

  accepted = after.filter(it => it.sponsors_as is not none)
  for sponsor in accepted {
    has_rival = accepted.count(it => it.trade == sponsor.trade) > 1
    if sponsor.is_declined or (has_rival and sponsor.sponsors_as == :exclusive) { return none }
  }

  after
}

fn other_trade(modeled: Modeled) -> Text {
  if modeled.trade == "Law" { "Baking" } else { "Law" }
}

fn real_step(admin: TestClient, event_id: Str, name: Str, step: Step, new_trade: Str) {
  match step {
    :accept_ordinary => admin.send(accepting(admin, event_id, name, :ordinary))
    :accept_exclusive => admin.send(accepting(admin, event_id, name, :exclusive))
    :release => release_sponsor(admin, event_id, name)
    :decline => decline(admin, event_id, name)
    :change_trade => move_to_trade(admin, name, new_trade)
  }
}

test "the server allows just the decisions that a plain model does" (steps: [(Who, Step); 12])
    with scenarios {
  set_time_limit(5m)
  play(() => {
    (admin, fair) = (signed_in("admin"), post_event("Fair"))
    for name in names { _ = bidder(fair, name, "Baking", ordinary: 1, exclusive: 10) }
    var model = List.filled(3, Modeled {})
    for (who, step) in steps {
      new_trade = other_trade(model[who])
      if modeled_step(model, who, step) is some(next) {
        real_step(admin, fair, names[who], step, new_trade)
        model = next
      } else {
        expect real_step(admin, fair, names[who], step, new_trade) fails e and e.kind is :invalid
      }

      expected = model.count(it => it.sponsors_as == :ordinary)
        + 10 * model.count(it => it.sponsors_as == :exclusive)
      expect admin.send(Server.desk.totals([fair]))[0].raised == expected
    }
  })
}
