// Whether exclusivity has paid: what each decision raised, beside what it passed up.
import time
import server/backend { Staff }
import ./access
import ./contest { Contest }
import ./event { Details }
import ./promises
import ./state { State }
import ./terms { Kind }

// A contest that had an exclusive offer, and now has a sponsor. The side that was `chosen` is what
// its sponsors have agreed to pay, and the other is what was on offer when the choice was made.
pub data Decision {
  event_id: Text,
  title: Text,
  date: time.Date,
  trade: Text,
  chosen: Kind,
  exclusive: Int,
  ordinary: Int,
  not_collected: Int,  // What its sponsors owe, or had written off.
}

// Some decisions, added up.
pub data Tally { count: Int, exclusive: Int, ordinary: Int }

pub data Report {
  went_exclusive: Tally,
  stayed_open: Tally,
  by_trade: List<(Text, Tally)>,  // from where exclusivity is worth most to where it's worth least
  decisions: List<Decision>,
}

export query exclusivity(staff: Staff, db: State) -> Report {
  decisions = all_decisions(db, staff)
  var grouped = Map<Text, List<Decision>>()
  for decision in decisions { grouped.get_or_insert(decision.trade, []).push(decision) }
  by_trade = grouped.map((trade, group) => (copy trade, Tally(group)))

  Report {
    went_exclusive: Tally(decisions.filter(it => it.chosen is :exclusive)),
    stayed_open: Tally(decisions.filter(it => it.chosen is :ordinary)),
    by_trade: by_trade.sorted_by(((_, tally)) => tally.ordinary - tally.exclusive),
    decisions,
  }
}

fn all_decisions(db: State, staff: Staff) -> List<Decision> {
  var decisions = List<Decision>()
  for (id, saved) in db.events.all().to_list() {
    if saved.is_canceled { continue }
    for decided in contest.all_for(db, staff, id) {
      if decision_in(db, staff, saved.details, decided) is some(found) { decisions.push(found) }
    }
  }

  decisions
}

fn decision_in(db: State, staff: Staff, details: Details, decided: Contest) -> Decision? {
  sealed = try db.passed_up.get((decided.trade_id, decided.event_id))
  passed_up = access.open_as_fundraiser(staff, sealed)
  (chosen, exclusive, ordinary) = if decided.opening is :taken {
    (Kind.exclusive, decided.raised(), passed_up)
  } else {
    (Kind.ordinary, passed_up, decided.raised())
  }

  if exclusive == 0 { return none }
  Decision {
    event_id: decided.event_id,
    title: details.title,
    date: details.date,
    trade: decided.trade,
    chosen,
    exclusive,
    ordinary,
    not_collected: not_collected(db, staff, decided),
  }
}

fn not_collected(db: State, staff: Staff, decided: Contest) -> Int {
  claim result == decided.bids.sum(bid => {
    key = (decided.event_id, bid.business_id)
    if bid.status is :accepted(_) {
      max(0, promises.due(db, key) - promises.held(db, key))
    } else {
      0
    }
  })

  decided.bids.filter(bid => bid.status is :accepted(_)).sum(bid => {
    match access.books(db, staff, (decided.event_id, bid.business_id)).balance() {
      :owes(amount) | :written_off(amount) => amount
      :settled | :to_refund(_) | :kept_as_gift(_) => 0
    }
  })
}

fn Tally.new(decisions: [Decision]) -> Tally {
  Tally {
    count: decisions.size,
    exclusive: decisions.sum(it => it.exclusive),
    ordinary: decisions.sum(it => it.ordinary),
  }
}
