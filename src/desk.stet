// What fundraisers see of the offers.
import server/backend { Now, Staff }
import ./contest { Contest }
import ./state { database, State }

export query contests(staff: Staff, db: State, event_id: Text) -> List<Contest> {
  contest.all_for(db, staff, event_id)
}

// Gives the ids of the businesses that have made an offer, and whose accounts are disabled. That's
// left out once the event is over or canceled, so that its screen stays as it is.
export query disabled_bidders(_: Staff, now: Now, event_id: Text) -> List<Text> {
  (db, accounts) = (database.state(), database.members())
  if not db.is_upcoming(event_id, now) { return [] }
  bidders = db.offers.all().under(event_id).keys().map(key => copy key.1)
  bidders.filter(id => accounts.get(id)?.disabled == true)
}

// `to_decide` counts the offers that could be accepted now.
pub data Totals { event_id: Text, raised: Int, within_reach: Int, sponsors: Int, to_decide: Int }

export query totals(staff: Staff, db: State, event_ids: List<Text>) -> List<Totals> {
  event_ids.map(id => Totals(id, contest.all_for(db, staff, id)))
}

fn Totals.new(event_id: Str, by_trade: [Contest]) -> Totals {
  bids = by_trade.flat_map(it => it.bids)
  Totals {
    event_id,
    raised: by_trade.sum(it => it.raised()),
    within_reach: by_trade.sum(it => it.within_reach()),
    sponsors: bids.count(bid => bid.status is :accepted(_)),
    to_decide: bids.count(bid => not bid.acceptable.is_empty()),
  }
}
