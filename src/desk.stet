// What fundraisers see of the offers.
import server/backend { Staff }
import ./contest { Contest }
import ./state { State }

export query contests(staff: Staff, db: State, event_id: Text) -> List<Contest> {
  contest.all_for(db, staff, event_id)
}
