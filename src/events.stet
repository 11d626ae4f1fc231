// How fundraisers post events.
import calls
import server/backend { ServerZone, Staff, Tx }
import ./event { Details, Event }
import ./state { State }

export mutation post(
  _: Staff,
  zone: ServerZone,
  edit db: State,
  edit tx: Tx,
  details: Details,
) -> Text {
  id = tx.new_id()
  db.events.insert(id, scheduled(details, zone, tx.now))
  id
}

fn scheduled(details: Details, zone: ServerZone, now: Moment) -> Event {
  next_day =
    details.date.plus_days(1) else fail calls.invalid("That date is too far away.", field: "date")
  ends_at = zone.start_of_day(next_day)
  if ends_at <= now {
    fail calls.invalid("That date has already passed.", field: "date")
  }

  Event { details, ends_at }
}
