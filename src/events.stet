// How fundraisers post, edit and cancel events.
import calls { Edit, Seen }
import server/backend { ServerZone, Staff, Tx }
import ./access
import ./event { Details, Event, Listing }
import ./state { State }

export mutation post(
  _: Staff,
  zone: ServerZone,
  edit db: State,
  edit tx: Tx,
  details: Details,
) -> Text {
  id = tx.new_id()
  db.events.insert(id, scheduled(details, zone, tx.now))
  id
}

export mutation update(
  _: Staff,
  zone: ServerZone,
  edit db: State,
  edit tx: Tx,
  id: Text,
  change: Edit<Details>,
) -> Details {
  details = change.over(access.upcoming_event(db, id, tx.now).details)
  db.events.put(id, scheduled(details, zone, tx.now))
  details
}

export mutation cancel(_: Staff, edit db: State, edit tx: Tx, seen: Seen<Listing>) {
  id = seen.value.id
  saved = access.upcoming_event(db, id, tx.now)
  seen.check_unchanged(saved.listing(id, tx.now))
  db.events.put(id, Event { ..saved, is_canceled: true })
}

fn scheduled(details: Details, zone: ServerZone, now: Moment) -> Event {
  next_day =
    details.date.plus_days(1) else fail calls.invalid("That date is too far away.", field: "date")
  ends_at = zone.start_of_day(next_day)
  if ends_at <= now {
    fail calls.invalid("That date has already passed.", field: "date")
  }

  Event { details, ends_at }
}
