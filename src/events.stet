// How fundraisers post, edit and cancel events.
import calls { Edit, Seen }
import server/backend { ServerZone, Staff, Tx }
import ./access
import ./event { Details, Event, Listing }
import ./offer_mail
import ./state { State }

export mutation post(
  _: Staff,
  zone: ServerZone,
  edit db: State,
  edit tx: Tx,
  details: Details,
) -> Text {
  id = tx.new_id()
  db.events.insert(id, scheduled(details, zone, tx.now))
  id
}

export mutation update(
  _: Staff,
  zone: ServerZone,
  edit db: State,
  edit tx: Tx,
  id: Text,
  change: Edit<Details>,
) -> Details {
  earlier = access.upcoming_event(db, id, tx.now).details
  details = change.over(earlier)
  db.events.put(id, scheduled(details, zone, tx.now))
  if details.date != earlier.date { offer_mail.queue_for_event(db, edit tx, id, is_moved: true) }
  details
}

export mutation cancel(_: Staff, edit db: State, edit tx: Tx, seen: Seen<Listing>) {
  id = seen.value.id
  saved = access.upcoming_event(db, id, tx.now)
  seen.check_unchanged(saved.listing(id, tx.now))
  db.events.put(id, Event { ..saved, is_canceled: true })
  offer_mail.queue_for_event(db, edit tx, id)
}

fn scheduled(details: Details, zone: ServerZone, now: Moment) -> Event {
  next_day =
    details.date.plus_days(1) else fail calls.invalid("That date is too far away.", field: "date")
  ends_at = zone.start_of_day(next_day)
  if ends_at <= now {
    fail calls.invalid("That date has already passed.", field: "date")
  }

  Event { details, ends_at }
}
