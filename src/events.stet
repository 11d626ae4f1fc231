// How fundraisers post, edit and cancel events, and when each one ends.
import calls { Edit, Seen }
import time
import server/backend { ServerZone, Staff, Tx }
import server/rules as store_rules
import ./access
import ./business_mail
import ./event { Details, Event, Listing }
import ./promises
import ./rules
import ./state { database, State }

export mutation post(
  _: Staff,
  zone: ServerZone,
  edit db: State,
  edit tx: Tx,
  details: Details,
) -> Text {
  id = tx.new_id()
  db.events.insert(id, scheduled(details, zone, tx.now))
  id
}

export mutation update(
  _: Staff,
  zone: ServerZone,
  edit db: State,
  edit tx: Tx,
  id: Text,
  change: Edit<Details>,
) -> Details {
  earlier = access.upcoming_event(db, id, tx.now).details
  details = change.over(earlier)
  db.events.put(id, scheduled(details, zone, tx.now))
  if details.date != earlier.date { business_mail.queue_for_new_date(db, edit tx, id) }
  details
}

export mutation cancel(_: Staff, edit db: State, edit tx: Tx, seen: Seen<Listing>) {
  id = seen.value.id
  saved = access.upcoming_event(db, id, tx.now)
  seen.check_unchanged(saved.listing(id, tx.now))
  db.events.put(id, Event { ..saved, is_canceled: true })
  business_mail.queue_for_cancellation(db, edit tx, id)
}

fn scheduled(details: Details, zone: ServerZone, now: Moment) -> Event {
  ends_at = midnight_after(details.date, zone)
    else fail calls.invalid("That date is too far away.", field: "date")
  if ends_at <= now {
    fail calls.invalid("That date has already passed.", field: "date")
  }

  Event { details, ends_at }
}

fn midnight_after(date: time.Date, zone: ServerZone) -> Moment? {
  zone.start_of_day(try date.plus_days(1))
}

// Call this at a start, since TZ may have been corrected. It saves in batches, because the store
// limits the size of one change.
pub fn follow_zone(zone: ServerZone) {
  for ids in database.state().events.all().keys().chunks(1_000) {
    database.change(store_rules.no_caller(), (db, tx) => {
      // The rules' proof doesn't know this of `no_caller`.
      if not rules.is_by_server(tx) { panic("a start is made for no user") }
      spec earlier = db.events
      for id in ids {
        invariant every other: Text {
          db.events.row(other)?.details == earlier.row(other)?.details
            and db.events.row(other)?.is_canceled == earlier.row(other)?.is_canceled
        }

        end_in_zone(edit db, id, zone, tx.now)
      }
    })
  }
}

fn end_in_zone(edit db: State, id: Str, zone: ServerZone, now: Moment) {
  claim identical(db, State { ..old db, events: db.events })
  claim db.events.differs_only_at(old db.events, id)
  claim if promises.is_to_come(old db, id, now) {
    (old db).events.row(id) is some(was)
      and was.details.date.plus_days(1) is some(next_day)
      and db.events.row(id) == Event { ..was, ends_at: zone.start_of_day(next_day) }
  } else {
    identical(db.events, old db.events)
  }

  saved = db.events.get(id) else return
  if saved.stage(now) is not :upcoming { return }
  ends_at = midnight_after(saved.details.date, zone) else panic("`scheduled` refuses such a date")
  if ends_at != saved.ends_at { db.events.put(id, Event { ..saved, ends_at }) }
}
