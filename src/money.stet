// What fundraisers see of the statements.
import time
import extra/text_order
import server/backend { Now, ServerZone, Staff }
import ./access
import ./account
import ./ledger { Transfer }
import ./offer { OfferKey }
import ./state { State }
import ./statement { Books, Statement, Version }

// A statement, with whose it is and which event it's for.
pub data Summary {
  event_id: Text,
  title: Text,
  date: time.Date,
  business_id: Text,
  name: Text,
  statement: Statement,
}

fn Summary.new(db: State, key: OfferKey, books: Books, now: Moment) -> Summary {
  saved = access.event(db, key.0)
  Summary {
    event_id: key.0,
    title: saved.details.title,
    date: saved.details.date,
    business_id: key.1,
    name: access.business(db, key.1).name,
    statement: books.statement(saved.stage(now)),
  }
}

// ## One event

pub data EventMoney { summaries: List<Summary>, received: Int, owed: Int, to_refund: Int }

// Gives the statements that have something due or any entry, in the order of the businesses' names.
export query at_event(staff: Staff, now: Now, db: State, event_id: Text) -> EventMoney {
  sponsors = db.sponsorships.all().under(event_id).keys()
  others = db.ledgers.all().under(event_id).keys().filter(key => not db.sponsorships.has(key))
  var summaries = List<Summary>()
  for key in sponsors + others {
    books = access.books(db, staff, key)
    if books.is_listed() { summaries.push(Summary(db, key, books, now)) }
  }

  EventMoney {
    summaries: summaries.sorted_by(it => text_order.sort_key(it.name)),
    received: summaries.sum(it => it.statement.held),
    owed: summaries.sum(it => it.statement.balance.owed()),
    to_refund: summaries.sum(it => it.statement.balance.refundable()),
  }
}

// ## One statement

// An entry, with its note and the name of whoever recorded it.
pub data Line { transfer: Transfer, note: Text, recorded_by: Text }

// `today` is the latest date that an entry can have.
pub data Sheet {
  summary: Summary,
  lines: List<Line>,
  is_closed: Bool,
  is_upcoming: Bool,
  today: time.Date,
  version: Version,
}

export query sheet(
  staff: Staff,
  zone: ServerZone,
  now: Now,
  db: State,
  event_id: Text,
  business_id: Text,
) -> Sheet {
  books = access.books(db, staff, (event_id, business_id))
  lines = books.ledger.entries.map(entry => {
    remark = access.open_as_fundraiser(staff, entry.remark)
    Line {
      transfer: entry.transfer,
      note: remark.note,
      recorded_by: account.name_of(db, remark.recorded_by),
    }
  })

  Sheet {
    summary: Summary(db, (event_id, business_id), books, now),
    lines,
    is_closed: books.ledger.is_closed,
    is_upcoming: db.is_upcoming(event_id, now),
    today: zone.to_local(now).date,
    version: books.version(event_id, business_id),
  }
}
