// What fundraisers see of the statements. statement.stet says how these types relate.
import time
import extra/text_order
import server/backend { Now, ServerZone, Staff }
import ./access
import ./account
import ./ledger { Transfer }
import ./offer { OfferKey }
import ./promises
import ./state { database, State }
import ./statement { Books, Statement, StatementVersion }

// A statement, with whose it is and which event it's for.
pub data Summary {
  event_id: Text,
  title: Text,
  date: time.Date,
  business_id: Text,
  name: Text,
  statement: Statement,
}

fn Summary.new(db: State, key: OfferKey, books: Books, now: Moment) -> Summary {
  saved = access.event(db, key.0)
  Summary {
    event_id: key.0,
    title: saved.details.title,
    date: saved.details.date,
    business_id: key.1,
    name: access.business(db, key.1).name,
    statement: books.statement(saved.stage(now)),
  }
}

spec fn is_true(db: State, now: Moment, shown: Summary) -> Bool {
  opaque

  key: OfferKey = (shown.event_id, shown.business_id)
  promises.is_true_statement(db, key, promises.is_over(db, key.0, now), shown.statement)
}

// ## Lists

// Some statements, and their totals.
pub data StatementList { summaries: List<Summary>, received: Int, owed: Int, to_refund: Int }

fn StatementList.new(summaries: [Summary]) -> StatementList {
  claim is_permutation(result.summaries, summaries)
  claim result.received == result.summaries.sum(it => it.statement.held)

  // One business's debt never offsets another's refund, and a closed statement adds to neither.
  claim result.owed
    == result.summaries.sum(it => if it.statement.balance is :owes(amount) { amount } else { 0 })
  claim result.to_refund
    == result.summaries.sum(it => if it.statement.balance is :to_refund(amount) {
      amount
    } else {
      0
    })

  StatementList {
    summaries: summaries.sorted_by(it => (it.date, text_order.sort_key(it.name))),
    received: summaries.sum(it => it.statement.held),
    owed: summaries.sum(it => it.statement.balance.owed()),
    to_refund: summaries.sum(it => it.statement.balance.refundable()),
  }
}

// Gives the event's statements that have something due or any entry.
export query at_event(staff: Staff, now: Now, db: State, event_id: Text) -> StatementList {
  StatementList(summaries_at(db, staff, event_id, now))
}

// `emails` has the address of each business that's listed, by its id.
pub data Outstanding { listed: StatementList, emails: Map<Text, Text> }

// Gives every statement that's neither settled nor closed.
export query outstanding(staff: Staff, now: Now) -> Outstanding {
  (db, accounts) = (database.state(), database.members())
  all = db.events.all().keys().flat_map(id => summaries_at(db, staff, id, now))
  listed = StatementList(all.filter(it => it.statement.balance is :owes(_) | :to_refund(_)))
  var emails = Map<Text, Text>()
  for summary in listed.summaries {
    if emails.has(summary.business_id) { continue }
    emails[summary.business_id] = accounts.get(summary.business_id)?.name else ""
  }

  Outstanding { listed, emails }
}

fn summaries_at(db: State, staff: Staff, event_id: Str, now: Moment) -> List<Summary> {
  claim if succeeds {
    every shown in result {
      shown.event_id == event_id
        and promises.has_statement(db, (event_id, shown.business_id))
        and is_true(db, now, shown)
    }
  }

  // None is left out, or counted twice.
  claim every id: Text {
    if succeeds and promises.has_statement(db, (event_id, id)) {
      any shown in result { shown.business_id == id }
    }
  }

  claim if succeeds { result.all_distinct(shown => shown.business_id) }

  keys = keys_at(db, event_id)
  var summaries = List<Summary>()
  for done, key in keys {
    invariant every shown in summaries {
      shown.event_id == event_id
        and promises.has_statement(db, (event_id, shown.business_id))
        and is_true(db, now, shown)
    }

    invariant every i in 0..done {
      not promises.has_statement(db, keys[i])
        or any shown in summaries { shown.business_id == keys[i].1 }
    }

    invariant every shown in summaries {
      every i in done..keys.size { shown.business_id != keys[i].1 }
    }

    invariant summaries.all_distinct(shown => shown.business_id)

    if summary_if_listed(db, staff, key, now) is some(found) { summaries.push(found) }
  }

  summaries
}

// Nothing is due but from a sponsor, and there's no entry but in a ledger.
fn keys_at(db: State, event_id: Str) -> List<OfferKey> {
  claim every key in result { key.0 == event_id }
  claim result.all_distinct(key => key.1)
  claim every id: Text {
    if promises.has_statement(db, (event_id, id)) { result.has((event_id, id)) }
  }

  sponsors = db.sponsorships.all().under(event_id).keys()
  sponsors + db.ledgers.all().under(event_id).keys().filter(key => not db.sponsorships.has(key))
}

fn summary_if_listed(db: State, staff: Staff, key: OfferKey, now: Moment) -> Summary? {
  claim if succeeds { (result is not none) == promises.has_statement(db, key) }
  claim if succeeds and result is some(shown) {
    shown.event_id == key.0 and shown.business_id == key.1 and is_true(db, now, shown)
  }

  books = access.books(db, staff, key)
  if books.is_listed() { Summary(db, key, books, now) } else { none }
}

// ## One statement

// An entry, with its note and the name of whoever recorded it.
pub data Line { transfer: Transfer, note: Text, recorded_by: Text }

// `today` is the latest date that an entry can have.
pub data Sheet {
  summary: Summary,
  lines: List<Line>,
  is_closed: Bool,
  is_upcoming: Bool,
  today: time.Date,
  version: StatementVersion,
}

export query sheet(
  staff: Staff,
  zone: ServerZone,
  now: Now,
  db: State,
  event_id: Text,
  business_id: Text,
) -> Sheet {
  claim if succeeds {
    (result.summary.event_id, result.summary.business_id) == (event_id, business_id)
      and is_true(db, now, result.summary)
  }

  books = access.books(db, staff, (event_id, business_id))
  lines = books.ledger.entries.map(entry => {
    remark = access.open_as_fundraiser(staff, entry.remark)
    Line {
      transfer: entry.transfer,
      note: remark.note,
      recorded_by: account.name_of(db, remark.recorded_by),
    }
  })

  Sheet {
    summary: Summary(db, (event_id, business_id), books, now),
    lines,
    is_closed: books.ledger.is_closed,
    is_upcoming: db.is_upcoming(event_id, now),
    today: zone.to_local(now).date,
    version: books.version(event_id, business_id),
  }
}
