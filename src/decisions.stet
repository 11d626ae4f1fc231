// How fundraisers decide on offers. Each decision brings the version of the contest that they saw,
// and is refused if anything in it has changed since.
import calls { Seen }
import server/backend { Staff, Tx }
import server/private_rows { Private }
import ./access
import ./business_mail
import ./contest { Contest, ContestVersion }
import ./offer { OfferKey, Reason }
import ./promises
import ./sponsors
import ./sponsorship { ContestKey }
import ./state { State }
import ./terms { Kind }

export mutation accept(
  staff: Staff,
  edit db: State,
  edit tx: Tx,
  seen: Seen<ContestVersion>,
  business_id: Text,
  kind: Kind,
) {
  claim if succeeds { promises.accepts_only_what_was_shown(old db, db, seen.value) }
  claim if succeeds {
    promises.records_what_was_passed_up(old db, db, seen.value, kind)
  }

  // It accepts the amount that was asked for, and nobody else's.
  spec key = (seen.value.event_id, business_id)
  claim if succeeds {
    db.sponsorships.row(key)?.kind == kind
      and db.sponsorships.differs_only_at(old db.sponsorships, key)
  }

  ContestVersion { event_id, trade_id, .. } = seen.value
  _ = access.upcoming_event(db, event_id, tx.now)

  // This comes before `unchanged`, so that whoever loses a race is told just what happened.
  sponsors.check_room(db, event_id, trade_id, kind)
  current = unchanged(db, staff, seen)
  bid = bid_in(current, business_id)
  if bid.status is :declined {
    fail calls.invalid("That offer was declined. Reconsider it first.")
  }

  if bid.terms.amount(kind) is none {
    fail calls.invalid("That business hasn't made that kind of offer.")
  }

  record_passed_up(edit db, current, kind)
  sponsors.add(edit db, tx, (event_id, business_id), trade_id, kind)
  business_mail.queue_for_decision(db, edit tx, current)
}

// Accepts each ordinary offer that's waiting, in one change.
export mutation accept_all_ordinary(
  staff: Staff,
  edit db: State,
  edit tx: Tx,
  seen: Seen<ContestVersion>,
) {
  claim if succeeds { promises.accepts_only_what_was_shown(old db, db, seen.value) }
  claim if succeeds {
    promises.records_what_was_passed_up(old db, db, seen.value, :ordinary)
  }

  claim every key: OfferKey {
    if succeeds and (old db).sponsorships.row(key) is none {
      db.sponsorships.row(key)?.kind != :exclusive
    }
  }

  ContestVersion { event_id, trade_id, .. } = seen.value
  _ = access.upcoming_event(db, event_id, tx.now)
  sponsors.check_room(db, event_id, trade_id, :ordinary)
  current = unchanged(db, staff, seen)
  waiting = current.bids.filter(bid => bid.acceptable.has(:ordinary)).map(bid => bid.business_id)
  prove every id in waiting { promises.was_shown(db, (event_id, id), current) }
  if waiting.is_empty() {
    fail calls.invalid("No ordinary offer is waiting in this trade.")
  }

  record_passed_up(edit db, current, :ordinary)
  sponsors.add_ordinary(edit db, tx, event_id, trade_id, waiting)
  prove db.sponsorships.row((event_id, waiting[0]))?.trade_id == trade_id
  prove db.passed_up.row((trade_id, event_id)) is not none
  prove promises.accepts_only_what_was_shown(old db, db, seen.value)
  business_mail.queue_for_decision(db, edit tx, current)
}

// A declined offer is left out of the comparison, until it's reconsidered or revised.
export mutation decline(
  staff: Staff,
  edit db: State,
  edit tx: Tx,
  seen: Seen<ContestVersion>,
  business_id: Text,
  reason: Reason,
) {
  set_declined(staff, edit db, edit tx, seen, business_id, reason)
}

export mutation reconsider(
  staff: Staff,
  edit db: State,
  edit tx: Tx,
  seen: Seen<ContestVersion>,
  business_id: Text,
) {
  set_declined(staff, edit db, edit tx, seen, business_id, none)
}

fn set_declined(
  staff: Staff,
  edit db: State,
  edit tx: Tx,
  seen: Seen<ContestVersion>,
  business_id: Str,
  reason: Reason?,
) {
  _ = access.upcoming_event(db, seen.value.event_id, tx.now)
  current = unchanged(db, staff, seen)
  key: OfferKey = (seen.value.event_id, bid_in(current, business_id).business_id)
  if db.sponsorships.has(key) {
    fail calls.invalid("That offer was accepted. Release it first.")
  }

  if reason is not none and db.offers.get(key)?.declined_as is some(earlier) and earlier != reason {
    fail calls.invalid("That offer was declined for another reason. Reconsider it first.")
  }

  _ = db.offers.update(key, saved => { saved.declined_as = reason })
  business_mail.queue_for_decision(db, edit tx, current)
}

// Undoes an acceptance. The offer is then waiting again.
export mutation release(
  staff: Staff,
  edit db: State,
  edit tx: Tx,
  seen: Seen<ContestVersion>,
  business_id: Text,
) {
  spec released = (seen.value.event_id, business_id)
  claim if succeeds {
    db.sponsorships.row(released) is none
      and db.sponsorships.differs_only_at(old db.sponsorships, released)
  }

  _ = access.upcoming_event(db, seen.value.event_id, tx.now)
  current = unchanged(db, staff, seen)
  key: OfferKey = (seen.value.event_id, bid_in(current, business_id).business_id)
  if not db.sponsorships.has(key) { fail calls.invalid("That business isn't a sponsor.") }
  prove db.sponsorships.row(key)?.trade_id == seen.value.trade_id
  db.sponsorships.remove(key)

  ContestVersion { event_id, trade_id, .. } = seen.value
  if db.sponsorships.count_by(it => it.contest, (trade_id, event_id)) == 0 {
    db.passed_up.remove((trade_id, event_id))
  }

  business_mail.queue_for_decision(db, edit tx, current)
}

// A trade's first sponsor rules out the other kind of offer. The report needs what that came to.
fn record_passed_up(edit db: State, current: Contest, chosen: Kind) {
  key: ContestKey = (current.trade_id, current.event_id)
  if db.passed_up.has(key) { return }
  db.passed_up.put(key, Private("fundraisers", current.passed_up_by(chosen)))
}

// Returns the contest as it's saved, if that's just as the fundraiser saw it.
fn unchanged(db: State, staff: Staff, seen: Seen<ContestVersion>) -> Contest {
  claim if succeeds { promises.stands_for(seen.value, result) }
  claim if succeeds {
    promises.are_the_offers(db, result.event_id, result.trade_id, result.bids)
  }

  ContestVersion { event_id, trade_id, .. } = seen.value
  contests = contest.all_for(db, staff, event_id)
  current = contests.first_where(it => it.trade_id == trade_id)
    else fail calls.not_found("This trade no longer has any offers.")
  seen.check_unchanged(
    current.version,
    message: "This trade's offers have just changed. Look them over, and decide again.",
  )
  current
}

fn bid_in(current: Contest, business_id: Str) -> contest.Bid {
  current.bids.first_where(it => it.business_id == business_id)
    else fail calls.not_found("That business has no offer in this trade.")
}
