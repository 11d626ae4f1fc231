// How fundraisers decide on offers. Each decision brings the contest as they saw it, and is refused
// if anything in it has changed since.
import calls { Seen }
import server/backend { Staff, Tx }
import server/private_rows { Private }
import ./access
import ./contest { Contest }
import ./offer { OfferKey }
import ./offer_mail
import ./sponsorship { ContestKey, Sponsorship }
import ./state { State }
import ./terms { Kind }

export mutation accept(
  staff: Staff,
  edit db: State,
  edit tx: Tx,
  seen: Seen<Contest>,
  business_id: Text,
  kind: Kind,
) {
  Contest { event_id, trade_id, .. } = seen.value
  _ = access.upcoming_event(db, event_id, tx.now)

  // This comes before `unchanged`, so that whoever loses a race is told just what happened.
  check_room(db, event_id, trade_id, kind)
  current = unchanged(db, staff, seen)
  bid = bid_in(current, business_id)
  if bid.status is :declined {
    fail calls.invalid("That offer was declined. Reconsider it first.")
  }

  if bid.terms.amount(kind) is none {
    fail calls.invalid("That business hasn't made that kind of offer.")
  }

  record_passed_up(edit db, current, kind)
  add_sponsor(edit db, tx, (event_id, business_id), kind)
  offer_mail.queue_for_decision(db, edit tx, current)
}

// Accepts each ordinary offer that's waiting, in one change.
export mutation accept_all_ordinary(
  staff: Staff,
  edit db: State,
  edit tx: Tx,
  seen: Seen<Contest>,
) {
  Contest { event_id, trade_id, .. } = seen.value
  _ = access.upcoming_event(db, event_id, tx.now)
  check_room(db, event_id, trade_id, :ordinary)
  current = unchanged(db, staff, seen)
  waiting = current.bids.filter(bid => bid.acceptable.has(:ordinary))
  if waiting.is_empty() {
    fail calls.invalid("No ordinary offer is waiting in this trade.")
  }

  record_passed_up(edit db, current, :ordinary)
  for bid in waiting {
    invariant has_only_gained_sharers(old db, db, event_id)

    add_sponsor(edit db, tx, (event_id, bid.business_id), :ordinary)
  }

  offer_mail.queue_for_decision(db, edit tx, current)
}

// A declined offer is left out of the comparison, until it's reconsidered or revised.
export mutation set_declined(
  staff: Staff,
  edit db: State,
  edit tx: Tx,
  seen: Seen<Contest>,
  business_id: Text,
  is_declined: Bool,
) {
  _ = access.upcoming_event(db, seen.value.event_id, tx.now)
  current = unchanged(db, staff, seen)
  key: OfferKey = (seen.value.event_id, bid_in(current, business_id).business_id)
  if db.sponsorships.has(key) {
    fail calls.invalid("That offer was accepted. Release it first.")
  }

  _ = db.offers.update(key, saved => { saved.is_declined = is_declined })
  offer_mail.queue_for_decision(db, edit tx, current)
}

// Undoes an acceptance. The offer is then waiting again.
export mutation release(
  staff: Staff,
  edit db: State,
  edit tx: Tx,
  seen: Seen<Contest>,
  business_id: Text,
) {
  _ = access.upcoming_event(db, seen.value.event_id, tx.now)
  current = unchanged(db, staff, seen)
  key: OfferKey = (seen.value.event_id, bid_in(current, business_id).business_id)
  if not db.sponsorships.has(key) { fail calls.invalid("That business isn't a sponsor.") }
  db.sponsorships.remove(key)

  Contest { event_id, trade_id, .. } = seen.value
  if db.opening(event_id, trade_id) is :open { db.passed_up.remove((trade_id, event_id)) }
  offer_mail.queue_for_decision(db, edit tx, current)
}

// Each new sponsorship is for this event, and is in the business's trade, which nobody has taken.
spec fn has_only_gained_sharers(before: State, after: State, event_id: Str) -> Bool {
  every key: OfferKey {
    identical(after.sponsorships.row(key), before.sponsorships.row(key))
      or (key.0 == event_id
        and after.sponsorships.row(key) is some(added)
        and added.trade_id == after.businesses.row(key.1)?.trade_id
        and after.sponsorships.rows_with(it => it.exclusive, (added.trade_id, key.0)).size() == 0)
  }
}

fn add_sponsor(edit db: State, tx: Tx, key: OfferKey, kind: Kind) {
  // If the new sponsor has a rival at the event, then neither of them is exclusive. Unlike the rule
  // and the check, this doesn't rely on the table's indexes.
  claim every rival_id: Text {
    if succeeds
        and rival_id != key.1
        and db.sponsorships.row((key.0, rival_id)) is some(rival)
        and rival.trade_id == db.businesses.row(key.1)?.trade_id {
      rival.kind is :ordinary and db.sponsorships.row(key)?.kind == :ordinary
    }
  }

  trade_id = access.business(db, key.1).trade_id
  if db.sponsorships.has(key) { fail calls.invalid("That offer has already been accepted.") }
  check_room(db, key.0, trade_id, kind)
  db.sponsorships.put(key, Sponsorship { trade_id, kind, accepted_by: tx.user_id })
}

// A trade's first sponsor rules out the other kind of offer. The report needs what that came to.
fn record_passed_up(edit db: State, current: Contest, chosen: Kind) {
  key: ContestKey = (current.trade_id, current.event_id)
  if db.passed_up.has(key) { return }
  other = if chosen is :exclusive { Kind.ordinary } else { Kind.exclusive }
  db.passed_up.put(key, Private("fundraisers", current.comparison.raised_by(other)))
}

fn check_room(db: State, event_id: Str, trade_id: Str, kind: Kind) {
  opening = db.opening(event_id, trade_id)
  if opening.admits(kind) { return }
  if opening is :taken {
    fail calls.invalid(
      "This trade already has an exclusive sponsor, so nobody else can be accepted."
    )
  }

  fail calls.invalid("This trade already has a sponsor, so nobody else can be its only one.")
}

// Returns the contest as it's saved, if that's just as the fundraiser saw it.
fn unchanged(db: State, staff: Staff, seen: Seen<Contest>) -> Contest {
  Contest { event_id, trade_id, .. } = seen.value
  contests = contest.all_for(db, staff, event_id)
  current = contests.first_where(it => it.trade_id == trade_id)
    else fail calls.not_found("This trade no longer has any offers.")
  seen.check_unchanged(
    current,
    message: "This trade's offers have just changed. Look them over, and decide again.",
  )
  current
}

fn bid_in(current: Contest, business_id: Str) -> contest.Bid {
  current.bids.first_where(it => it.business_id == business_id)
    else fail calls.not_found("That business has no offer in this trade.")
}
