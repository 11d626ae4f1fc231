// Mails a business when there's news of its offer or its statement. A mail never has an amount in
// it.
import error
import json { Json }
import smtp
import server/backend { Tx }
import server/jobs
import server/mail
import server/private_rows { Private }
import ./contest { Contest }
import ./mail_settings { Mailer }
import ./offer { Offer, OfferKey, Reason, Status }
import ./sponsorship { Opening }
import ./state { database, State }
import ./terms { Terms }

// What a mail is about. One that `needs_offer` is dropped if the offer has been withdrawn.
pub table Topic | subject: Str                     | needs_offer: Bool {
  offer         | "News of your sponsorship offer" | true
  new_date      | "News of your sponsorship offer" | true
  statement     | "Your statement has changed"     | false
}

// A mail is written as it's sent, so one that was held up doesn't bring old news.
pub data Notice { event_id: Text, business_id: Text, topic: Topic }

// ## The queue
// Its name and its JSON are on disk, and a release has to send what another one has queued.

data Notices {}

Notices is jobs.Queue {
  name = "offer_notices"
  Value = SavedNotice
}

// Only the two functions below know how the topic is saved.
data SavedNotice {
  event_id: Text,
  business_id: Text,
  is_moved: Bool = false,
  is_for_statement: Bool = false,
}

SavedNotice is Json { is_saved = true }

fn Notice.saved(self) -> SavedNotice {
  claim result.notice() == self

  SavedNotice {
    event_id: @event_id,
    business_id: @business_id,
    is_moved: @topic is :new_date,
    is_for_statement: @topic is :statement,
  }
}

fn SavedNotice.notice(self) -> Notice {
  topic: Topic = if @is_for_statement { :statement } else if @is_moved { :new_date } else { :offer }
  Notice { event_id: @event_id, business_id: @business_id, topic }
}

fn queue(edit tx: Tx, key: OfferKey, topic: Topic) {
  Notices {}.add(edit tx, key.1, Notice { event_id: key.0, business_id: key.1, topic }.saved())
}

// ## Who is mailed

// Where an offer stands. A change in this is news.
type Standing =
  | plain(Status)
  | needs_ordinary  // It's waiting, but the trade has no room for its only amount.

table standing_for(status: Status, opening: Opening, has_ordinary: Bool) -> Standing {
  :waiting | :shared | false => :needs_ordinary
  _        | _       | _     => :plain(status)
}

fn standing(db: State, key: OfferKey) -> Standing {
  standing_for(db.status(key), db.opening(key.0, db.trade_of(key)), has_ordinary_amount(db, key))
}

// This is all that the mail knows of an offer's terms, and only their owner is told.
fn has_ordinary_amount(db: State, key: OfferKey) -> Bool {
  saved = db.offers.get(key) else return false
  saved.terms.read(private_rows.read_as(key.1))?.ordinary is not none
}

// Call this after a decision, with the contest as it was before.
pub fn queue_for_decision(db: State, edit tx: Tx, before: Contest) {
  for bid in before.bids {
    was = standing_for(bid.status, before.opening, bid.terms.ordinary is not none)
    key: OfferKey = (before.event_id, bid.business_id)
    if standing(db, key) != was { queue(edit tx, key, :offer) }
  }
}

// A business's offers for upcoming events move with it, which can shut one out or bring one back.
pub fn queue_for_new_trade(db: State, edit tx: Tx, before: State, business_id: Str) {
  for event_id in db.events.all().keys() {
    key: OfferKey = (event_id, business_id)
    if not db.offers.has(key) or not db.is_upcoming(event_id, tx.now) { continue }
    if standing(db, key) != standing(before, key) { queue(edit tx, key, :offer) }
  }
}

// Any mail about an offer says that its event was canceled, so this needs no topic of its own.
pub fn queue_for_cancellation(db: State, edit tx: Tx, event_id: Str) {
  for key in db.offers.all().under(event_id).keys() { queue(edit tx, key, :offer) }
}

pub fn queue_for_new_date(db: State, edit tx: Tx, event_id: Str) {
  for key in db.offers.all().under(event_id).keys() { queue(edit tx, key, :new_date) }
}

// Call this when an entry is recorded or voided.
pub fn queue_for_statement(edit tx: Tx, key: OfferKey) { queue(edit tx, key, :statement) }

// ## Sending

// A business's mails go one at a time, or later news could overtake a mail that's already written.
const in_turn = jobs.Options { max_concurrent_per_owner: 1 }

// Runs until the server stops. `account_mail.send_links` logs what's wrong with the settings.
pub fn send_queued() {
  mailer = mail_settings.mailer() catch _ { return }
  site_url = mail_settings.site_url() catch _ { return }
  Notices {}.run_calls(
    database,
    :one_peer,
    job => send(mailer, site_url, job.value.notice()),
    options: in_turn,
  )
}

// If this fails, it's called again later.
fn send(mailer: Mailer, site_url: Href, notice: Notice) {
  claim never uses private_rows.read_as except [has_ordinary_amount]

  member = database.members().get(notice.business_id) else return
  db = database.state()
  is_withdrawn = not db.offers.has((notice.event_id, notice.business_id))
  if member.disabled or (is_withdrawn and notice.topic.needs_offer) { return }
  address =
    smtp.Address.parse_international(member.name) else fail jobs.give_up(error.other("bad address"))
  (title, news) = write(db, notice, Clock.now())
  link: Href = "{site_url}/events/{notice.event_id}"
  message = smtp.Mail {
    sender: smtp.Mailbox { name: "", address: mailer.sender },
    to: [smtp.Mailbox { name: "", address }],
    subject: notice.topic.subject,
    text: "{title}: {news}\n\n{link}\n",
  }

  with mail.Transport = mailer.relay { jobs.require_sent(mail.try_send("", message)) }
}

// Returns the event's title, and the news.
fn write(db: State, notice: Notice, now: Moment) -> (Text, Text) {
  event = db.events.get(notice.event_id) else panic("events are never removed")
  stage = event.stage(now)
  news: Text = match notice.topic {
    :statement => "Your statement for this event has changed."
    _ if stage is :canceled => "We're sorry to say that this event has been canceled."
    :new_date => "This event has moved to {event.details.date}."
    :offer => news_of(standing(db, (notice.event_id, notice.business_id)), stage is :upcoming)
  }

  (event.details.title, news)
}

table news_of(standing: Standing, is_upcoming: Bool) -> Str {
  :plain(:accepted(:exclusive))       | _     => "Thank you! You're the only sponsor from your trade."
  :plain(:accepted(:ordinary))        | _     => "Thank you! We've accepted your ordinary offer."
  :plain(:declined)                   | _     => "Thank you for your offer, but we've declined it."
  :plain(:shut_out)                   | _     => "Another business is now the only sponsor from your trade."
  :plain(:waiting)                    | true  => "Your offer is waiting for a decision again. You aren't a sponsor for now."
  :needs_ordinary                     | true  => "Your trade has a sponsor, so only an ordinary amount can now be accepted. You may change your offer."
  :plain(:waiting) or :needs_ordinary | false => "This event is over, and your offer wasn't accepted."
}

// ## Privacy

// The news is the same whatever any offer's amounts are, and for whichever reason it was declined.
// Only whether the business itself offered an ordinary amount can matter. Nothing calls this.
pub fn news_hides_secrets(
  edit db: State,
  notice: Notice,
  now: Moment,
  key: OfferKey,
  other: Terms,
  reason: Reason,
) -> Bool fails nothing {
  claim result

  saved = db.offers.get(key) else return true
  is_own = key == (notice.event_id, notice.business_id)
  if is_own and has_ordinary_amount(db, key) != (other.ordinary is not none) { return true }
  before = write(db, notice, now)
  db.offers.put(key, Offer {
    ..saved,
    terms: Private(key.1, other),
    declined_as: saved.declined_as.map(_ => reason),
  })

  before == write(db, notice, now)
}
