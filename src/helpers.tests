// Every helper that more than one file of tests uses, apart from `play` in main.tests.
//
// `Server.FILE.NAME(…)` makes the call that the page would. A client's `send` sends it and returns
// the result, or fails as it would on the page. `post_call` returns the whole reply.
import calls { Edit, ExportCall, Seen }
import tasks
import test_tabs { BrowserTab, css }
import time
import server/scenarios {
  Checkpoint, Reply, TestClient, anonymous, as_user, becomes_true, checkpoint, last_as_reply, wait,
}
import ../share/joining { anyone_may_join }
import ./account
import ./board
import ./bookkeeping { Slip }
import ./business { BusinessName }
import ./businesses { DirectoryRow, Registration }
import ./contest { ContestVersion }
import ./decisions
import ./desk
import ./event { Details, Title }
import ./events
import ./ledger { Memo }
import ./merging { Plan }
import ./money { Sheet }
import ./offer { Reason }
import ./offers
import ./people
import ./profile
import ./reset
import ./roles { Role }
import ./statement { Balance, StatementVersion }
import ./terms { Amount, Kind, Note, Terms }
import ./trades { Trade }

// ## Races

// Has each client send its call at the same time, in many orders, and returns their replies.
pub fn race(sent: [(TestClient, ExportCall<()>)]) -> List<Reply> {
  simulate(only: [], () => tasks.map_index(sent.size, i => sent[i].0.post_call(sent[i].1)))
}

// ## Accounts

pub fn joined(name: Str) -> TestClient {
  if not anyone_may_join { return invited(name).0 }
  since = checkpoint()
  _ = post_join(name, none)
  as_user(name).with_login(post_join(name, mailed_code(name, since)))
}

pub fn post_join(name: Str, code: Text?) -> Reply {
  anonymous().post_call(Server.account.join(name, "{name}@example.com", "a-password", code))
}

// Returns the code in the newest mail to them, which starts with that or with a link that ends in
// it.
pub fn mailed_code(name: Str, since: Checkpoint) -> Text {
  to_them: Text = "MAIL {name.lower_ascii()}@example.com"
  expect becomes_true(20s, () => not since.outgoing_calls(to_them).is_empty())
  line = copy last_as_reply(since.outgoing_calls(to_them)).body.lines()[0]
  Text(line.cut('#').1 else line)
}

// The settings in `play` add an admin, who is `signed_in("admin")`.
pub fn signed_in(name: Str) -> TestClient {
  signing_in = Server.account.sign_in("{name}@example.com", "a-password")
  as_user(name).with_login(anonymous().post_call(signing_in))
}

pub fn sign_in_by_form(tab: BrowserTab, name: Str, password: Str) {
  tab.type("Email", "{name}@example.com")
  tab.type("Password", password)
  tab.click("Sign in")
}

// Returns someone whom the admin has invited, and their account's id.
pub fn invited(name: Str, role: Role = :business) -> (TestClient, Text) {
  (admin, since) = (signed_in("admin"), checkpoint())
  admin.send(Server.people.invite(name, "{name}@example.com", role))
  anonymous().send(Server.reset.set_password(mailed_code(name, since), "a-password"))
  (signed_in(name), account_id_of(admin, name))
}

pub fn account_id_of(staff: TestClient, name: Str) -> Text {
  everyone = staff.send(Server.people.list())
  copy (everyone.first_where(it => it.email == "{name}@example.com") else panic("not listed")).id
}

// ## Businesses and trades

pub fn trade_named(client: TestClient, name: Str) -> Trade {
  listed = client.send(Server.trades.list())
  copy (listed.first_where(trade => trade.name == name) else panic("there's no such trade"))
}

// Has someone join, and register a business. Their account has the same name by default, so give
// another if that one can't be in an email address.
pub fn registered(name: BusinessName, trade: Str, account: Text? = none) -> TestClient {
  client = joined(account else name)
  client.send(Server.profile.register(Registration {
    name,
    trade_id: trade_named(client, trade).id,
  }))

  client
}

pub fn directory_row(fundraiser: TestClient, name: Str) -> DirectoryRow {
  rows = fundraiser.send(Server.businesses.list())
  copy (rows.first_where(it => it.business.name == name) else panic("it isn't listed"))
}

pub fn business_id_of(fundraiser: TestClient, name: Str) -> Text {
  directory_row(fundraiser, name).id
}

pub fn move_to_trade(fundraiser: TestClient, name: Str, trade: Str) {
  row = directory_row(fundraiser, name)
  moved = Registration { ..row.business, trade_id: trade_named(fundraiser, trade).id }
  _ = fundraiser.send(Server.businesses.correct(row.id, Edit.of(row.business, moved)))
}

pub fn plan_for(
  fundraiser: TestClient,
  duplicate: Str = "Patisserie",
  kept: Str = "Baking",
) -> Plan {
  (duplicate_id, kept_id) =
    (trade_named(fundraiser, duplicate).id, trade_named(fundraiser, kept).id)
  fundraiser.send(Server.merging.plan(duplicate_id, kept_id))
}

// The call that would confirm a merge which the fundraiser was shown just now.
pub fn confirming(
  fundraiser: TestClient,
  duplicate: Str = "Patisserie",
  kept: Str = "Baking",
) -> ExportCall<()> {
  Server.merging.merge(Seen.of(plan_for(fundraiser, duplicate, kept)))
}

pub fn merge_trades(fundraiser: TestClient, duplicate: Str = "Patisserie", kept: Str = "Baking") {
  fundraiser.send(confirming(fundraiser, duplicate, kept))
}

// ## Events

// A scene starts on 2027-03-01 just after 09:00 UTC, and an event is on March 3 unless it's given
// another date. These are how long a scene then has to wait.
pub const until_the_last_hour = 62h
pub const until_after_the_event = 72h

pub fn details_for(title: Title, date: Str = "2027-03-03") -> Details {
  day = time.Date.parse(date) else panic("that's a date")
  Details { title, date: day, place: "Town Hall", about: "", goal: 2_000 }
}

// Posts an event that's two days away, and returns its id.
pub fn post_event(title: Title) -> Text {
  signed_in("admin").send(Server.events.post(details_for(title)))
}

pub fn cancel_event(fundraiser: TestClient, event_id: Str) {
  listing = fundraiser.send(Server.board.event(event_id)).listing
  fundraiser.send(Server.events.cancel(Seen.of(listing)))
}

// ## Offers and decisions

pub fn make_offer(
  business: TestClient,
  event_id: Str,
  ordinary: Amount? = none,
  exclusive: Amount? = none,
  note: Note = "",
) {
  business.send(Server.offers.make(event_id, Terms { ordinary, exclusive, note }))
}

// Registers a business, and has it make an offer.
pub fn bidder(
  event_id: Str,
  name: BusinessName,
  trade: Str,
  ordinary: Amount? = none,
  exclusive: Amount? = none,
) -> TestClient {
  client = registered(name, trade)
  make_offer(client, event_id, ordinary, exclusive)
  client
}

// Returns the version of the contest that a business is in, and its id.
pub fn find_bidder(
  fundraiser: TestClient,
  event_id: Str,
  name: Str,
) -> (Seen<ContestVersion>, Text) {
  for shown in fundraiser.send(Server.desk.contests(event_id)) {
    for bid in shown.bids {
      if bid.name == name { return (Seen.of(shown.version), bid.business_id) }
    }
  }

  panic("that business has made no offer")
}

// The call that Accept would send from the fundraiser's screen as it is now.
pub fn accepting(fundraiser: TestClient, event_id: Str, name: Str, kind: Kind) -> ExportCall<()> {
  (seen, id) = find_bidder(fundraiser, event_id, name)
  Server.decisions.accept(seen, id, kind)
}

pub fn decline_offer(
  fundraiser: TestClient,
  event_id: Str,
  name: Str,
  reason: Reason = :not_suitable,
) {
  (seen, id) = find_bidder(fundraiser, event_id, name)
  fundraiser.send(Server.decisions.decline(seen, id, reason))
}

pub fn release_sponsor(fundraiser: TestClient, event_id: Str, name: Str) {
  (seen, id) = find_bidder(fundraiser, event_id, name)
  fundraiser.send(Server.decisions.release(seen, id))
}

// ## Events that scenes start from

// Returns an event with offers from two bakeries, and the first of those.
pub fn fair_with_two_bakeries() -> (Text, TestClient) {
  fair = post_event("Fair")
  rye = bidder(fair, "Rye", "Baking", ordinary: 300, exclusive: 900)
  _ = bidder(fair, "Bun", "Baking", ordinary: 200, exclusive: 400)
  (fair, rye)
}

// Returns an event, and Rye, which offers $300 or an exclusive $700. Bun offers an ordinary $250.
pub fn fair_with_rye_as(kind: Kind) -> (Text, TestClient) {
  (admin, fair) = (signed_in("admin"), post_event("Fair"))
  rye = bidder(fair, "Rye", "Baking", ordinary: 300, exclusive: 700)
  _ = bidder(fair, "Bun", "Baking", ordinary: 250)
  admin.send(accepting(admin, fair, "Rye", kind))
  (fair, rye)
}

// ## Statements

pub fn sheet_of(fundraiser: TestClient, event_id: Str, name: Str) -> Sheet {
  fundraiser.send(Server.money.sheet(event_id, business_id_of(fundraiser, name)))
}

pub fn balance_of(fundraiser: TestClient, event_id: Str, name: Str) -> Balance {
  sheet_of(fundraiser, event_id, name).summary.statement.balance
}

// Received, Owed and To refund.
pub fn totals_of(fundraiser: TestClient, event_id: Str) -> (Int, Int, Int) {
  shown = fundraiser.send(Server.money.at_event(event_id))
  (shown.received, shown.owed, shown.to_refund)
}

pub fn listed_at(fundraiser: TestClient, event_id: Str) -> List<Text> {
  fundraiser.send(Server.money.at_event(event_id)).summaries.map(it => it.name)
}

// A scene starts on 2027-03-01.
pub fn slip_for(amount: Amount, date: Str = "2027-03-01", note: Memo = "") -> Slip {
  Slip { amount, date: time.Date.parse(date) else panic("that's a date"), note }
}

pub fn seen_by(fundraiser: TestClient, event_id: Str, name: Str) -> Seen<StatementVersion> {
  Seen.of(sheet_of(fundraiser, event_id, name).version)
}

pub fn pay(
  fundraiser: TestClient,
  event_id: Str,
  name: Str,
  amount: Amount,
  is_confirmed: Bool = false,
) {
  seen = seen_by(fundraiser, event_id, name)
  fundraiser.send(Server.bookkeeping.record_payment(seen, slip_for(amount), is_confirmed))
}

pub fn refund(fundraiser: TestClient, event_id: Str, name: Str, amount: Amount) {
  seen = seen_by(fundraiser, event_id, name)
  fundraiser.send(Server.bookkeeping.record_refund(seen, slip_for(amount)))
}

pub fn void_entry(fundraiser: TestClient, event_id: Str, name: Str, place: Int) {
  fundraiser.send(Server.bookkeeping.void(seen_by(fundraiser, event_id, name), place))
}

pub fn close_statement(fundraiser: TestClient, event_id: Str, name: Str) {
  fundraiser.send(Server.bookkeeping.close(seen_by(fundraiser, event_id, name)))
}

pub fn reopen_statement(fundraiser: TestClient, event_id: Str, name: Str) {
  fundraiser.send(Server.bookkeeping.reopen(seen_by(fundraiser, event_id, name)))
}

// ## Mail

// Returns the first line of each mail that they've been sent.
pub fn news_for(name: Str, since: Checkpoint) -> List<Text> {
  wait(10s)
  since.outgoing_calls("MAIL {name}@example.com").map(sent => Text(sent.body.lines()[0]))
}

// ## Screens

// Reads each row of the table that has this label, as in "Rye | $700 | $0".
pub fn rows_of(tab: BrowserTab, label: Str) -> List<Text> {
  table = "table[aria-label={label}]"
  columns = tab.count(css("{table} thead th"))
  tab.texts(css("{table} tbody tr > *")).chunks(columns).map(cells => cells.join(" | "))
}

// Finds something in one trade's card.
pub fn in_card(trade: Str, selector: Str) -> Text { css("article[aria-label={trade}] {selector}") }

pub fn open_statement(fundraiser: TestClient, event_id: Str, name: Str) -> BrowserTab {
  fundraiser.open_tab("/events/{event_id}/statements/{business_id_of(fundraiser, name)}")
}

// `direction` is "payment" or "refund".
pub fn begin_entry(tab: BrowserTab, direction: Str, amount: Str) {
  tab.click("Record a {direction}")
  tab.type("Amount", amount)
}

pub fn save_entry(tab: BrowserTab, direction: Str, amount: Str) {
  begin_entry(tab, direction, amount)
  tab.click("Save {direction}")
}

pub fn badges(tab: BrowserTab) -> List<Text> { tab.texts(css("main > header .badge")) }

// Every notice and refusal that's on the screen.
pub fn warnings(tab: BrowserTab) -> List<Text> {
  tab.texts(css("[role=alert]")).filter(text => not text.is_blank())
}
