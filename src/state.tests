// These tests break each rule on purpose. The mutations never do, so nothing else would notice if a
// rule were weakened or removed.
import server/private_rows { Private }
import ./helpers { details_for }
import ./ledger { Direction, Entry, Remark, Transfer }
import ./offer { Reason }
import ./sponsorship { Sponsorship }
import ./terms { Amount, Kind, Terms }

const the_server = ""  // It makes its own changes for no user.

fn fair() -> Event {
  Event { details: details_for("Fair"), ends_at: Moment.epoch() + 24h }
}

fn offer_by(owner: Str, ordinary: Amount = 100) -> Offer {
  Offer { terms: Private(owner, Terms { ordinary, exclusive: 900 }), made_at: Moment.epoch() }
}

fn sponsor(edit db: State, id: Str, trade_id: Str, kind: Kind, event_id: Str = "fair") {
  db.sponsorships.put((event_id, id), Sponsorship { trade_id, kind, accepted_by: "fay" })
  db.passed_up.put((trade_id, event_id), Private("fundraisers", 100))
}

// Rye and Bun are bakers, Tort and Writ are lawyers, and all four have made offers for the fair.
// Tort is each event's only lawyer.
fn sample_state() -> State {
  var sample = State {}
  sample.trades.insert("baking", "Baking")
  sample.trades.insert("law", "Law")
  sample.businesses.insert("rye", Business { name: "Rye", trade_id: "baking" })
  sample.businesses.insert("bun", Business { name: "Bun", trade_id: "baking" })
  sample.businesses.insert("tort", Business { name: "Tort", trade_id: "law" })
  sample.businesses.insert("writ", Business { name: "Writ", trade_id: "law" })
  sample.events.insert("fair", fair())
  sample.events.insert("over", Event { ..fair(), ends_at: Moment.epoch() })
  sample.events.insert("canceled", Event { ..fair(), is_canceled: true })
  for id in ["rye", "bun", "writ"] { sample.offers.insert(("fair", id), offer_by(id)) }
  for event_id in ["fair", "over", "canceled"] {
    sample.offers.insert((event_id, "tort"), offer_by("tort"))
    sponsor(edit sample, "tort", "law", :exclusive, event_id)
  }

  sample
}

// Names the first rule that `user_id` breaks by this edit to the sample. Only Fay is a fundraiser.
fn broken_rule(user_id: Str, make_edit: fn(edit State), before: State = sample_state()) -> Text? {
  role = if user_id == "fay" { Role.fundraiser } else { Role.business }
  var after = copy before, tx = saved_state.fake_tx(user_id, Moment.epoch(), role.rank())
  make_edit(edit after)
  saved_state.run_rules(before, after, edit tx)
  tx.broken_rule.map(broken => "{broken.text()}")
}

fn is_allowed(user_id: Str, make_edit: fn(edit State)) -> Bool {
  broken_rule(user_id, make_edit) is none
}

// This takes some words of the rule, so that another rule's refusal can't stand in for it.
fn breaks(
  rule: Str,
  user_id: Str,
  make_edit: fn(edit State),
  before: State = sample_state(),
) -> Bool {
  broken_rule(user_id, make_edit, before) is some(name) and name.contains(rule)
}

test "only a fundraiser can set someone else's name" {
  expect is_allowed(each("ann", "fay"), db => db.names.put("ann", "Ann"))
  expect breaks("else's name", "bo", db => db.names.put("ann", "Ann"))
}

test "only a fundraiser can change the list of trades" {
  expect is_allowed("fay", db => db.trades.put("cakes", "Cakes"))
  expect breaks("list of trades", "rye", db => db.trades.put("cakes", "Cakes"))
}

test "a trade that's in use stays on the list" {
  var before = sample_state()
  before.trades.insert("kites", "Kites")
  expect broken_rule("fay", db => db.trades.remove("kites"), before) is none

  match each("business", "past sponsor", "past offer") {
    "business" => before.businesses.put("rye", Business { name: "Rye", trade_id: "kites" })
    "past sponsor" => sponsor(edit before, "tort", "kites", :exclusive, "over")
    else => before.kept_trades.put(("over", "tort"), "kites")
  }

  expect breaks("stays on the list", "fay", db => db.trades.remove("kites"), before)
  expect broken_rule("fay", db => db.trades.put("kites", "Toys"), before) is none
}

test "only a fundraiser merges a trade, and that's never undone" {
  var before = sample_state()
  before.merged_trades.put("cakes", Moment.epoch())
  expect is_allowed("fay", db => db.merged_trades.put("cakes", Moment.epoch()))
  expect breaks("merges a trade", "rye", db => db.merged_trades.put("cakes", Moment.epoch()))
  expect breaks("never undone", "fay", db => db.merged_trades.remove("cakes"), before)
}

test "no business is in a trade that was merged away" {
  expect breaks("merged away", "fay", db => db.merged_trades.put("baking", Moment.epoch()))

  var before = sample_state()
  before.trades.put("cakes", "Cakes")
  before.merged_trades.put("cakes", Moment.epoch())
  joiner = Business { name: "Sue", trade_id: "cakes" }
  expect breaks("merged away", "sue", db => db.businesses.put("sue", joiner), before)
  expect breaks("merged away", "fay", db => db.businesses.put("rye", joiner), before)
}

test "nothing is put in a trade that isn't on the list" {
  lost = Business { name: "Rye", trade_id: "kites" }
  expect breaks("isn't on the list", "fay", db => db.businesses.put("rye", lost))

  var before = sample_state()
  before.businesses.put("rye", lost)
  before.offers.put(("over", "rye"), offer_by("rye"))
  expect breaks(
    "isn't on the list",
    "fay",
    db => sponsor(edit db, "rye", "kites", :ordinary),
    before,
  )
  expect breaks(
    "isn't on the list",
    "fay",
    db => db.kept_trades.put(("over", "rye"), "kites"),
    before,
  )
}

test "a business registers itself, and then only a fundraiser can change it" {
  lawyers = Business { name: "Sue", trade_id: "law" }
  expect is_allowed("sue", db => db.businesses.put("sue", lawyers))
  expect breaks("registers", "rye", db => db.businesses.put(each("sue", "rye"), lawyers))
  expect breaks("registers", "fay", db => db.businesses.put("fay", lawyers))
  expect is_allowed("fay", db => db.businesses.put("rye", lawyers))
}

test "no account is both a business and a fundraiser, whichever it was first" {
  (role, was_business) = (each(Role.business, Role.fundraiser, Role.admin), each(true, false))
  var tx = saved_state.fake_tx("", Moment.epoch())
  id = members.add_account(edit tx, "sue", members.no_password(), database).id
  members.set_role(edit tx, id, role.rank(), members.allowed_by_app(), database)
  saved_state.act_as(edit tx, id)

  lawyers = Business { name: "Sue", trade_id: "law" }
  var before = sample_state()
  if was_business { before.businesses.put(id, lawyers) }
  var after = copy before
  after.businesses.put(id, lawyers)
  saved_state.run_rules(before, after, edit tx)

  if role is :business {
    expect tx.broken_rule is none
  } else {
    rule = if was_business { "never becomes a fundraiser" } else { "never gets a business" }
    expect tx.broken_rule is some(broken) and "{broken.text()}".contains(rule)
  }
}

test "only a fundraiser can post or change an event" {
  expect is_allowed("fay", db => db.events.put("gala", fair()))
  expect breaks("post", "rye", db => db.events.put("gala", fair()))
  expect breaks("post", "rye", db => db.events.put("fair", Event { ..fair(), is_canceled: true }))
}

test "the server itself can move an upcoming event's end, and nothing else" {
  later = Event { ..fair(), ends_at: fair().ends_at + 6h }
  expect is_allowed(the_server, db => db.events.put("fair", later))
  expect breaks("post", "rye", db => db.events.put("fair", later))
  expect breaks("post", the_server, db => db.events.put("gala", later))
  expect breaks("post", the_server, db => db.events.put("fair", Event {
    ..later,
    is_canceled: true,
  }))

  expect breaks("post", the_server, db => db.events.put("fair", Event {
    ..later,
    details: details_for("Gala"),
  }))

  expect breaks("once it's over", the_server, db => db.events.put("over", later))
  expect breaks("once it's over", the_server, db => db.events.put("canceled", Event {
    ..later,
    is_canceled: true,
  }))
}

test "no event or business is ever removed" {
  expect breaks("ever removed", "fay", db => db.events.remove("fair"))
  expect breaks("ever removed", "fay", db => db.businesses.remove("rye"))
}

test "nothing about an event changes once it's over or canceled" {
  id = each("over", "canceled")
  expect breaks("once it's over", "fay", db => db.events.put(id, fair()))
  expect breaks("once it's over", "rye", db => db.offers.put((id, "rye"), offer_by("rye")))
  expect breaks(
    "once it's over",
    "fay",
    db => sponsor(edit db, "rye", "baking", :ordinary, event_id: id),
  )
}

test "a past event's sponsor can't be released" {
  id = each("over", "canceled")
  expect breaks("once it's over", "fay", db => db.sponsorships.remove((id, "tort")))
}

test "a past event's line in the report can't be added or removed" {
  id = each("over", "canceled")
  expect breaks(
    "once it's over",
    "fay",
    db => db.passed_up.put(("baking", id), Private("fundraisers", 5)),
  )
  expect breaks("once it's over", "fay", db => db.passed_up.remove(("law", id)))
}

test "an offer stays in its trade once its event is over or canceled, and only then" {
  key: OfferKey = (each("over", "canceled"), "rye")
  lawyers = Business { name: "Rye", trade_id: "law" }
  var before = sample_state()
  before.offers.put(key, offer_by("rye"))
  expect breaks("stays in", "fay", db => db.businesses.put("rye", lawyers), before)
  expect breaks("stays in", "fay", db => db.kept_trades.put(key, "law"), before)
  expect breaks("stays in", "fay", db => db.kept_trades.put(("fair", "rye"), "baking"), before)
  expect broken_rule("fay", db => {
    db.kept_trades.put(key, "baking")
    db.businesses.put("rye", lawyers)
  }, before) is none

  before.kept_trades.put(key, "baking")
  expect breaks("stays in", "fay", db => db.kept_trades.put(key, "law"), before)
  expect breaks("stays in", "fay", db => db.kept_trades.remove(key), before)
}

test "nobody but the business sets its amounts" {
  expect is_allowed("rye", db => db.offers.put(("fair", "rye"), offer_by("rye", ordinary: 5)))
  expect breaks("its amounts", "rye", db => db.offers.put(("fair", "rye"), offer_by("bun")))
  declined = Offer { ..offer_by("rye"), declined_as: each(Reason.all) }
  expect is_allowed("fay", db => db.offers.put(("fair", "rye"), declined))
  expect breaks("its amounts", "bun", db => db.offers.put(("fair", "rye"), declined))

  other = each("bun", "fay")
  expect breaks(
    "its amounts",
    other,
    db => db.offers.put(("fair", "rye"), offer_by("rye", ordinary: 5)),
  )
  expect breaks("its amounts", other, db => db.offers.remove(("fair", "rye")))
}

test "only a fundraiser picks sponsors, each in its own trade" {
  expect is_allowed("fay", db => sponsor(edit db, "rye", "baking", :exclusive))
  expect breaks("picks sponsors", "rye", db => sponsor(edit db, "rye", "baking", :exclusive))
  expect breaks("picks sponsors", "writ", db => db.sponsorships.remove(("fair", "tort")))
  expect breaks("picks sponsors", "fay", db => sponsor(edit db, "writ", "baking", :ordinary))
}

test "nobody changes an offer once it's accepted" {
  expect breaks(
    "once it's accepted",
    "tort",
    db => db.offers.put(("fair", "tort"), offer_by("tort", ordinary: 5)),
  )
  expect breaks("once it's accepted", "tort", db => db.offers.remove(("fair", "tort")))
}

test "a sponsor keeps its trade until the event is over" {
  baker = Business { name: "Tort", trade_id: "baking" }
  expect breaks("keeps its trade", "fay", db => db.businesses.put("tort", baker))
}

test "a sponsor's upcoming event is found among those that are over or canceled" {
  var db = sample_state()
  for id in ["canceled", "over"] { sponsor(edit db, "rye", "baking", :ordinary, event_id: id) }
  expect not db.sponsors_upcoming_event("rye", Moment.epoch())
  sponsor(edit db, "rye", "baking", :ordinary)
  expect db.sponsors_upcoming_event("rye", Moment.epoch())
  expect not db.sponsors_upcoming_event("rye", fair().ends_at)
}

test "an exclusive sponsor never shares an event with another from its trade" (
  first: Kind,
  second: Kind,
) {
  expect breaks("never shares", "fay", db => sponsor(edit db, "writ", "law", first))
  can_share = is_allowed("fay", db => {
    sponsor(edit db, "rye", "baking", first)
    sponsor(edit db, "bun", "baking", second)
  })

  expect can_share == (first is :ordinary and second is :ordinary)
}

test "only a fundraiser records what was passed up, and it isn't rewritten" {
  figure = Private("fundraisers", 5)
  expect is_allowed("fay", db => {
    sponsor(edit db, "rye", "baking", :ordinary)
    db.passed_up.put(("baking", "fair"), figure)
  })

  expect breaks("records", "rye", db => db.passed_up.put(("baking", "fair"), figure))
  expect breaks("records", "fay", db => db.passed_up.put(("law", "fair"), figure))
}

test "a sponsor has an offer that isn't declined, with the kind of amount that was accepted" {
  declined = Offer { ..offer_by("tort"), declined_as: each(Reason.all) }
  expect breaks("once it's accepted", "fay", db => db.offers.put(("fair", "tort"), declined))

  kind = each(Kind.ordinary, Kind.exclusive)
  other_kind_only = if kind is :ordinary { Terms { exclusive: 9 } } else { Terms { ordinary: 9 } }
  offer: Offer? = each(
    none,
    some(Offer { ..offer_by("rye"), declined_as: :not_this_time }),
    some(Offer { ..offer_by("rye"), declined_as: :not_suitable }),
    some(Offer { ..offer_by("rye"), terms: Private("rye", other_kind_only) }),
  )

  var before = sample_state()
  before.offers.remove(("fair", "rye"))
  if offer is some(saved) { before.offers.put(("fair", "rye"), saved) }
  broken = broken_rule("fay", db => sponsor(edit db, "rye", "baking", kind), before)
  expect broken?.contains("has an offer") == true
}

test "what was passed up is on record for just the contests that have a sponsor" {
  figure = Private("fundraisers", 5)
  expect breaks("on record", "fay", db => db.passed_up.put(("baking", "fair"), figure))
  expect breaks("on record", "fay", db => db.passed_up.remove(("law", "fair")))
  expect breaks("on record", "fay", db => db.sponsorships.remove(("fair", "tort")))
  expect breaks("on record", "fay", db => {
    sponsor(edit db, "rye", "baking", :ordinary)
    db.passed_up.remove(("baking", "fair"))
  })

  expect is_allowed("fay", db => {
    db.sponsorships.remove(("fair", "tort"))
    db.passed_up.remove(("law", "fair"))
  })
}

// ## Ledgers

fn entry(direction: Direction, amount: Amount, is_void: Bool = false) -> Entry {
  Entry {
    transfer: Transfer { direction, amount, date: fair().details.date, is_void },
    remark: Private("fundraisers", Remark { note: "", recorded_by: "fay" }),
  }
}

// Saves the next revision of Tort's ledger.
fn save_ledger(edit db: State, event_id: Str, entries: List<Entry>, is_closed: Bool = false) {
  revision = if db.ledgers.has((event_id, "tort")) { 2 } else { 1 }
  db.ledgers.put((event_id, "tort"), Private("tort", Ledger { entries, is_closed, revision }))
}

fn state_with_ledger(event_id: Str, entries: List<Entry>, is_closed: Bool = false) -> State {
  var sample = sample_state()
  save_ledger(edit sample, event_id, entries, is_closed)
  sample
}

test "only a fundraiser changes a ledger, and each change is a new revision" {
  (id, paid) = (each("fair", "over", "canceled"), entry(:payment, 100))
  expect is_allowed("fay", db => save_ledger(edit db, id, [paid]))
  expect breaks("changes a ledger", each("tort", "rye"), db => save_ledger(edit db, id, [paid]))

  uncounted = Private("tort", Ledger { entries: [paid, paid], revision: 1 })
  before = state_with_ledger(id, [paid])
  expect breaks("new revision", "fay", db => db.ledgers.put((id, "tort"), uncounted), before)
  expect breaks("new revision", "fay", db => db.ledgers.remove((id, "tort")), before)
}

test "no entry is lost, or changed except by voiding" {
  (first, void) = (entry(:payment, 100), entry(:payment, 50, is_void: true))
  before = state_with_ledger("fair", [first, void])
  expect broken_rule("fay", db => save_ledger(edit db, "fair", [first.voided(), void]), before)
    is none
  expect broken_rule("fay", db => save_ledger(edit db, "fair", [first, void, first]), before)
    is none

  reworded = Entry {
    ..first,
    remark: Private("fundraisers", Remark { note: "!", recorded_by: "fay" }),
  }

  changes: List<List<Entry>> = [
    [first],
    [void, first],
    [entry(:payment, 101), void],
    [entry(:payment, 101, is_void: true), void],
    [reworded, void],
    [first, entry(:payment, 50)],
  ]
  for entries in changes {
    expect breaks("no entry is lost", "fay", db => save_ledger(edit db, "fair", entries), before)
  }
}

test "a statement isn't closed before its event is over or canceled, and then its entries are fixed" {
  (id, paid) = (each("over", "canceled"), entry(:payment, 10))
  expect is_allowed("fay", db => save_ledger(edit db, id, [], is_closed: true))
  expect breaks("isn't closed", "fay", db => save_ledger(edit db, "fair", [], is_closed: true))

  (before, stays_closed) = (state_with_ledger(id, [paid], is_closed: true), each(true, false))
  expect broken_rule("fay", db => save_ledger(edit db, id, [paid]), before) is none
  expect breaks(
    "are fixed",
    "fay",
    db => save_ledger(edit db, id, [paid, paid], stays_closed),
    before,
  )
  expect breaks(
    "are fixed",
    "fay",
    db => save_ledger(edit db, id, [paid.voided()], stays_closed),
    before,
  )
}

test "a ledger belongs to its business, and its refunds never exceed its payments" {
  (paid, refund) = (entry(:payment, 100), entry(:refund, 100))
  expect is_allowed("fay", db => save_ledger(edit db, "fair", [paid, refund]))
  expect breaks("never exceed", "fay", db => save_ledger(edit db, "fair", [
    paid,
    entry(:refund, 101),
  ]))
  expect breaks("never exceed", "fay", db => save_ledger(edit db, "fair", [paid.voided(), refund]))

  ryes = Private("rye", Ledger { entries: [paid], revision: 1 })
  expect breaks("belongs to", "fay", db => db.ledgers.put(("fair", "tort"), ryes))
}
