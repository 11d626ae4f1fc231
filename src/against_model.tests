// Plays generated steps against the real server and a plain model, and compares the two after each.
import calls { Edit, Seen }
import server/scenarios { Checkpoint, TestClient, checkpoint, move_clock, set_peer, wait }
import ./board { OwnOffer, Sponsor }
import ./business { BusinessName }
import ./businesses
import ./decisions
import ./desk { Totals }
import ./event { Details }
import ./events
import ./helpers {
  cancel_event, close_statement, details_for, find_bidder, merge_trades, move_to_trade, pay, refund,
  registered, reopen_statement, signed_in, until_after_the_event, until_the_last_hour, void_entry,
}
import ./main { play }
import ./model { MenuItem, Model, MoneyAction, MoneyStep, Occasion, Step, Trade, Who, menu }
import ./money
import ./offer { Status }
import ./offers
import ./report { Decision, Tally }
import ./terms { Kind }
import ./trades

// An event ends before this step, if the run gets that far.
type EndingTurn = Int where 20 <= it <= 40

test "the server allows and shows just what a plain model does" (
  first_offers: [MenuItem; 8],
  steps: [Step; 40],
  money_actions: [[MoneyAction; 4]; 40],
  fair_ends: EndingTurn,
  gala_is_canceled: EndingTurn,
) with scenarios {
  set_time_limit(10m)
  play(() => {
    var run = Run()
    run.make_offers(first_offers)
    for turn, step in steps {
      if turn == fair_ends { run.end_fair() }
      if turn == gala_is_canceled {
        since = checkpoint()
        owed = run.cancel_gala()
        run.check_mail(since, owed)
      }

      run.play_step(step)
      for action in money_actions[turn] {
        run.play_money_step(MoneyStep { event: step.event, who: step.who, action })
      }

      run.check_trades()
      run.check_outstanding()
      for event in Occasion.all {
        run.check_statements(event)
        run.check_contests(event)
        run.check_totals(event)
        run.check_sponsors(event)
      }

      for who in Who.all { run.check_board(who) }
      run.check_report()
    }
  })
}

test "a mail that was held up is true when it arrives, whatever has happened since" (
  first_offers: [MenuItem; 8],
  steps: [Step; 30],
  is_gala_canceled: Bool,
) with scenarios {
  set_time_limit(10m)
  play(() => {
    var run = Run()
    run.make_offers(first_offers)
    move_clock(until_the_last_hour)
    since = checkpoint()
    set_peer("smtp", :down, optional: true)
    var owed = List<(Occasion, Who)>()
    for step in steps { owed.append(run.take_step(step)) }
    run.end_fair(after: 2h)
    if is_gala_canceled { owed.append(run.cancel_gala()) }

    set_peer("smtp", :ok, optional: true)
    move_clock(15m)  // Each mail is due another try by then.
    run.check_mail(since, owed)
  })
}

// ## Steps

type Run {
  admin: TestClient,
  event_ids: List<Text>,
  businesses: List<TestClient>,
  model: Model = Model {},
}

fn Run.new() -> Run {
  admin = signed_in("admin")
  Run {
    admin,
    event_ids: Occasion.all.map(event => admin.send(Server.events.post(details_of(event)))),
    businesses: Who.all.map(
      who => registered(
        BusinessName.of(who.title) else panic("it's short"),
        Model {}.trade(who).title,
      )
    ),
  }
}

fn details_of(event: Occasion) -> Details {
  if event is :fair { details_for("Fair") } else { details_for("Gala", "2027-03-20") }
}

fn Run.event_id_of(self, event: Occasion) -> Text { @event_ids[Int(event)] }

fn Run.make_offers(edit self, items: [MenuItem]) {
  for i, item in items {
    @play_step(Step { event: Occasion.all[i % 2], who: Who.all[3 - i / 2], action: :offer(item) })
  }
}

fn Run.end_fair(edit self, after: Duration = until_after_the_event) {
  move_clock(after)
  @model.over.push(:fair)
}

// Returns who is owed a mail, and about which event.
fn Run.cancel_gala(edit self) -> List<(Occasion, Who)> {
  cancel_event(@admin, @event_id_of(:gala))
  @model.canceled.push(:gala)
  @model.offers.filter(it => it.event is :gala).map(it => (it.event, it.who))
}

fn Run.play_step(edit self, step: Step) {
  since = checkpoint()
  owed = @take_step(step)
  @check_mail(since, owed)
}

// Returns who is owed a mail, and about which event.
fn Run.take_step(edit self, step: Step) -> List<(Occasion, Who)> {
  // With no offer, there's no button for the other steps.
  has_offer = @model.offer(step.event, step.who) is not none
  if not has_offer and step.action is not :offer(_) | :change_trade | :merge { return [] }

  // Two trades have to be left, for the corrections to come.
  if step.action is :merge and @model.choosable().size == 2 { return [] }

  var next = copy @model
  if next.apply(step) { @send(step) } else { expect @send(step) fails e and e.kind is :invalid }
  earlier = replace(edit @model, next)

  // It's news whenever someone else changes where an offer for an upcoming event stands, or
  // whether a waiting one could be accepted.
  if step.action is :offer(_) | :withdraw { return [] }
  @model.offers.filter_map(offered => {
    was = try earlier.offer(offered.event, offered.who)
    is_same = earlier.status(was) == @model.status(offered)
      and earlier.is_stranded(was) == @model.is_stranded(offered)
    if is_same or @model.has_ended(offered.event) { return none }
    some((offered.event, offered.who))
  })
}

fn Run.send(self, step: Step) {
  (id, business) = (@event_id_of(step.event), @businesses[Int(step.who)])
  match (step.action, @model.offer(step.event, step.who)?.terms) {
    (:offer(item), none) => business.send(Server.offers.make(id, menu[item]))
    (:offer(item), some(earlier)) =>
      _ = business.send(Server.offers.revise(id, Edit.of(earlier, menu[item])))
    (:withdraw, some(earlier)) => business.send(Server.offers.withdraw(id, Seen.of(earlier)))
    (:change_trade, _) => move_to_trade(@admin, step.who.title, @model.other_trade(step.who).title)
    (:merge, _) =>
      merge_trades(@admin, @model.trade(step.who).title, @model.other_trade(step.who).title)
    else => @decide(step)
  }
}

fn Run.decide(self, step: Step) {
  (seen, id) = find_bidder(@admin, @event_id_of(step.event), step.who.title)
  @admin.send(match step.action {
    :accept_ordinary => Server.decisions.accept(seen, id, :ordinary)
    :accept_exclusive => Server.decisions.accept(seen, id, :exclusive)
    :accept_all_ordinary => Server.decisions.accept_all_ordinary(seen)
    :decline(reason) => Server.decisions.decline(seen, id, reason)
    :reconsider => Server.decisions.reconsider(seen, id)
    :release => Server.decisions.release(seen, id)
    :offer(_) | :withdraw | :change_trade | :merge => panic("that isn't a decision")
  })
}

fn Run.play_money_step(edit self, step: MoneyStep) {
  since = checkpoint()
  var next = copy @model
  is_allowed = next.apply_money(step)
  if is_allowed {
    @send_money_step(step)
    @model = next
  } else {
    expect @send_money_step(step) fails e and e.kind is :invalid | :not_found
  }

  wait(5s)
  for who in Who.all {
    sent = since.outgoing_calls("MAIL {who.title}@example.com").map(it => it.body)
    is_due = is_allowed and who == step.who and step.action is not :close | :reopen
    expect sent.size == if is_due { 1 } else { 0 }
    expect sent.all(body => body.starts_with("{step.event.title}: Your statement"))
  }
}

fn Run.send_money_step(self, step: MoneyStep) {
  (id, name) = (@event_id_of(step.event), step.who.title)
  match step.action {
    :pay(hundreds) => pay(@admin, id, name, hundreds * 100)
    :pay_and_confirm(hundreds) => pay(@admin, id, name, hundreds * 100, is_confirmed: true)
    :refund(hundreds) => refund(@admin, id, name, hundreds * 100)
    :void(place) => void_entry(@admin, id, name, place)
    :close => close_statement(@admin, id, name)
    :reopen => reopen_statement(@admin, id, name)
  }
}

// ## What fundraisers see

fn Run.check_trades(self) {
  expect @admin.send(Server.businesses.list())
      .map(it => (Text(it.business.name), it.trade))
      .sorted()
    == Who.all.map(who => (Text(who.title), Text(@model.trade(who).title)))
  listed = @admin.send(Server.trades.list())
  expect Trade.all.filter(trade => listed.any(it => it.name == trade.title)) == @model.choosable()
  in_use = Trade.all.filter(trade => @model.offers.any(it => it.trade == trade))
  expect @admin.send(Server.trades.merged()).map(it => Text(it.name))
    == in_use.filter(trade => @model.merged.has(trade)).map(trade => Text(trade.title))
}

fn Run.check_statements(self, event: Occasion) {
  shown = @admin.send(Server.money.at_event(@event_id_of(event)))
  expect shown.summaries.map(it => (it.name, it.statement))
    == Who.all.filter_map(who => some((Text(who.title), try @model.statement(event, who))))
  still_open = Who.all.filter(who => @model.is_statement_open(event, who))
  expect shown.received == Who.all.sum(who => @model.held(event, who))
  expect shown.owed == still_open.sum(who => @model.unpaid(event, who))
  expect shown.to_refund == still_open.sum(who => @model.overpaid(event, who))
}

fn Run.check_outstanding(self) {
  shown = @admin.send(Server.money.outstanding())
  unsettled = Occasion.all
    .flat_map(event => Who.all.map(who => (event, who)))
    .filter(((event, who)) => {
      @model.is_statement_open(event, who) and @model.due(event, who) != @model.held(event, who)
    })

  expect shown.listed.summaries.map(
    it => (it.title, shown.emails[it.business_id], some(it.statement))
  )
    == unsettled.map(
      ((event, who)) => (Text(event.title), "{who.title}@example.com", @model.statement(event, who))
    )
  expect shown.listed.owed == unsettled.sum(((event, who)) => @model.unpaid(event, who))
  expect shown.listed.to_refund == unsettled.sum(((event, who)) => @model.overpaid(event, who))
}

fn Run.check_contests(self, event: Occasion) {
  contests = @admin.send(Server.desk.contests(@event_id_of(event)))
  trades = Trade.all.filter(trade => not @model.offers_in(event, trade).is_empty())
  expect contests.map(it => it.trade) == trades.map(it => Text(it.title))
  for i, trade in trades {
    (shown, offered) = (contests[i], @model.offers_in(event, trade))
    expect shown.bids.map(it => (it.name, it.terms, it.status))
      == offered.map(it => (Text(it.who.title), it.terms, @model.status(it)))
    expect shown.bids.map(it => it.declined_as) == offered.map(it => it.declined_as)
    expect shown.bids.map(it => it.acceptable)
      == offered.map(it => Kind.all.filter(kind => @model.can_accept(it, kind)))
    expect shown.opening == @model.opening(event, trade)

    compared = @model.comparison(event, trade)
    expect shown.comparison == compared
    best = offered.first_where(it => 0 < compared.best_exclusive <= it.counted_amount(:exclusive))
    expect shown.bids.first_where(it => it.business_id == shown.put_forward)?.name
      == best?.who.title
  }
}

fn Run.check_totals(self, event: Occasion) {
  offered = @model.offers.filter(it => it.event == event)
  expect @admin.send(Server.desk.totals([@event_id_of(event)]))[0] == Totals {
    event_id: @event_id_of(event),
    raised: offered.sum(it => it.pledged()),
    within_reach: Trade.all.sum(trade => @within_reach(event, trade)),
    sponsors: offered.count(it => it.deal is not none),
    to_decide: offered.count(it => Kind.all.any(kind => @model.can_accept(it, kind))),
  }
}

// What's pledged, and the most that could be accepted beside it.
fn Run.within_reach(self, event: Occasion, trade: Trade) -> Int {
  offered = @model.offers_in(event, trade)
  ordinary =
    offered.filter(it => @model.can_accept(it, :ordinary)).sum(it => it.counted_amount(:ordinary))
  exclusives =
    offered.filter(it => @model.can_accept(it, :exclusive)).map(it => it.counted_amount(:exclusive))
  offered.sum(it => it.pledged()) + max(ordinary, exclusives.max() else 0)
}

fn Run.check_report(self) {
  shown = @admin.send(Server.report.exclusivity())
  lines = Occasion.all.flat_map(event => Trade.all.filter_map(trade => @report_line(event, trade)))
  expect shown.decisions == lines
  expect shown.went_exclusive == added_up(lines.filter(it => it.chosen is :exclusive))
  expect shown.stayed_open == added_up(lines.filter(it => it.chosen is :ordinary))

  by_trade = Trade.all.map(
    trade => (Text(trade.title), added_up(lines.filter(it => it.trade == trade.title)))
  )
  expect shown.by_trade.sorted_by(it => copy it.0) == by_trade.filter(it => it.1.count > 0)
  worths = shown.by_trade.map(((_, tally)) => tally.exclusive - tally.ordinary)
  expect worths == worths.sorted().reversed()
}

fn Run.report_line(self, event: Occasion, trade: Trade) -> Decision? {
  offered = @model.offers_in(event, trade)
  chosen = try offered.filter_map(it => it.deal).first()
  raised = offered.sum(it => it.pledged())
  real = @model.when_first_accepted[(event, trade)].filter(it => it.declined_as != :not_suitable)
  best_exclusive = try real.filter_map(it => it.terms.exclusive).max()
  if @model.canceled.has(event) { return none }
  Decision {
    event_id: @event_id_of(event),
    title: event.title,
    date: details_of(event).date,
    trade: trade.title,
    chosen,
    exclusive: if chosen is :exclusive { raised } else { best_exclusive },
    ordinary: if chosen is :ordinary {
      raised
    } else {
      real.sum(it => Int(it.terms.ordinary else 0))
    },
    not_collected: offered.sum(it => @model.unpaid(event, it.who)),
  }
}

fn added_up(lines: [Decision]) -> Tally {
  Tally {
    count: lines.size,
    exclusive: lines.sum(it => it.exclusive),
    ordinary: lines.sum(it => it.ordinary),
  }
}

// ## What businesses are told

fn Run.check_board(self, who: Who) {
  postings = @businesses[Int(who)].send(Server.board.events())
  expect postings.map(it => it.listing.id) == @event_ids
  for i, event in Occasion.all {
    expect postings[i].opening == @model.opening(event, @model.trade(who))
    expect postings[i].offer
      == @model.offer(event, who).map(it => OwnOffer { terms: it.terms, status: @model.status(it) })
    expect postings[i].money?.statement == @model.statement(event, who)
    expect (postings[i].money?.transfers else []).map(
      it => (it.direction, Int(it.amount), it.is_void)
    ) == @model.entries(event, who).map(it => (it.direction, it.amount, it.is_void))
  }
}

fn Run.check_sponsors(self, event: Occasion) {
  by_name = Who.all.filter_map(who => {
    offered = try @model.offer(event, who)
    Sponsor { name: who.title, trade: offered.trade.title, kind: try offered.deal }
  })

  expect @businesses[0].send(Server.board.sponsors(@event_id_of(event)))
    == by_name.filter(it => it.kind is :exclusive) + by_name.filter(it => it.kind is :ordinary)
}

// Each business gets just the mails that it's owed for the offers that it still has, and each says
// what's true now.
fn Run.check_mail(self, since: Checkpoint, owed: [(Occasion, Who)]) {
  wait(5s)
  for who in Who.all {
    sent = since.outgoing_calls("MAIL {who.title}@example.com").map(it => it.body)
    due = owed.filter(it => it.1 == who and @model.offer(it.0, who) is not none)
    expect sent.size == due.size
    for event in Occasion.all {
      words = @true_words(event, who) else continue
      expect sent.count(body => body.starts_with(event.title) and body.contains(words))
        == due.count(it => it.0 == event)
    }
  }
}

// Some words of the only news that's true of this offer now, or none if there's no offer.
fn Run.true_words(self, event: Occasion, who: Who) -> Text? {
  offered = try @model.offer(event, who)
  status = @model.status(offered)
  if @model.canceled.has(event) { return "has been canceled" }
  if @model.over.has(event) and status is :waiting { return "wasn't accepted" }
  if @model.is_stranded(offered) { "only an ordinary amount" } else { words_for(status) }
}

table words_for(status: Status) -> Text {
  :accepted(:exclusive) => "You're the only sponsor"
  :accepted(:ordinary)  => "accepted your ordinary offer"
  :declined             => "declined"
  :shut_out             => "Another business"
  :waiting              => "waiting"
}
