// A plain model of the board, written from SPEC.md and NOTES.md. It shares the server's types, but
// calls none of its code. against_model.tests plays generated steps against both.
import ./comparison { Comparison }
import ./ledger { Direction }
import ./offer { Reason, Status }
import ./sponsorship { Opening }
import ./statement { Balance, Statement }
import ./terms { Kind, Terms }

// Each of these is in the order of its titles.
pub table Occasion | title: Str {
  fair             | "Fair"
  gala             | "Gala"
}

pub table Trade | title: Str {
  baking        | "Baking"
  law           | "Law"
  printing      | "Printing"
  real_estate   | "Real estate"
  restaurants   | "Restaurants"
}

pub table Who | title: Str {
  bun         | "Bun"
  rye         | "Rye"
  sue         | "Sue"
  tart        | "Tart"
}

// These are few and round, so that totals often tie, and so do exclusive offers.
pub const menu: List<Terms> = [
  Terms { ordinary: 100, exclusive: 300 },
  Terms { ordinary: 200 },
  Terms { exclusive: 300 },
  Terms { ordinary: 100 },
  Terms { exclusive: 500 },
  Terms { ordinary: 200, exclusive: 300 },
  Terms { ordinary: 200, exclusive: 500 },
]

pub type MenuItem = Int where 0 <= it < 7

pub type Action =
  | offer(MenuItem)  // This makes one, or revises the one that's there.
  | withdraw
  | accept_ordinary
  | accept_exclusive
  | accept_all_ordinary
  | decline(Reason)
  | reconsider
  | release
  | change_trade
  | merge  // This merges the business's trade into the other one.

pub data Step { event: Occasion, who: Who, action: Action }

pub data Offered {
  event: Occasion,
  who: Who,
  trade: Trade,
  terms: Terms,
  declined_as: Reason? = none,
  deal: Kind? = none,
}

pub data Model {
  trades: List<Trade> = [:baking, :baking, :law, :baking],  // for each Who
  offers: List<Offered> = [],                               // oldest first
  merged: List<Trade> = [],
  over: List<Occasion> = [],
  canceled: List<Occasion> = [],
  when_first_accepted: Map<(Occasion, Trade), List<Offered>> = Map(),
  book: List<Booked> = [],  // every entry, oldest first
  closed_statements: List<(Occasion, Who)> = [],
}

// ## Questions

pub fn Model.trade(self, who: Who) -> Trade { @trades[Int(who)] }

pub fn Model.choosable(self) -> List<Trade> { Trade.all.filter(it => not @merged.has(it)) }

// This keeps the businesses to two trades at a time, so that they're often rivals.
pub fn Model.other_trade(self, who: Who) -> Trade {
  @choosable().first_where(it => it != @trade(who)) else panic("a run leaves two trades")
}

pub fn Model.offer(self, event: Occasion, who: Who) -> Offered? {
  @offers.first_where(it => it.event == event and it.who == who)
}

pub fn Model.offers_in(self, event: Occasion, trade: Trade) -> List<Offered> {
  @offers.filter(it => it.event == event and it.trade == trade)
}

// It's over or canceled.
pub fn Model.has_ended(self, event: Occasion) -> Bool { @over.has(event) or @canceled.has(event) }

pub fn Model.opening(self, event: Occasion, trade: Trade) -> Opening {
  kinds = @offers_in(event, trade).filter_map(it => it.deal)
  if kinds.is_empty() { :open } else if kinds.has(:exclusive) { :taken } else { :shared }
}

pub fn Model.status(self, offered: Offered) -> Status {
  if offered.deal is some(kind) { return :accepted(kind) }
  if offered.declined_as is not none { return :declined }
  if @opening(offered.event, offered.trade) is :taken { :shut_out } else { :waiting }
}

pub fn Model.can_accept(self, offered: Offered, kind: Kind) -> Bool {
  rivals = @offers_in(offered.event, offered.trade).filter_map(it => it.deal)
  offered.deal is none
    and offered.counted_amount(kind) > 0
    and rivals.all(rival => rival is :ordinary and kind is :ordinary)
}

// It's waiting, but none of its amounts could be accepted.
pub fn Model.is_stranded(self, offered: Offered) -> Bool {
  @status(offered) is :waiting and not Kind.all.any(kind => @can_accept(offered, kind))
}

pub fn Model.comparison(self, event: Occasion, trade: Trade) -> Comparison {
  var ordinary_total = 0, best_exclusive = 0
  for offered in @offers_in(event, trade) {
    ordinary_total += offered.counted_amount(:ordinary)
    best_exclusive = max(best_exclusive, offered.counted_amount(:exclusive))
  }

  recommended = if ordinary_total >= best_exclusive { Kind.ordinary } else { Kind.exclusive }
  Comparison { ordinary_total, best_exclusive, recommended }
}

pub fn Offered.counted_amount(self, kind: Kind) -> Int {
  if @declined_as is not none { return 0 }
  if kind is :exclusive { @terms.exclusive else 0 } else { @terms.ordinary else 0 }
}

pub fn Offered.pledged(self) -> Int {
  if @deal is some(kind) { @counted_amount(kind) } else { 0 }
}

// ## Steps

// Returns false, and changes nothing, if the step should be refused.
pub fn Model.apply(edit self, step: Step) -> Bool {
  Step { event, who, action } = step

  // Saving a form as it was changes nothing, so there's nothing to refuse.
  if action is :offer(same) and @offer(event, who)?.terms == menu[same] { return true }
  if action is not :change_trade | :merge and @has_ended(event) { return false }
  trade = @trade(who)
  match action {
    :offer(item) => @set_terms(event, who, menu[item])
    :withdraw => @withdraw(event, who)
    :accept_ordinary => @accept(event, trade, [who], :ordinary)
    :accept_exclusive => @accept(event, trade, [who], :exclusive)
    :accept_all_ordinary => @accept(event, trade, Who.all, :ordinary)
    :decline(reason) =>
      (@offer(event, who)?.declined_as else reason) == reason and @set_declined(event, who, reason)
    :reconsider => @set_declined(event, who, none)
    :release => @release(event, who)
    :change_trade => @change_trade(who)
    :merge => @merge(trade, into: @other_trade(who))
  }
}

fn Model.place_of(self, event: Occasion, who: Who) -> Int {
  @offers.find_where(it => it.event == event and it.who == who) else panic("it has no offer")
}

fn Model.set_terms(edit self, event: Occasion, who: Who, terms: Terms) -> Bool {
  earlier = @offer(event, who)
  has_room = match @opening(event, @trade(who)) {
    :open => true
    :shared => terms.exclusive is none or terms.exclusive == earlier?.terms.exclusive
    :taken => false
  }

  if not has_room or earlier?.deal is not none { return false }
  if earlier is not none { @offers.remove(@place_of(event, who)) }
  @offers.push(Offered { event, who, trade: @trade(who), terms })
  true
}

fn Model.withdraw(edit self, event: Occasion, who: Who) -> Bool {
  if @offer(event, who)?.deal is not none { return false }
  @offers.remove(@place_of(event, who))
  true
}

fn Model.accept(edit self, event: Occasion, trade: Trade, wanted: [Who], kind: Kind) -> Bool {
  chosen = @offers_in(event, trade).filter(it => wanted.has(it.who) and @can_accept(it, kind))
  if chosen.is_empty() { return false }
  if @opening(event, trade) is :open {
    @when_first_accepted[(event, trade)] = @offers_in(event, trade)
  }

  for offered in chosen { @offers[@place_of(event, offered.who)].deal = kind }

  true
}

fn Model.set_declined(edit self, event: Occasion, who: Who, reason: Reason?) -> Bool {
  if @offer(event, who)?.deal is not none { return false }
  @offers[@place_of(event, who)].declined_as = reason
  true
}

fn Model.release(edit self, event: Occasion, who: Who) -> Bool {
  @offers[@place_of(event, who)].deal.take() is not none
}

fn Model.change_trade(edit self, who: Who) -> Bool {
  if @offers.any(it => it.who == who and it.deal is not none and not @has_ended(it.event)) {
    return false
  }

  @trades[Int(who)] = @other_trade(who)
  for event in Occasion.all {
    if @offer(event, who) is none or @has_ended(event) { continue }
    @offers[@place_of(event, who)].trade = @trade(who)
  }

  true
}

fn Model.merge(edit self, duplicate: Trade, into: Trade) -> Bool {
  upcoming = @offers.filter(it => it.trade == duplicate and not @has_ended(it.event))
  if upcoming.any(it => it.deal is not none) { return false }
  for offered in upcoming { @offers[@place_of(offered.event, offered.who)].trade = into }
  @trades = @trades.map(trade => if trade == duplicate { into } else { trade })
  @merged.push(duplicate)
  true
}

// ## Money

// In hundreds of dollars, so that statements are often settled.
pub type Hundreds = Int where 1 <= it <= 3
pub type Place = Int where 0 <= it <= 2

pub type MoneyAction =
  | pay(Hundreds)
  | pay_and_confirm(Hundreds)
  | refund(Hundreds)
  | void(Place)
  | close
  | reopen

pub data MoneyStep { event: Occasion, who: Who, action: MoneyAction }

pub data Booked {
  event: Occasion,
  who: Who,
  direction: Direction,
  amount: Int,
  is_void: Bool = false,
}

pub fn Model.entries(self, event: Occasion, who: Who) -> List<Booked> {
  @book.filter(it => it.event == event and it.who == who)
}

fn Model.total(self, event: Occasion, who: Who, direction: Direction) -> Int {
  @entries(event, who)
    .filter(it => it.direction == direction and not it.is_void)
    .sum(it => it.amount)
}

pub fn Model.due(self, event: Occasion, who: Who) -> Int {
  if @canceled.has(event) { 0 } else { @offer(event, who)?.pledged() else 0 }
}

pub fn Model.held(self, event: Occasion, who: Who) -> Int {
  @total(event, who, :payment) - @total(event, who, :refund)
}

pub fn Model.unpaid(self, event: Occasion, who: Who) -> Int {
  max(0, @due(event, who) - @held(event, who))
}

pub fn Model.overpaid(self, event: Occasion, who: Who) -> Int {
  max(0, @held(event, who) - @due(event, who))
}

pub fn Model.is_statement_open(self, event: Occasion, who: Who) -> Bool {
  not @closed_statements.has((event, who))
}

// This is none for a statement that isn't listed.
pub fn Model.statement(self, event: Occasion, who: Who) -> Statement? {
  if @due(event, who) == 0 and @entries(event, who).is_empty() { return none }
  (unpaid, overpaid, is_open) =
    (@unpaid(event, who), @overpaid(event, who), @is_statement_open(event, who))
  balance: Balance = match (unpaid, overpaid, is_open) {
    (0, 0, _) => :settled
    (_, 0, true) => :owes(unpaid)
    (_, 0, false) => :written_off(unpaid)
    (_, _, true) => :to_refund(overpaid)
    (_, _, false) => :kept_as_gift(overpaid)
  }

  is_overdue = @over.has(event) and is_open and unpaid > 0
  Statement { due: @due(event, who), held: @held(event, who), balance, is_overdue }
}

// Returns false if the step should be refused. Then throw this model away.
pub fn Model.apply_money(edit self, step: MoneyStep) -> Bool {
  MoneyStep { event, who, action } = step
  if @is_statement_open(event, who) == (action is :reopen) { return false }
  match action {
    :pay(hundreds) | :pay_and_confirm(hundreds) => {
      if @offer(event, who) is none and @entries(event, who).is_empty() { return false }
      if action is :pay(_) and hundreds * 100 > @unpaid(event, who) { return false }
      @book.push(Booked { event, who, direction: :payment, amount: hundreds * 100 })
    }
    :refund(hundreds) => {
      if hundreds * 100 > @overpaid(event, who) { return false }
      @book.push(Booked { event, who, direction: :refund, amount: hundreds * 100 })
    }
    :void(place) => return @void(event, who, place)
    :close => {
      if not @has_ended(event) or @due(event, who) == @held(event, who) { return false }
      @closed_statements.push((event, who))
    }
    :reopen => @closed_statements.retain(it => it != (event, who))
  }

  true
}

fn Model.void(edit self, event: Occasion, who: Who, place: Int) -> Bool {
  var places = List<Int>()
  for i, entry in @book {
    if entry.event == event and entry.who == who { places.push(i) }
  }

  at = places.get(place) else return false
  if @book[at].is_void { return false }
  @book[at].is_void = true
  @total(event, who, :refund) <= @total(event, who, :payment)
}
