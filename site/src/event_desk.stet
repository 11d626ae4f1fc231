// The fundraisers' half of an event's screen.
import ../../src/desk { Totals }
import ../../src/event { Listing }
import ../../src/money
import ./contest_card { ContestCard }
import ./event_money { MoneySection }
import ./words { dollars }

pub view EventDesk(listing: Listing) {
  live loaded = Server.desk.contests(listing.id)
  live disabled = Server.desk.disabled_bidders(listing.id)
  live all_totals = Server.desk.totals([listing.id])
  live loaded_statements = Server.money.at_event(listing.id)

  if @all_totals is some([totals]) and listing.stage is not :canceled {
    <Stats listing={listing} totals={totals}/>
  }

  contests = @loaded else return
  disabled_ids = @disabled else return
  statements = @loaded_statements else return

  if contests.is_empty() { <p class="empty">"No business has made an offer."</p> }
  for contest in contests {
    <ContestCard
      contest={contest}
      disabled_ids={disabled_ids}
      summaries={statements.summaries}
      is_upcoming={listing.stage is :upcoming}
    />
  }
  <MoneySection event_id={listing.id} shown={statements} bids={contests.flat_map(it => it.bids)}/>
}

view Stats(listing: Listing, totals: Totals) {
  <dl class="stats">
    <div>
      <dt>"Raised"</dt>
      <dd>{dollars(totals.raised)}</dd>
      if listing.details.goal is some(goal) { <dd>"toward a goal of {dollars(goal)}"</dd> }
    </div>
    <div><dt>"Sponsors"</dt><dd>"{totals.sponsors}"</dd></div>
    if listing.stage is :upcoming {
      <div><dt>"Offers to decide"</dt><dd>"{totals.to_decide}"</dd></div>
      <div>
        <dt>"Within reach"</dt>
        <dd>{dollars(totals.within_reach)}</dd>
        <dd>"with the best of today's offers"</dd>
      </div>
    }
  </dl>
}
