// The first screen, which lists the events.
import icons { Icon }
import widgets/tabs
import ../../src/account
import ../../src/board { Posting }
import ../../src/desk { Totals }
import ../../src/event { Listing }
import ../../src/profile
import ./badges { RoomInTrade, StatusBadge }
import ./event_parts { EventCard }
import ./layout { Shell }
import ./registration { RegistrationForm }
import ./words { dollars }

table Period | label: Str          | when_empty: Str {
  upcoming   | "Upcoming"          | "No events need sponsors right now."
  past       | "Past and canceled" | "There are no past events yet."
}

view HomeScreen(edit period: Period = :upcoming) at "/" in Shell {
  live is_fundraiser = await Server.account.is_fundraiser()
  live own = await Server.profile.mine()
  live events = await Server.board.events()
  live shown = match @period {
    :upcoming => @events.filter(it => it.listing.stage is :upcoming)
    :past => @events.filter(it => it.listing.stage is not :upcoming).reversed()
  }

  <title>"Events"</title>
  <header>
    <hgroup>
      <h1>"Sponsorship board"</h1>
      if @own is some(own) { <p>"{own.name} · {own.trade}"</p> }
    </hgroup>
    if @is_fundraiser {
      <a class="button primary" href="/new-event"><Icon name={icons.plus}/>"Post an event"</a>
    }
  </header>
  if @own is none and not @is_fundraiser { <RegistrationForm/> }
  <tabs.Tabs
    id="period"
    aria-label="Which events"
    items={Period.all}
    selected={@period}
    on.select={@period = value}
  >
    view label(choice) { {choice.label} }
  </tabs.Tabs>
  <tabs.Panel id="period">
    if @shown.is_empty() { <p class="empty">{@period.when_empty}</p> }
    <div class="event-cards">
      if @is_fundraiser {
        <FundraiserCards listings={@shown.map(it => it.listing)}/>
      } else {
        for posting in @shown key posting.listing.id { <BusinessCard posting={posting}/> }
      }
    </div>
  </tabs.Panel>
}

view BusinessCard(posting: Posting) {
  <EventCard listing={posting.listing}>
    <RoomInTrade posting={posting}/>
    if posting.offer is some(offer) {
      <span class="row">
        "Your offer"
        <StatusBadge status={offer.status} is_upcoming={posting.listing.stage is :upcoming}/>
      </span>
    }
  </EventCard>
}

view FundraiserCards(listings: List<Listing>) {
  live all_totals = Server.desk.totals(listings.map(it => it.id))

  for listing in listings {
    <EventCard listing={listing}>
      if (@all_totals else []).first_where(it => it.event_id == listing.id) is some(totals) {
        <Progress listing={listing} totals={totals}/>
      }
    </EventCard>
  }
}

view Progress(listing: Listing, totals: Totals) {
  goal = listing.details.goal

  <span class="raised">
    <b>{dollars(totals.raised)}</b>
    if goal is some(amount) { " raised of {dollars(amount)}" } else { " raised" }
  </span>
  if listing.stage is :upcoming and totals.to_decide > 0 {
    <span class="badge primary">"{totals.to_decide.with_noun("offer", "offers")} to decide"</span>
  }
  if goal is some(amount) {
    <div class="track">
      <div class="fill" style.width="{min(100, totals.raised * 100 / amount)}%"></div>
    </div>
  }
}
