// The first screen, which lists the events.
import icons { Icon }
import widgets/tabs
import ../../src/account
import ../../src/board
import ../../src/profile
import ./badges { RoomInTrade, StatusBadge }
import ./event_parts { EventCard }
import ./layout { Shell }
import ./registration { RegistrationForm }

table Period | label: Str          | when_empty: Str {
  upcoming   | "Upcoming"          | "No events need sponsors right now."
  past       | "Past and canceled" | "There are no past events yet."
}

view HomeScreen(edit period: Period = :upcoming) at "/" in Shell {
  live is_fundraiser = await Server.account.is_fundraiser()
  live own = await Server.profile.mine()
  live events = await Server.board.events()
  live shown = match @period {
    :upcoming => @events.filter(it => it.listing.stage is :upcoming)
    :past => @events.filter(it => it.listing.stage is not :upcoming).reversed()
  }

  <title>"Events"</title>
  <header>
    <hgroup>
      <h1>"Sponsorship board"</h1>
      if @own is some(own) { <p>"{own.name} · {own.trade}"</p> }
    </hgroup>
    if @is_fundraiser {
      <a class="button primary" href="/new-event"><Icon name={icons.plus}/>"Post an event"</a>
    }
  </header>
  if @own is none and not @is_fundraiser { <RegistrationForm/> }
  <tabs.Tabs
    id="period"
    aria-label="Which events"
    items={Period.all}
    selected={@period}
    on.select={@period = value}
  >
    view label(choice) { {choice.label} }
  </tabs.Tabs>
  <tabs.Panel id="period">
    if @shown.is_empty() { <p class="empty">{@period.when_empty}</p> }
    <div class="event-cards">
      for posting in @shown key posting.listing.id {
        <EventCard listing={posting.listing}>
          <RoomInTrade posting={posting}/>
          if posting.offer is some(offer) {
            <span class="row">
              "Your offer" <StatusBadge status={offer.status} is_upcoming={@period is :upcoming}/>
            </span>
          }
        </EventCard>
      }
    </div>
  </tabs.Panel>
}
