// One event. Fundraisers and businesses share its address, so that a link to it works for both.
import calls
import icons { Icon }
import widgets/dialog
import ../../src/account
import ../../src/board
import ../../src/event { Listing }
import ../../src/events
import ../../src/money
import ./event_desk { EventDesk }
import ./event_parts { DateTile, WhenAndWhere }
import ./layout { Shell }
import ./offer_panel { OfferPanel }
import ./own_statement { StatementCard }
import ./words { dollars, refund_warning }

view EventScreen(id: Text) at "/events/{id}" in Shell {
  live is_fundraiser = await Server.account.is_fundraiser()
  live posting = await Server.board.event(id)
  live listing = @posting.listing
  live details = @listing.details

  <title>{@details.title}</title>
  <header>
    <div class="event-heading">
      <DateTile day={@details.date}/>
      <div><h1>{@details.title}</h1><WhenAndWhere details={@details}/></div>
    </div>
    if @is_fundraiser and @listing.stage is :upcoming { <EventButtons listing={@listing}/> }
  </header>
  if @listing.stage is :over { <p class="alert">"This event is over."</p> }
  if @listing.stage is :canceled { <p class="alert danger">"This event was canceled."</p> }
  if not @details.about.is_blank() { <p class="about">{@details.about}</p> }
  if @is_fundraiser {
    <EventDesk listing={@listing}/>
  } else {
    if @posting.money is some(own) {
      <StatementCard own={own}><h2>"Your statement"</h2></StatementCard>
    }
    <div class="columns">
      <OfferPanel posting={@posting}/>
      <SponsorList listing={@listing}/>
    </div>
  }
}

view EventButtons(listing: Listing) {
  live decision = calls.deciding_on(listing)

  action cancel() {
    skip if running

    // Nothing will be due, so all that we hold will be to refund.
    statements = await Server.money.at_event(listing.id)
    is_sure = await dialog.confirm(
      "Cancel {listing.details.title}?",
      detail: "Its offers and sponsorships end with it.{refund_warning(statements.received)} This can't be undone.",
      accept: "Yes, cancel it",
      decline: "Keep it",
      is_destructive: true,
    )
    if is_sure { await Server.events.cancel(@decision.seen) }
  }

  <div class="row">
    <a class="button" href="/events/{listing.id}/edit">"Edit"</a>
    <button class="ghost" on.click={cancel()}>"Cancel event"</button>
  </div>
}

view SponsorList(listing: Listing) {
  live loaded = Server.board.sponsors(listing.id)

  <aside class="card stack sponsors">
    <h2>"Sponsors"</h2>
    if listing.details.goal is some(goal) {
      <p class="muted">"This event's goal is {dollars(goal)}."</p>
    }
    if @loaded is some(sponsors) {
      if sponsors.is_empty() { <p class="empty">"Nobody has been accepted."</p> }
      <ul class="list">
        for sponsor in sponsors {
          <li>
            <div><b>{sponsor.name}</b><small>{sponsor.trade}</small></div>
            if sponsor.kind is :exclusive {
              <span class="badge exclusive"><Icon name={icons.crown}/>"Exclusive"</span>
            }
          </li>
        }
      </ul>
    }
  </aside>
}
