// Where a business stands with an event: its offer, or else the form for one.
import calls
import widgets/dialog
import ../../src/board { OwnOffer, Posting }
import ../../src/offer { Status }
import ../../src/offers
import ../../src/sponsorship { Opening }
import ./badges { RoomInTrade, StatusBadge }
import ./offer_forms { NewOfferForm, ReviseOfferForm }
import ./words { dollars_or_dash }

pub view OfferPanel(posting: Posting) {
  live event_id = posting.listing.id
  live is_upcoming = posting.listing.stage is :upcoming

  <div class="card stack wide">
    <div class="row spread"><h2>"Your offer"</h2><RoomInTrade posting={posting}/></div>
    match (posting.opening, posting.offer) {
      (some(opening), some(offer)) => <SavedOffer
        event_id={@event_id}
        offer={offer}
        opening={opening}
        is_upcoming={@is_upcoming}
      />
      _ if not @is_upcoming => <p class="muted">"You made no offer for this event."</p>
      (none, _) => <p><a href="/">"Register your business"</a>" to make an offer."</p>
      (some(:taken), _) => <p>"Another business is this event's only sponsor from your trade."</p>
      (some(opening), _) => <NewOfferForm event_id={@event_id} opening={opening}/>
    }
  </div>
}

view SavedOffer(event_id: Text, offer: OwnOffer, opening: Opening, is_upcoming: Bool) {
  live decision = calls.deciding_on(offer.terms)
  var is_revising = false

  action withdraw() {
    skip if running

    if await dialog.confirm("Withdraw your offer?", accept: "Yes, withdraw", is_destructive: true) {
      await Server.offers.withdraw(event_id, @decision.seen)
    }
  }

  if @is_revising {
    <ReviseOfferForm
      event_id={event_id}
      saved={offer.terms}
      opening={opening}
      on.close={@is_revising = false}
    />
    return
  }
  <dl class="pair own-amounts">
    <div class="option ordinary">
      <dt>"Ordinary"</dt><dd>{dollars_or_dash(offer.terms.ordinary)}</dd>
    </div>
    <div class="option exclusive">
      <dt>"Exclusive"</dt><dd>{dollars_or_dash(offer.terms.exclusive)}</dd>
    </div>
  </dl>
  if not offer.terms.note.is_blank() { <p class="muted">"“{offer.terms.note}”"</p> }
  <p class="row">
    <StatusBadge status={offer.status} is_upcoming={is_upcoming}/>
    if is_upcoming { <span>{explanation(offer.status, opening)}</span> }
  </p>
  if is_upcoming and offer.status is not :accepted(_) {
    <div class="row">
      if opening is not :taken {
        <button on.click={@is_revising = true}>"Change offer"</button>
      }
      <button class="ghost" on.click={withdraw()}>"Withdraw"</button>
    </div>
  }
}

table explanation(status: Status, opening: Opening) -> Str {
  :accepted(:exclusive) | _       => "Thank you! Your exclusive amount was accepted."
  :accepted(:ordinary)  | _       => "Thank you! Your ordinary amount was accepted."
  :shut_out             | _       => "Your offer is kept, in case the trade opens again."
  :declined             | :taken  => "A fundraiser declined this offer."
  :declined             | _       => "If you change it, a fundraiser will look again."
  :waiting              | :shared => "Only an ordinary amount can be accepted now."
  :waiting              | _       => "You can change it until a fundraiser accepts it."
}
