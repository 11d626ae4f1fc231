// The parts of an event that look the same to everyone.
import locale
import time
import ../../src/event { Details, Listing }

// The children go at the foot of the card.
pub view EventCard(listing: Listing, children: view()) {
  <article class="card event-card">
    <div class="event-heading">
      <DateTile day={listing.details.date}/>
      <div>
        <h2><a href="/events/{listing.id}">{listing.details.title}</a></h2>
        <WhenAndWhere details={listing.details}/>
      </div>
    </div>
    <p class="excerpt">{listing.details.about}</p>
    <div class="event-foot">
      if listing.stage is :canceled {
        <span class="badge danger">"Canceled"</span>
      } else {
        children()
      }
    </div>
  </article>
}

// This repeats a date that's written out beside it, so screen readers skip it.
pub view DateTile(day: time.Date) {
  <div class="date-tile" aria-hidden="true">
    <span>{locale.date(day, :short_month)}</span>
    <b>"{day.day}"</b>
  </div>
}

pub view WhenAndWhere(details: Details) {
  <p class="muted">"{locale.date(details.date, :full)} · {details.place}"</p>
}
