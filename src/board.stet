// The board of events, which everyone who is signed in may read.
import server/backend { Now, User }
import ./access
import ./event { Listing }
import ./state { State }

// Gives the events in the order of their dates.
export query events(_: User, now: Now, db: State) -> List<Listing> {
  listings = db.events.all().to_list().map(((id, saved)) => saved.listing(id, now))
  listings.sorted_by(listing => listing.details.date)
}

export query event(_: User, now: Now, db: State, id: Text) -> Listing {
  access.event(db, id).listing(id, now)
}
