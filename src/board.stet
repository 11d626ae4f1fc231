// The board of events, as a business sees it. Nothing here may depend on another's amounts.
import server/backend { Now, User }
import ./access
import ./event { Event, Listing }
import ./state { State }
import ./terms { Terms }

// An event, and where the user's business stands with it.
pub data Posting { listing: Listing, offer: Terms? }

// Gives the events in the order of their dates.
export query events(user: User, now: Now, db: State) -> List<Posting> {
  by_date = db.events.all().to_list().sorted_by(((_, saved)) => saved.details.date)
  by_date.map(((id, saved)) => posting(db, user, saved.listing(id, now)))
}

export query event(user: User, now: Now, db: State, id: Text) -> Posting {
  posting(db, user, access.event(db, id).listing(id, now))
}

fn posting(db: State, user: User, listing: Listing) -> Posting {
  Posting { listing, offer: access.own_terms(db, user, listing.id) }
}
