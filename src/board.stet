// The board of events, as a business sees it. Nothing here may depend on another's amounts.
import server/backend { Now, User }
import ./access
import ./event { Listing }
import ./ledger { Transfer }
import ./offer { Status }
import ./promises
import ./sponsorship { Opening }
import ./state { State }
import ./statement { Statement }
import ./terms { Kind, Terms }

pub data OwnOffer { terms: Terms, status: Status }

pub data OwnStatement { statement: Statement, transfers: List<Transfer> }

// An event, and where the user's business stands with it. `opening` is none if they have no
// business, and `money` if nothing is due and there's no entry.
pub data Posting {
  listing: Listing,
  opening: Opening? = none,
  offer: OwnOffer? = none,
  money: OwnStatement? = none,
}

pub data Sponsor { key name: Text, trade: Text, kind: Kind }

// Gives the events in the order of their dates.
export query events(user: User, now: Now, db: State) -> List<Posting> {
  by_date = db.events.all().to_list().sorted_by(((_, saved)) => saved.details.date)
  by_date.map(((id, saved)) => posting(db, user, saved.listing(id, now)))
}

export query event(user: User, now: Now, db: State, id: Text) -> Posting {
  posting(db, user, access.event(db, id).listing(id, now))
}

// Gives the exclusive sponsors first. Otherwise they go by name, since an order by amount would
// tell.
export query sponsors(_: User, db: State, id: Text) -> List<Sponsor> {
  accepted = db.sponsorships.all().under(id).to_list().map(((key, agreed)) => Sponsor {
    name: access.business(db, key.1).name,
    trade: access.trade_name(db, agreed.trade_id),
    kind: agreed.kind,
  })

  accepted.sorted_by(it => (it.kind is :ordinary, it.name.lower_ascii()))
}

fn posting(db: State, user: User, listing: Listing) -> Posting {
  // A business is never told that its trade has more room than the event's sponsors leave.
  claim every id: Text {
    if db.sponsorships.row((listing.id, id)) is some(sponsor)
        and db.businesses.row(user.id)?.trade_id == sponsor.trade_id {
      result.opening == :taken or (result.opening == :shared and sponsor.kind is :ordinary)
    }
  }

  own = db.businesses.get(user.id) else return Posting { listing }
  status = db.status((listing.id, user.id))
  Posting {
    listing,
    opening: db.opening(listing.id, own.trade_id),
    offer: access.own_terms(db, user, listing.id).map(terms => OwnOffer { terms, status }),
    money: own_statement(db, user, listing),
  }
}

fn own_statement(db: State, user: User, listing: Listing) -> OwnStatement? {
  spec key = (listing.id, user.id)
  claim (result is not none) == promises.has_statement(db, key)
  claim if result is some(own) {
    promises.is_true_statement(db, key, listing.stage is :over, own.statement)
  }

  books = access.own_books(db, user, listing.id)
  if not books.is_listed() { return none }
  OwnStatement {
    statement: books.statement(listing.stage),
    transfers: books.ledger.entries.map(entry => entry.transfer),
  }
}
