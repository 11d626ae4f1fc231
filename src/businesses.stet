// The fundraisers' directory of businesses.
import calls { Edit }
import server/backend { Staff, Tx }
import ./access
import ./account
import ./business { Business, BusinessName }
import ./business_mail
import ./moving
import ./promises
import ./state { database, State }

// What a form says about a business. It's kept apart from the saved `Business`, so that a caller
// can't set or read a field that's added to that later.
pub data Registration { name: BusinessName, trade_id: Text }

fn Registration.new(saved: Business) -> Registration {
  Registration { name: saved.name, trade_id: saved.trade_id }
}

pub data DirectoryRow {
  key id: Text,
  business: Registration,
  trade: Text,
  contact: Text,
  email: Text,
}

export query list(_: Staff) -> List<DirectoryRow> {
  db = database.state()
  db.businesses.all().to_list().map(((id, saved)) => DirectoryRow {
    id,
    business: Registration(saved),
    trade: access.trade_name(db, saved.trade_id),
    contact: account.name_of(db, id),
    email: database.members().get(id)?.name else "",
  })
}

export mutation correct(
  _: Staff,
  edit db: State,
  edit tx: Tx,
  id: Text,
  change: Edit<Registration>,
) -> Registration {
  saved = access.business(db, id)
  corrected = change.over(Registration(saved))
  if corrected.trade_id != saved.trade_id {
    if db.sponsors_upcoming_event(id, tx.now) {
      fail calls.invalid("This business sponsors an event that's still to come. Release it first.")
    }

    moving.move_businesses(edit db, edit tx, [id], corrected.trade_id)
  }

  save(edit db, id, corrected)
  corrected
}

pub fn save(edit db: State, id: Str, typed: Registration) {
  saved = Business { name: typed.name, trade_id: typed.trade_id }
  _ = access.choosable_trade(db, saved.trade_id)
  if db.businesses.has_conflict(id, saved) {
    fail calls.invalid("Another business has registered under that name.", field: "name")
  }

  db.put_business(id, saved)
}
