// The fundraisers' directory of businesses.
import calls { Edit }
import server/backend { Staff, Tx }
import ./access
import ./account
import ./business { Business, BusinessName }
import ./offer_mail
import ./state { database, State }

// What a form says about a business.
pub data Registration { name: BusinessName, trade_id: Text }

fn Registration.new(saved: Business) -> Registration {
  Registration { name: saved.name, trade_id: saved.trade_id }
}

pub data Entry { key id: Text, business: Registration, trade: Text, contact: Text, email: Text }

export query list(_: Staff) -> List<Entry> {
  db = database.state()
  db.businesses.all().to_list().map(((id, saved)) => Entry {
    id,
    business: Registration(saved),
    trade: access.trade_name(db, saved.trade_id),
    contact: account.name_of(db, id),
    email: database.members().get(id)?.name else "",
  })
}

export mutation correct(
  _: Staff,
  edit db: State,
  edit tx: Tx,
  id: Text,
  change: Edit<Registration>,
) -> Registration {
  saved = access.business(db, id)
  corrected = change.over(Registration(saved))
  if corrected.trade_id != saved.trade_id and db.sponsors_upcoming_event(id, tx.now) {
    fail calls.invalid("This business sponsors an event that's still to come. Release it first.")
  }

  save(edit db, id, corrected)
  offer_mail.queue_for_new_trade(db, edit tx, id, saved.trade_id, corrected.trade_id)
  corrected
}

pub fn save(edit db: State, id: Str, typed: Registration) {
  saved = Business { name: typed.name, trade_id: typed.trade_id }
  _ = access.trade_name(db, saved.trade_id)
  if db.businesses.has_conflict(id, saved) {
    fail calls.invalid("Another business has registered under that name.", field: "name")
  }

  db.businesses.put(id, saved)
}
