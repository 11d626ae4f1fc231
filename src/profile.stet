// The business that an account speaks for.
import server/backend { Tx, User }
import ./access
import ./businesses { Registration }
import ./state { State }

pub data Profile { name: Text, trade: Text }

// This is none until they've registered, and for a fundraiser.
export query mine(user: User, db: State) -> Profile? {
  own = try db.businesses.get(user.id)
  Profile { name: own.name, trade: access.trade_name(db, own.trade_id) }
}

// This works once. If a business could pick its trade again, it could step around a rival's
// exclusive deal.
export mutation register(edit db: State, edit tx: Tx, own: Registration) {
  access.check_may_register(db, tx)
  businesses.save(edit db, tx.user_id, own)
}
