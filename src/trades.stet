// The list of trades, which fundraisers keep.
import calls { Edit, Seen }
import server/backend { Staff, Tx, User }
import server/rules
import ./access
import ./business { TradeName }
import ./state { database, State }

pub data Trade { key id: Text, name: TradeName }

const common_trades: List<TradeName> = [
  "Accounting", "Auto repair", "Baking", "Banking", "Construction", "Dentistry", "Fitness",
  "Floristry", "Groceries", "Insurance", "Law", "Printing", "Real estate", "Restaurants",
]

// Gives a new server some trades, so that the first business to join has one to choose.
pub fn add_common_trades() {
  database.change(rules.no_caller(), (db, tx) => {
    if db.trades.size() > 0 { return }
    for name in common_trades { db.trades.insert(tx.new_id(), name) }
  })
}

// Gives the trades that can be chosen.
export query list(_: User, db: State) -> List<Trade> {
  by_name(db).filter(trade => not db.merged_trades.has(trade.id))
}

// Gives the merged trades that a past event keeps on the list.
export query merged(_: Staff, db: State) -> List<Trade> {
  by_name(db).filter(trade => db.merged_trades.has(trade.id))
}

fn by_name(db: State) -> List<Trade> {
  db.trades.all_by(it => it.name).map(row => Trade { id: row.key(), name: row.value() })
}

export mutation add(_: Staff, edit db: State, edit tx: Tx, name: TradeName) {
  save(edit db, tx.new_id(), name)
}

export mutation rename(_: Staff, edit db: State, id: Text, change: Edit<TradeName>) -> TradeName {
  earlier = access.trade_name(db, id)
  name = change.over(earlier)
  if name != earlier { db.count_change(id, renames: 1) }
  save(edit db, id, name)
  name
}

export mutation remove(_: Staff, edit db: State, seen: Seen<Trade>) {
  id = seen.value.id
  seen.check_unchanged(Trade { id, name: access.trade_name(db, id) })
  if db.is_trade_in_use(id) {
    fail calls.invalid("That trade is in use, so it can't be removed.")
  }

  db.remove_trade(id)
}

fn save(edit db: State, id: Str, name: TradeName) {
  if db.trades.has_conflict(id, name) { fail calls.invalid("That trade is already on the list.") }
  db.trades.put(id, name)
}
