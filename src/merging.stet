// How a fundraiser merges a duplicate trade into the one to keep.
import calls { Seen }
import server/backend { Now, Staff, Tx }
import ./access
import ./business { TradeName }
import ./businesses { Registration }
import ./offer_mail
import ./state { State }

// What a fundraiser is asked to confirm.
pub data Plan {
  duplicate: Side,
  kept: Side,
  moving: Int,        // How many businesses will move.
  moves_so_far: Int,  // How often one has joined or left the duplicate.
}

// One of a merge's two trades.
pub data Side { id: Text, name: TradeName, renames: Int }

// This refuses a merge that couldn't be saved now, so that nobody is asked to confirm one.
export query plan(_: Staff, now: Now, db: State, duplicate_id: Text, kept_id: Text) -> Plan {
  current = Plan(db, duplicate_id, kept_id)
  check_no_sponsor_moves(db, duplicate_id, now)
  current
}

export mutation merge(_: Staff, edit db: State, edit tx: Tx, seen: Seen<Plan>) {
  Plan { duplicate, kept, .. } = seen.value
  check_same_trade(db, duplicate)
  check_same_trade(db, kept)
  seen.check_unchanged(
    Plan(db, duplicate.id, kept.id),
    message: "A business has just joined or left {duplicate.name}, so nothing was merged.",
  )
  check_no_sponsor_moves(db, duplicate.id, tx.now)

  before = copy db
  move_businesses(edit db, duplicate.id, kept.id, tx.now)
  db.merged_trades.put(duplicate.id, tx.now)
  if not db.is_trade_in_use(duplicate.id) { db.remove_trade(duplicate.id) }
  for id in businesses_in(before, duplicate.id) {
    offer_mail.queue_for_new_trade(db, edit tx, before, id)
  }
}

fn Plan.new(db: State, duplicate_id: Str, kept_id: Str) -> Plan {
  if duplicate_id == kept_id { fail calls.invalid("A trade can't be merged into itself.") }
  Plan {
    duplicate: Side(db, duplicate_id, called: "The trade to merge"),
    kept: Side(db, kept_id, called: "The trade to keep"),
    moving: db.businesses.count_by(it => it.trade, duplicate_id),
    moves_so_far: db.changes_to(duplicate_id).moves,
  }
}

fn Side.new(db: State, id: Str, called: Str) -> Side {
  Side { id, name: access.choosable_trade(db, id, called), renames: db.changes_to(id).renames }
}

fn check_same_trade(db: State, shown: Side) {
  if Side(db, shown.id, called: shown.name) != shown {
    fail calls.invalid("{shown.name} has just been renamed, so nothing was merged.")
  }
}

fn businesses_in(db: State, trade_id: Str) -> List<Text> {
  db.businesses.all_with_key(it => it.trade, trade_id).keys()
}

// A sponsor keeps its trade until the event is over, or it could join an exclusive one's.
fn check_no_sponsor_moves(db: State, duplicate_id: Str, now: Moment) {
  for id in businesses_in(db, duplicate_id) {
    sponsored = db.sponsorships.all_with_key(it => it.business, id).keys()
    key = sponsored.first_where(it => db.is_upcoming(it.0, now)) else continue
    (name, title) = (access.business(db, id).name, access.event(db, key.0).details.title)
    fail calls.invalid(
      "{name} sponsors {title}, so its trade can't change yet. Release it first, or merge after the event."
    )
  }
}

fn move_businesses(edit db: State, duplicate_id: Str, kept_id: Str, now: Moment) {
  for id in businesses_in(db, duplicate_id) {
    businesses.keep_past_trades(edit db, id, now)
    moved = Registration { name: access.business(db, id).name, trade_id: kept_id }
    businesses.save(edit db, id, moved)
  }
}
