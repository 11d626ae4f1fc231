// How a fundraiser merges a duplicate trade into the one to keep.
import calls { Seen }
import server/backend { Now, Staff, Tx }
import ./access
import ./business { Business, TradeName }
import ./business_mail
import ./moving
import ./offer { OfferKey }
import ./promises
import ./state { State }

// What a fundraiser is asked to confirm.
pub data Plan {
  duplicate: Side,
  kept: Side,
  moving: Int,        // How many businesses will move.
  moves_so_far: Int,  // How often one has joined or left the duplicate.
}

// One of a merge's two trades.
pub data Side { id: Text, name: TradeName, renames: Int }

// This refuses a merge that couldn't be saved now, so that nobody is asked to confirm one.
export query plan(_: Staff, now: Now, db: State, duplicate_id: Text, kept_id: Text) -> Plan {
  current = Plan(db, duplicate_id, kept_id)
  check_no_sponsor_moves(db, duplicate_id, now)
  current
}

export mutation merge(_: Staff, edit db: State, edit tx: Tx, seen: Seen<Plan>) {
  spec shown = seen.value
  claim promises.keeps_offers_and_statements(old db, db)
  claim if succeeds { is_as_saved(old db, shown) }
  claim if succeeds {
    promises.moves_just_the_duplicates_businesses(old db, db, shown.duplicate.id, shown.kept.id)
      and promises.upcoming_offers_move_too(
        old db,
        db,
        shown.duplicate.id,
        shown.kept.id,
        old tx.now,
      )
  }

  // Just one of the two can still be chosen.
  claim if succeeds {
    db.merged_trades.row(shown.duplicate.id) is not none
      and db.merged_trades.row(shown.kept.id) is none
      and db.trades.row(shown.kept.id) == shown.kept.name
  }

  Plan { duplicate, kept, .. } = seen.value
  check_same_trade(db, duplicate)
  check_same_trade(db, kept)
  seen.check_unchanged(
    Plan(db, duplicate.id, kept.id),
    message: "A business has just joined or left {duplicate.name}, so nothing was merged.",
  )
  check_no_sponsor_moves(db, duplicate.id, tx.now)

  moving.move_businesses(edit db, edit tx, businesses_in(db, duplicate.id), kept.id)
  proof none_is_counted(db, duplicate.id)
  db.merged_trades.put(duplicate.id, tx.now)
  if not db.is_trade_in_use(duplicate.id) { db.remove_trade(duplicate.id) }
}

// The rule that a merged trade is empty counts by an index, but what's known after a move is about
// the rows. This gets a proof from one to the other.
proof fn none_is_counted(db: State, trade_id: Text) {
  require every id: Text { db.businesses.row(id)?.trade_id != trade_id }
  claim db.businesses.count_by(it => it.trade, trade_id) == 0
}

// Both trades can be chosen and have those names, and that many businesses are in the duplicate.
spec fn is_as_saved(db: State, shown: Plan) -> Bool {
  shown.moving == db.businesses.count_by(it => it.trade, shown.duplicate.id)
    and every side in [shown.duplicate, shown.kept] {
      db.trades.row(side.id) == side.name and db.merged_trades.row(side.id) is none
    }
}

fn Plan.new(db: State, duplicate_id: Str, kept_id: Str) -> Plan {
  if duplicate_id == kept_id { fail calls.invalid("A trade can't be merged into itself.") }
  Plan {
    duplicate: Side(db, duplicate_id, called: "The trade to merge"),
    kept: Side(db, kept_id, called: "The trade to keep"),
    moving: db.businesses.count_by(it => it.trade, duplicate_id),
    moves_so_far: db.changes_to(duplicate_id).moves,
  }
}

fn Side.new(db: State, id: Str, called: Str) -> Side {
  Side { id, name: access.choosable_trade(db, id, called), renames: db.changes_to(id).renames }
}

fn check_same_trade(db: State, shown: Side) {
  if Side(db, shown.id, called: shown.name) != shown {
    fail calls.invalid("{shown.name} has just been renamed, so nothing was merged.")
  }
}

fn businesses_in(db: State, trade_id: Str) -> List<Text> {
  claim every id: Text {
    result.has(id) == (db.businesses.row(id)?.trade_id == trade_id)
  }

  db.businesses.all_with_key(it => it.trade, trade_id).keys()
}

// A sponsor keeps its trade until the event is over, or it could join an exclusive one's.
fn check_no_sponsor_moves(db: State, duplicate_id: Str, now: Moment) {
  claim every key: OfferKey {
    if succeeds and db.businesses.row(key.1)?.trade_id == duplicate_id {
      db.sponsorships.row(key) is none or not promises.is_to_come(db, key.0, now)
    }
  }

  ids = businesses_in(db, duplicate_id)
  id = ids.first_where(it => db.sponsors_upcoming_event(it, now)) else return
  sponsored = db.sponsorships.all_with_key(it => it.business, id).keys()
  key = sponsored.first_where(it => db.is_upcoming(it.0, now)) else panic("it sponsors one")
  (name, title) = (access.business(db, id).name, access.event(db, key.0).details.title)
  fail calls.invalid(
    "{name} sponsors {title}, so its trade can't change yet. Release it first, or merge after the event."
  )
}
