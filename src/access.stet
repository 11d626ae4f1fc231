// Who may see and do what. An export that takes `Staff` is only for fundraisers, and exports get
// their rows from these functions.
import calls
import ./business { TradeName }
import ./event { Event }
import ./state { State }

pub fn trade_name(db: State, id: Str) -> TradeName {
  db.trades.get(id) else fail calls.not_found("That trade is no longer on the list.")
}

pub fn event(db: State, id: Str) -> Event {
  db.events.get(id) else fail calls.not_found("There's no such event.")
}

// Anything that changes an event, its offers or its sponsors begins with this.
pub fn upcoming_event(db: State, id: Str, now: Moment) -> Event {
  saved = event(db, id)
  match saved.stage(now) {
    :upcoming => saved
    :over => fail calls.invalid("This event is over, so nothing about it can change.")
    :canceled => fail calls.invalid("This event was canceled, so nothing about it can change.")
  }
}
