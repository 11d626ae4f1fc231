// A business's offer to sponsor an event, as it's saved.
import server/private_rows { Private }
import server/store
import ./terms { Kind, Terms }

// The event's id and the business's, so a business has at most one offer for an event.
pub type OfferKey = (Text, Text)

// Why an offer was declined. Only fundraisers are told.
pub type Reason =
  | not_this_time  // It's a real offer, which the charity is passing over.
  | not_suitable   // It's a prank, or from a business that the charity wouldn't take.

// The business owns the terms, and main.stet lists what can look inside them. `made_at` is when
// they were last set.
pub data Offer { terms: Private<Terms>, made_at: Moment, declined_as: Reason? = none }

pub Offer is store.Row {
  version = 2

  fn upgrade(take old: OfferV1) -> Offer {
    declined_as = if old.is_declined { some(Reason.not_suitable) } else { none }
    Offer { terms: old.terms, made_at: old.made_at, declined_as }
  }
}

// An offer as it was saved before declining took a reason.
data OfferV1 { terms: Private<Terms>, made_at: Moment, is_declined: Bool = false }
pub OfferV1 is store.Row

// The trade that an offer was in when its event ended or was canceled, if its business has moved
// since.
pub type KeptTrades = store.Table<OfferKey, Text, store.InMemory, KeptTradeIndexes>

pub data KeptTradeIndexes { trade: store.Index<Text> }

pub KeptTradeIndexes is store.Indexes<OfferKey, Text> {
  fn add_keys(edit self, _key: OfferKey, trade_id: Text) { @trade.add(trade_id) }
}

// Its business is shown this, so it doesn't have the reason for a decline.
pub type Status =
  | waiting
  | accepted(Kind)
  | declined
  | shut_out  // A rival is the trade's exclusive sponsor.
