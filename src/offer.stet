// A business's offer to sponsor an event, as it's saved.
import server/private_rows { Private }
import ./terms { Kind, Terms }

// The event's id and the business's, so a business has at most one offer for an event.
pub type OfferKey = (Text, Text)

// The business owns the terms, and only access.stet can look inside them. `made_at` is when they
// were last set.
pub data Offer { terms: Private<Terms>, made_at: Moment, is_declined: Bool = false }

pub type Status =
  | waiting
  | accepted(Kind)
  | declined
  | shut_out  // A rival is the trade's exclusive sponsor.
