// An offer that a fundraiser has accepted. It has no amount in it, so businesses may see it.
import server/store
import ./offer { OfferKey }
import ./terms { Kind }

// `trade_id` is the business's trade for this event, even if that's corrected after the event.
pub data Sponsorship { trade_id: Text, kind: Kind, accepted_by: Text }

// A trade's id and an event's.
pub type ContestKey = (Text, Text)

pub data SponsorshipIndexes {
  contest: store.Index<ContestKey>,
  exclusive: store.Index<ContestKey>,
  business: store.Index<Text>,
  trade: store.Index<Text>,
}

pub SponsorshipIndexes is store.Indexes<OfferKey, Sponsorship> {
  fn add_keys(edit self, key: OfferKey, sponsorship: Sponsorship) {
    @contest.add((sponsorship.trade_id, key.0))
    if sponsorship.kind is :exclusive { @exclusive.add((sponsorship.trade_id, key.0)) }
    @business.add(key.1)
    @trade.add(sponsorship.trade_id)
  }
}

pub type Sponsorships = store.Table<OfferKey, Sponsorship, store.InMemory, SponsorshipIndexes>

// How much room a trade has at an event.
pub type Opening =
  | open    // It has no sponsor yet.
  | shared  // It has ordinary sponsors.
  | taken   // It has an exclusive sponsor.

pub table Opening.admits(self, kind: Kind) -> Bool {
  :open   | _         => true
  :shared | :ordinary => true
  _       | _         => false
}
