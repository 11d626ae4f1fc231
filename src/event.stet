// An event that needs sponsors. A form shows the message that follows each `where`.
import time

pub type Title = Text
  where not it.is_blank() and it.char_count() <= 100, "Enter a title of up to 100 characters."

pub type Place = Text
  where not it.is_blank() and it.char_count() <= 100, "Enter a place of up to 100 characters."

pub type About = Text where it.char_count() <= 2_000, "Keep this to 2,000 characters."

pub type Goal = Int where 1 <= it <= 100_000_000, "Enter whole dollars, from 1 to 100,000,000."

// What a fundraiser writes about an event. Everyone who is signed in may read it.
pub data Details { title: Title, date: time.Date, place: Place, about: About, goal: Goal? }

// `ends_at` is the midnight after its date, in the charity's time zone.
pub data Event { details: Details, ends_at: Moment, is_canceled: Bool = false }

pub type Stage = upcoming | over | canceled

pub fn Event.stage(self, now: Moment) -> Stage {
  claim (result is :upcoming) == (not @is_canceled and now < @ends_at)

  if @is_canceled { :canceled } else if now < @ends_at { :upcoming } else { :over }
}

// An event as the page is shown it.
pub data Listing { key id: Text, details: Details, stage: Stage }

pub fn Event.listing(self, id: Str, now: Moment) -> Listing {
  Listing { id, details: @details, stage: @stage(now) }
}
