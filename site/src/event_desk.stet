// The fundraisers' half of an event's screen.
import ../../src/desk
import ../../src/event { Listing }
import ./contest_card { ContestCard }

pub view EventDesk(listing: Listing) {
  live loaded = Server.desk.contests(listing.id)

  contests = @loaded else return

  if contests.is_empty() { <p class="empty">"No business has made an offer."</p> }
  for contest in contests {
    <ContestCard contest={contest} is_upcoming={listing.stage is :upcoming}/>
  }
}
