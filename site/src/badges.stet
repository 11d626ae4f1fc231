// The badges that say where a trade or an offer stands.
import icons { Icon }
import ../../src/board { Posting }
import ../../src/offer { Reason, Status }
import ../../src/sponsorship { Opening }

// Tells a business whether there's room in its trade, unless it's the one that has taken it.
pub view RoomInTrade(posting: Posting) {
  if posting.listing.stage is not :upcoming or posting.offer?.status == :accepted(:exclusive) {
    return
  }

  opening = posting.opening else return

  match opening {
    :open => <span class="status success">"Your trade is open"</span>
    :shared => <span class="status warning">"Open to ordinary offers"</span>
    :taken => <span class="status danger">"Your trade is taken"</span>
  }
}

pub view OpeningBadge(opening: Opening) {
  match opening {
    :open => <span class="badge">"No sponsor"</span>
    :shared => <span class="badge ordinary"><Icon name={icons.users}/>"Shared"</span>
    :taken => <span class="badge exclusive"><Icon name={icons.crown}/>"Exclusive"</span>
  }
}

pub view StatusBadge(status: Status, is_upcoming: Bool) {
  label = status_text(status, is_upcoming)

  match status {
    :accepted(:exclusive) => <span class="badge exclusive"><Icon name={icons.crown}/>{label}</span>
    :accepted(:ordinary) => <span class="badge ordinary"><Icon name={icons.check}/>{label}</span>
    else => <span class="badge">{label}</span>
  }
}

pub table status_text(status: Status, is_upcoming: Bool) -> Str {
  :accepted(:exclusive) | _     => "Exclusive sponsor"
  :accepted(:ordinary)  | _     => "Sponsor"
  :declined             | _     => "Declined"
  :shut_out             | _     => "Trade taken"
  :waiting              | true  => "Waiting"
  :waiting              | false => "Not accepted"
}

pub table reason_text(reason: Reason) -> Str {
  :not_this_time => "Not this time"
  :not_suitable  => "Not suitable"
}
