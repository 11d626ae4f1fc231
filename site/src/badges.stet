// The badges that say where a trade or an offer stands.
import icons { Icon }
import ../../src/offer { Status }
import ../../src/sponsorship { Opening }

pub view OpeningBadge(opening: Opening) {
  match opening {
    :open => <span class="badge">"No sponsor"</span>
    :shared => <span class="badge ordinary"><Icon name={icons.users}/>"Shared"</span>
    :taken => <span class="badge exclusive"><Icon name={icons.crown}/>"Exclusive"</span>
  }
}

pub view StatusBadge(status: Status, is_upcoming: Bool) {
  label = status_text(status, is_upcoming)

  match status {
    :accepted(:exclusive) => <span class="badge exclusive"><Icon name={icons.crown}/>{label}</span>
    :accepted(:ordinary) => <span class="badge ordinary"><Icon name={icons.check}/>{label}</span>
    else => <span class="badge">{label}</span>
  }
}

pub table status_text(status: Status, is_upcoming: Bool) -> Str {
  :accepted(:exclusive) | _     => "Exclusive sponsor"
  :accepted(:ordinary)  | _     => "Sponsor"
  :declined             | _     => "Declined"
  :shut_out             | _     => "Trade taken"
  :waiting              | true  => "Waiting"
  :waiting              | false => "Not accepted"
}
