// Restarts the server in another time zone. A scene starts on 2027-03-01, just after 09:00 UTC.
import calls { Edit }
import time
import server/scenarios { TestClient, checkpoint, start, wait }
import ./board
import ./desk
import ./event { Listing, Stage }
import ./events
import ./helpers { cancel_event, details_for, fair_with_rye_as, registered, sheet_of, signed_in }
import ./main { play }
import ./offers
import ./statement { Statement }
import ./terms { Terms }

fn wait_until(moment: Str) {
  wait((time.parse(moment) else panic("that's a time")) - Clock.now())
}

fn stage_of(client: TestClient, event_id: Str) -> Stage {
  client.send(Server.board.event(event_id)).listing.stage
}

fn unpaid(is_overdue: Bool) -> Statement {
  Statement { due: 700, held: 0, balance: :owes(700), is_overdue }
}

test "after a restart further west, an event lasts until that zone's midnight" with scenarios {
  play(() => {
    (admin, (fair, _)) = (signed_in("admin"), fair_with_rye_as(:exclusive))
    wait_until("2027-03-02T12:00:00Z")
    since = checkpoint()
    start(["TZ=CST6"])
    for moment in ["2027-03-03T18:01:00-06:00", "2027-03-03T23:59:00-06:00"] {
      wait_until(moment)
      expect stage_of(admin, fair) == :upcoming
      expect sheet_of(admin, fair, "Rye").summary.statement == unpaid(is_overdue: false)
    }

    wait_until("2027-03-04T00:00:00-06:00")
    expect stage_of(admin, fair) == :over
    expect sheet_of(admin, fair, "Rye").summary.statement == unpaid(is_overdue: true)
    expect since.outgoing_calls("MAIL").is_empty()
  })
}

test "a restart further west doesn't reopen an event that was over" with scenarios {
  play(() => {
    (admin, (fair, _)) = (signed_in("admin"), fair_with_rye_as(:exclusive))
    wait_until("2027-03-03T18:30:00-06:00")
    start(["TZ=CST6"])
    expect stage_of(admin, fair) == :over
  })
}

test "a restart further east ends yesterday's event, and going back doesn't reopen it"
    with scenarios {
  play(() => {
    (admin, (fair, _)) = (signed_in("admin"), fair_with_rye_as(:exclusive))
    (lawyer, details) = (registered("Sue", "Law"), details_for("Gala", "2027-03-04"))
    gala = admin.send(Server.events.post(details))
    wait_until("2027-03-03T16:00:00Z")
    start(["TZ=Pacific/Auckland"])
    expect stage_of(admin, fair) == :over and stage_of(admin, gala) == :upcoming
    expect sheet_of(admin, fair, "Rye").summary.statement == unpaid(is_overdue: true)
    expect lawyer.send(Server.offers.make(fair, Terms { ordinary: 50 })) fails e
      and e.message.contains("is over")
    renamed = Edit.of(details, details_for("Ball", "2027-03-04"))
    expect admin.send(Server.events.update(gala, renamed)).title == "Ball"

    start(["TZ=UTC0"])
    expect stage_of(admin, fair) == :over
    wait_until("2027-03-04T23:59:59Z")
    expect stage_of(admin, gala) == :upcoming
    wait_until("2027-03-05T00:00:00Z")
    expect stage_of(admin, gala) == :over
  })
}

test "an event ends at midnight on the day that the clocks go forward" with scenarios {
  play(() => {
    admin = signed_in("admin")
    fair = admin.send(Server.events.post(details_for("Fair", "2027-03-14")))
    start(["TZ=America/Chicago"])
    wait_until("2027-03-15T04:59:00Z")
    expect stage_of(admin, fair) == :upcoming
    wait_until("2027-03-15T05:00:00Z")
    expect stage_of(admin, fair) == :over
  })
}

// ## Any zones, at any times

type Offset = Int where -12 <= it <= 14
type Hours = Int where 0 <= it <= 30

data Restart { after: Hours, hours_east: Offset }

// `shown` is what a plain reading of the calendar says that the server should show.
fn check_calendar(client: TestClient, edit shown: List<Listing>, hours_east: Int) {
  today = time.date(Clock.now() + 1h * hours_east)
  for edit listing in shown {
    if listing.stage is :upcoming and listing.details.date < today { listing.stage = :over }
    expect client.send(Server.board.event(listing.id)).listing == listing
  }
}

test "an event is over from when its date has passed in whichever zone the server has" (
  restarts: [Restart; 4],
) with scenarios {
  set_time_limit(5m)
  play(() => {
    (admin, (fair, _)) = (signed_in("admin"), fair_with_rye_as(:exclusive))
    ids = ["2027-03-01", "2027-03-02", "2027-03-02", "2027-03-04", "9999-12-30"].map(
      date => admin.send(Server.events.post(details_for("Quiz", date)))
    )
    cancel_event(admin, ids[1])
    wait(1m)

    var shown = (ids + [fair]).map(id => admin.send(Server.board.event(id)).listing)
    var hours_east = 0
    (since, contests) = (checkpoint(), admin.send(Server.desk.contests(fair)))
    for restart in restarts {
      wait(1h * restart.after)
      check_calendar(admin, edit shown, hours_east)
      hours_east = restart.hours_east
      start(["TZ=ZZZ{-hours_east}"])
      check_calendar(admin, edit shown, hours_east)
    }

    expect admin.send(Server.desk.contests(fair)) == contests
    expect since.outgoing_calls("MAIL").is_empty()
  })
}
