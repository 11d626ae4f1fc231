import test_tabs { css }
import server/access_test { Customer }
import server/scenarios { anonymous }
import server/two_worlds
import ./board
import ./business { BusinessName }
import ./helpers { invited, joined, make_offer, post_event, registered, signed_in }
import ./main { play }
import ./people
import ./terms { Note }

// This fails if a user can see or change what's another's, or use what's only for staff. It finds
// each export by itself. What the app is meant to share is listed here.
test "each route keeps users apart" with scenarios {
  set_time_limit(5m)
  access_test.run(play_with_an_event, set_up_users, [
    :shared("/_calls/account/join"),
    :shared("/_calls/reset/*"),
    :shared("/_calls/trades/list"),
    :shared_input("/_calls/profile/register", "trade_id"),

    // The events are everyone's, though the offers for them aren't.
    :shared_input("/_calls/board/*", "id"),
    :shared_input("/_calls/offers/*", "event_id"),
  ])
}

// The test above lets a `:shared` route send anything. This one plays a scene twice, changing only
// a secret, and fails if any route then sends an outsider something different.
test "only fundraisers can tell what someone's email address is" with scenarios {
  set_time_limit(5m)
  two_worlds.run(play, worlds => {
    (admin, (bo, _)) = (signed_in("admin"), invited("bo"))
    _ = worlds.secretly_either(
      owner: admin,
      outsiders: [bo, anonymous()],
      () => admin.post_call(Server.people.invite("Ann", "ann@example.com", :business)),
      () => admin.post_call(Server.people.invite("Ann", "amy@example.com", :business)),
    )
  })
}

test "a business is shown no form for posting, editing an event or editing the trades"
    with scenarios, test_tabs {
  play(() => {
    (fair, tab) = (post_event("Fair"), registered("Rye", "Baking").open_tab("/"))
    for (address, refusal) in [
      ("/new-event", "Only fundraisers can post events."),
      ("/events/{fair}/edit", "Only fundraisers can edit events."),
      ("/businesses/trades", "Only fundraisers can change the trades."),
    ] {
      tab.visit(address)
      expect tab.is_visible(refusal) and tab.count(css("form")) == 0
    }
  })
}

// List what a lower role may use after `except`, so that a route that's added later is refused too.
const only_for_admins = """
  /_calls/people/* except /_calls/people/list /_calls/people/invite /_calls/people/withdraw
  /_calls/people/set_disabled
  """

// The two users are rivals for one event.
fn play_with_an_event(scene: fn()) {
  play(() => {
    _ = post_event("Fair")
    scene()
  })
}

// This is called for each of two users, on one server. If the test can't make an export work, it
// prints a line to add here, and a release waits for that.
fn set_up_users(name: Str) -> Customer {
  user = registered(BusinessName.of(name) else panic("it's short"), "Baking")
  note = Note.of("From {name}") else panic("it's short")
  fair = copy user.send(Server.board.events())[0].listing.id
  make_offer(user, fair, ordinary: 300, exclusive: 500, note: note)

  (signed_out, admin) = (joined("old-{name}"), signed_in("admin"))
  expect signed_out.post("/_calls/sign_out", "").status() == 204
  ((clerk, _), (leaver, leaver_id)) =
    (invited("clerk-{name}", :fundraiser), invited("left-{name}", :fundraiser))
  Customer {
    people: [user],
    staff: [copy admin, copy clerk],  // They may see every user's data.
    staff_only: [
      "/_calls/people/*",
      "/_calls/bookkeeping/*",
      "/_calls/businesses/*",
      "/_calls/decisions/*",
      "/_calls/desk/*",
      "/_calls/events/*",
      "/_calls/merging/*",
      "/_calls/money/*",
      "/_calls/report/*",
      "/_calls/trades/* except /_calls/trades/list",
    ],
    refused: [(signed_out, "/_calls/account/my_name"), (clerk, only_for_admins)],
    leavers: [(leaver, admin.new_call(Server.people.set_disabled(leaver_id, true)))],
  }
}
