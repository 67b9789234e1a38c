import calls { Seen }
import server/access_test { Customer }
import server/scenarios { anonymous }
import server/two_worlds
import ./helpers {
  add_photo, call_off_call, hand_over_call, invited, joined, list_item, offer_on, sell, signed_in,
}
import ./main { play }
import ./people
import ./reports

// This fails if a user can see or change what's another's, or use what's only for staff. It finds
// each export by itself, so what the app is meant to share has to be listed here.
test "each route keeps users apart" with scenarios {
  set_time_limit(5m)
  access_test.run(play, set_up_users, [
    :shared("/_calls/account/join"),
    :shared("/_calls/reset/*"),
    :shared("/_calls/board/browse"),
    :shared("/_calls/listings/get"),
    :shared("GET /photos/*"),
    :shared("/_calls/offers/make"),
    :shared("/_calls/reports/send"),
  ])
}

// The test above lets a `:shared` route send anything. This one plays a scene twice, changing only
// a secret, and fails if any route then sends an outsider something different. secrecy.tests does
// the same for prices, deals, contact details and reports.
test "only staff can tell what a member's email address is" with scenarios {
  set_time_limit(5m)
  two_worlds.run(play, worlds => {
    (admin, (bo, _)) = (signed_in("admin"), invited("bo"))
    _ = worlds.secretly_either(
      owner: admin,
      outsiders: [bo, anonymous()],
      () => admin.post_call(Server.people.invite("Ann", "ann@example.com", :member)),
      () => admin.post_call(Server.people.invite("Ann", "amy@example.com", :member)),
    )
    add_photo(bo, list_item(bo, "Rug"))  // The test can't make up a file.
  })
}

// What a moderator may use comes after `except`, so that a new route has to refuse them too.
const only_for_admins = """
  /_calls/people/* except /_calls/people/list /_calls/people/invite /_calls/people/withdraw
  /_calls/people/set_disabled
  """

// This is called for each of two users, on one server. If the test can't make an export work, it
// prints a line to add here, and a release waits for that.
fn set_up_users(name: Str) -> Customer {
  (user, signed_out, admin) = (joined(name), joined("old-{name}"), signed_in("admin"))
  expect signed_out.post("/_calls/sign_out", "").status() == 204
  ((clerk, _), (leaver, leaver_id)) =
    (invited("clerk-{name}", :moderator), invited("left-{name}", :moderator))
  add_photo(user, list_item(user, "Rug of {name}"))
  lamp = list_item(joined("seller-{name}"), "Lamp for {name}")
  _ = user.send(offer_on(lamp, 80))
  buyer = joined("buyer-{name}")
  user.send(hand_over_call(user, sell(user, "Desk of {name}", buyer)))
  user.send(call_off_call(user, sell(user, "Bike of {name}", buyer), "Called off by {name}"))
  _ = sell(user, "Vase of {name}", buyer)
  user.send(Server.reports.send(lamp, "Reported by {name}"))
  admin.send(Server.reports.dismiss(Seen.of(admin.send(Server.reports.waiting(1)).cards[0])))
  Customer {
    people: [user],
    staff: [copy admin, copy clerk],  // They may see every user's data.
    staff_only: [
      "/_calls/people/*",
      "/_calls/moderation/*",
      "/_calls/reports/* except /_calls/reports/send",
    ],
    refused: [(signed_out, "/_calls/account/my_name"), (clerk, only_for_admins)],
    leavers: [(leaver, admin.new_call(Server.people.set_disabled(leaver_id, true)))],
  }
}
