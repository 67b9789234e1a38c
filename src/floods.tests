// Anyone can join, so nothing that a member can pile up may stop the board or its moderators.
import tasks
import test_tabs
import server/scenarios { TestClient, anonymous, move_clock }
import ../share/catalog { Details }
import ./board { Search }
import ./helpers {
  call_off_call, invited, joined, list_item, offer_on, put_back_call, relist, sell, signed_in,
}
import ./main { play }
import ./moderation
import ./people
import ./reports
import ./rows { Listing }
import ./selling { Terms }
import ./state { State }

// Each of these characters takes four bytes.
fn largest_details() -> Details {
  Details { title: "Spam", description: "😀".repeat(2_000), area: "Docks", asking: 1 }
}

test "a member who has listed all that they can for ten days can still be disabled" with scenarios {
  set_time_limit(5m)
  play(() => {
    (ann, ann_id) = invited("ann")
    listing = Server.selling.create(Terms { details: largest_details(), lowest: 1 })
    for _ in 0..10 {
      for _ in 0..900 {
        if ann.post_call(listing).status() != 200 { break }
      }

      move_clock(24h)
    }

    expect anonymous().send(Server.board.browse(Search {})).total >= 1_000
    signed_in("admin").send(Server.people.set_disabled(ann_id, true))
    expect anonymous().send(Server.board.browse(Search {})).total == 0
  })
}

test "a dealer can list 200 items a day, and keep 1,000 for sale" with scenarios {
  set_time_limit(5m)
  play(() => {
    (ann, admin) = (joined("ann"), signed_in("admin"))
    var ids = List<Text>()
    for day in 1..=5 {
      for _ in 0..200 { ids.push(list_item(ann, "Record")) }
      expect list_item(ann, "Record") fails e
        and e.message.contains(if day < 5 { "200 items a day" } else { "1,000 items for sale" })
      move_clock(24h)
    }

    // Each way off the board makes room for one more.
    ann.send(Server.selling.set_withdrawn(ids[0], true))
    admin.send(Server.moderation.take_down(ids[1], "Spam"))
    _ = admin.send(offer_on(ids[2], 100))
    for _ in 0..3 { _ = list_item(ann, "Record") }

    full = "A member can have up to 1,000 items for sale at once."
    expect list_item(ann, "Record") fails e and e.message == full
    expect ann.send(Server.selling.set_withdrawn(ids[0], false)) fails e and e.message == full
    expect admin.send(put_back_call(admin, ids[1])) fails e and e.message == full
    _ = list_item(admin, "Vase")
  })
}

test "an item whose deal is called off needs room on the board, but isn't a new listing"
    with scenarios {
  set_time_limit(5m)
  play(() => {
    (ann, bo) = (joined("ann"), joined("bo"))
    bike = sell(ann, "Bike", bo)
    bo.send(call_off_call(bo, bike))
    var last = ""
    for _ in 0..5 {
      move_clock(24h)
      for _ in 0..200 { last = list_item(ann, "Record") }
    }

    expect relist(ann, bike) fails e and e.message.contains("1,000 items for sale")
    ann.send(Server.selling.set_withdrawn(last, true))
    expect list_item(ann, "Record") fails e and e.message.contains("200 items a day")
    relist(ann, bike)
  })
}

test "a page of the board takes far less memory than all that's for sale" {
  var stocked = State {}
  listing = Listing { seller_id: "ann", details: largest_details(), listed_at: Moment.epoch() }
  for number in 0..1_000 { stocked.listings.put("{number}", listing) }  // 8 MB
  search = Search { words: each("", "spam"), order: each(:newest, :cheapest) }
  total = tasks.isolated(
    limits: tasks.Limits { memory: 2 << 20 },
    () => board.browse(stocked, search).total,
  )

  expect total == 1_000
}

// Ann lists 60 more items. Half of them are reported, and the rest are taken down.
fn pile_up(ann: TestClient, admin: TestClient) {
  terms = Terms {
    details: Details { ..largest_details(), description: "spam ".repeat(400) },
    lowest: 1,
  }

  for _ in 0..30 {
    admin.send(Server.reports.send(ann.send(Server.selling.create(terms)), "Spam"))
    admin.send(Server.moderation.take_down(ann.send(Server.selling.create(terms)), "Spam"))
  }
}

test "no screen is sent more as other people's listings pile up" with scenarios, test_tabs {
  set_time_limit(5m)
  screens: List<Text> = ["/", "/selling", "/offers", "/people", "/moderation"]
  play(() => {
    (ann, admin) = (joined("ann"), signed_in("admin"))
    pile_up(ann, admin)
    sizes = screens.map(screen => bytes_received(admin, screen, "first"))
    pile_up(ann, admin)
    for i, screen in screens {
      // A count may gain a digit, but there's no room for another listing.
      expect bytes_received(admin, screen, "second") < sizes[i] + 2_000
    }
  })
}

// A browser adds up all that its tabs receive, so each visit has its own.
fn bytes_received(client: TestClient, screen: Str, visit: Str) -> Int {
  tab = client.open_tab(screen, browser: "{visit} {screen}")
  size = tab.received_text().size
  tab.close()
  size
}
