// What has to hold in all four of the data tables.
import test_tabs { BrowserTab, css, open_blank_tab }
import server/scenarios
import ./helpers {
  call_off_call, found_by, hand_over_call, invited, joined, list_item, offer_on, sell, signed_in,
}
import ./main { play }
import ./moderation
import ./people
import ./selling

// Each cell's `data-label` is filled by an opt-out, so no member's text may get there.
test "a table shows what members wrote, but keeps it out of its labels" with scenarios, test_tabs {
  set_time_limit(2m)
  play(() => {
    (seller, admin) = (joined("evil"), signed_in("admin"))
    lamp = list_item(seller, `evil"><img src=x>`)
    _ = admin.send(offer_on(lamp, 80))
    admin.send(Server.moderation.take_down(lamp, "evil"))
    for screen in ["/selling", "/offers", "/people", "/moderation?show=taken_down"] {
      tab = (if screen == "/selling" { seller } else { admin }).open_tab(screen)
      expect tab.count(css("td[data-label]", showing: "evil")) > 0
      expect tab.count(css("[data-label*=evil], img[src=x]")) == 0
    }
  })
}

// Searches for the text of each cell but the dates and buttons, and expects its row to be found.
fn expect_cells_find_their_rows(tab: BrowserTab) {
  headings =
    tab.texts(css("thead th")).filter(it => it is not "Listed" | "Offered" | "When" | "Actions")
  rows = tab.texts(css("tbody td:first-child"))
  columns = headings.map(heading => tab.texts(css("tbody td[data-label='{heading}']")))
  expect columns.size >= 4
  var missed = List<Text>()
  for cells in columns {
    expect cells.size == rows.size and cells.any(cell => not cell.is_blank())
    for i, cell in cells {
      if cells.find(cell) != i { continue }
      found = found_by(tab, cell)
      for j, row in rows {
        if cells[j] == cell and not found.has(row) { missed.push(cell) }
      }
    }
  }

  expect missed == []
}

test "in every table, a row is found by each thing that it shows" with scenarios, test_tabs {
  set_time_limit(5m)
  language = each("en-US", "fr-FR", "ar-EG")
  play(() => {
    (ann, bo, admin) = (joined("ann"), joined("bo"), signed_in("admin"))
    (lamp, kite, vase) = (list_item(ann, "Lamp"), list_item(ann, "Kite"), list_item(ann, "Vase"))
    for id in [lamp, copy kite, copy vase] { _ = bo.send(offer_on(id, 55.05)) }
    ann.send(Server.selling.set_withdrawn(kite, true))
    admin.send(Server.moderation.take_down(vase, "It's a fake"))
    yacht = list_item(ann, "Yacht", asking: 1_000_000, lowest: 1_200.50)
    _ = bo.send(offer_on(yacht, 3_000))
    ann.send(hand_over_call(ann, sell(ann, "Rug", bo)))
    bo.send(call_off_call(bo, sell(ann, "Desk", bo)))
    admin.send(Server.people.invite("Eve", "eve@example.com", :moderator))
    admin.send(Server.people.set_disabled(invited("cy").1, true))

    (member, screen) = each(
      (ann, "/selling"),
      (bo, "/offers"),
      (admin, "/people"),
      (admin, "/moderation?show=taken_down"),
    )

    member.open_tab("/", browser: "theirs").close()
    tab = open_blank_tab(browser: "theirs")
    tab.set_language(language)
    tab.visit(screen)
    expect_cells_find_their_rows(tab)
  })
}
