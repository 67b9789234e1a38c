// The data tables fill each cell's `data-label` by an opt-out, so no member's text may get there.
import test_tabs { css }
import server/scenarios
import ./account { joined, signed_in }
import ./main { play }
import ./moderation
import ./offers { offer_on }
import ./selling { list_item }

test "a table shows what members wrote, but keeps it out of its labels" with scenarios, test_tabs {
  set_time_limit(2m)
  play(() => {
    (seller, admin) = (joined("evil"), signed_in("admin"))
    lamp = list_item(seller, `evil"><img src=x>`)
    _ = admin.send(offer_on(lamp, 80))
    admin.send(Server.moderation.take_down(lamp, "evil"))
    for screen in ["/selling", "/offers", "/people", "/moderation?show=taken_down"] {
      tab = (if screen == "/selling" { seller } else { admin }).open_tab(screen)
      expect tab.count(css("td[data-label]", showing: "evil")) > 0
      expect tab.count(css("[data-label*=evil], img[src=x]")) == 0
    }
  })
}
