// Whatever members type, a screen has to fit a phone. These tests run in Chromium, for its layout.
import test_tabs { BrowserTab, css }
import server/scenarios { TestClient }
import ./account { joined }
import ./main { play }
import ./selling { terms_for }

with scenarios

fn on_phone(member: TestClient, screen: Str) -> BrowserTab {
  tab = member.open_tab(screen)
  tab.resize(390, 800)
  tab
}

test "a listing shows all of a long area, and is no wider than a phone" with test_tabs {
  area: Text = each("Prospect Heights, near the Brooklyn Museum subway station", "W".repeat(60))
  play(() => {
    ann = joined("ann")
    var terms = terms_for("Lamp")
    terms.details.area = area
    tab = on_phone(ann, "/listings/{ann.send(Server.selling.create(terms))}")
    expect not tab.overflows_horizontally(css("html"))

    badge = css(".about .badge", showing: area)
    box = tab.bounding_box(badge)
    expect 0.0 <= box.x and box.x + box.width <= 390.0 and not tab.overflows_horizontally(badge)
  })
}
