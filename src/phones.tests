// Whatever members type, a screen has to fit a phone. These tests run in Chromium, for its layout.
import test_tabs { BrowserTab, css }
import server/scenarios { TestClient }
import ./helpers { call_off_call, invited, joined, offer_on, set_phone, signed_in, terms_for }
import ./main { play }
import ./moderation
import ./reports
import ./selling

with scenarios

fn on_phone(member: TestClient, screen: Str) -> BrowserTab {
  tab = member.open_tab(screen)
  tab.resize(390, 800)
  tab
}

test "a listing shows all of a long area, and is no wider than a phone" with test_tabs {
  area: Text = each("Prospect Heights, near the Brooklyn Museum subway station", "W".repeat(60))
  play(() => {
    ann = joined("ann")
    var terms = terms_for("Lamp")
    terms.details.area = area
    tab = on_phone(ann, "/listings/{ann.send(Server.selling.create(terms))}")
    expect not tab.overflows_horizontally(css("html"))

    badge = css(".about .badge", showing: area)
    box = tab.bounding_box(badge)
    expect 0.0 <= box.x and box.x + box.width <= 390.0 and not tab.overflows_horizontally(badge)
  })
}

fn filled(pattern: Str, size: Int) -> Text { Text(pattern.repeat(size).first_bytes(size)) }

// A member whose name, address and contact details are all as long as they can be.
fn long_winded(letter: Str, pattern: Str) -> TestClient {
  (member, _) = invited(letter.repeat(64), shown_as: filled(pattern, 100))
  _ = member.send(set_phone(filled(pattern, 30), note: filled(pattern, 200)))
  member
}

test "no screen is wider than a phone when all that members type is at its longest" with test_tabs {
  set_time_limit(5m)
  pattern = each("W", "Wide words ")
  play(() => {
    (ann, bo, admin) = (long_winded("w", pattern), long_winded("m", pattern), signed_in("admin"))
    var terms = terms_for(filled(pattern, 80), asking: 999_999.99, lowest: 888_888.88)
    (terms.details.area, terms.details.description) = (filled(pattern, 60), filled(pattern, 2_000))
    [for_sale, sold, ended] =
      List.filled_by(3, _ => ann.send(Server.selling.create(terms))) else never
    reason = filled(pattern, 300)
    _ = bo.send(offer_on(for_sale, 777_777.77))
    bo.send(Server.reports.send(for_sale, reason))
    for id in [copy sold, copy ended] { _ = bo.send(offer_on(id, 999_999.99)) }
    bo.send(call_off_call(bo, ended, reason))
    admin.send(Server.moderation.take_down(ended, reason))

    listings = [for_sale, sold, ended].map(id => "/listings/{id}")
    visits: List<(TestClient, List<Text>)> = [
      (ann, listings + ["/", "/selling", "/account", "{listings[0]}/edit"]),
      (bo, listings + ["/offers"]),
      (admin, ["/people", "/moderation", "/moderation?show=taken_down"]),
    ]

    var too_wide = List<Text>()
    for (member, screens) in visits {
      for screen in screens {
        tab = on_phone(member, screen)
        expect tab.count(css("main h1")) == 1 and tab.screen().contains(pattern.repeat(2))
        if tab.overflows_horizontally(css("html")) { too_wide.push(screen) }
        tab.close()
      }
    }

    expect too_wide == []
  })
}
