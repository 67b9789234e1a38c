import calls { Edit }
import tasks
import test_tabs { BrowserTab, css }
import server/scenarios {
  TestClient, anonymous, becomes_true, checkpoint, kill, move_clock, start, wait,
}
import ../share/pricing { Price }
import ./activity
import ./board { Search }
import ./helpers {
  call_off_call, change_terms, hand_over_call, invited, joined, list_item, offer_by_form, offer_on,
  relist, sell, signed_in, table_column, terms_for,
}
import ./listings
import ./main { play }
import ./moderation
import ./selling

with scenarios

fn mark_down_by(seller: TestClient, percent: Percent) -> Int {
  seller.send(Server.markdowns.mark_down(percent))
}

// The oldest listing comes first.
fn asking_prices(seller: TestClient) -> List<Price> {
  seller.send(Server.activity.my_listings()).map(it => it.item.details.asking)
}

test "a markdown leaves alone what's withdrawn, sold or taken down" {
  play(() => {
    (ann, bo) = (joined("ann"), joined("bo"))
    _ = list_item(ann, "Lamp")
    (rug, vase) = (list_item(ann, "Rug"), list_item(ann, "Vase"))
    (desk, chair, bike) = (sell(ann, "Desk", bo), sell(ann, "Chair", bo), sell(ann, "Bike", bo))
    ann.send(Server.selling.set_withdrawn(rug, true))
    signed_in("admin").send(Server.moderation.take_down(vase, "Spam"))
    ann.send(hand_over_call(ann, chair))
    bo.send(call_off_call(bo, bike))
    others = [copy rug, vase, desk, chair, bike]
    screens = others.map(id => ann.send(Server.listings.get(id)))
    offers_made = bo.send(Server.activity.my_offers())

    expect mark_down_by(ann, 20) == 1
    expect asking_prices(ann) == [80, 100, 100, 100, 100, 100]
    expect others.map(id => ann.send(Server.listings.get(id))) == screens
    expect bo.send(Server.activity.my_offers()) == offers_made
    relist(ann, rug)
    expect ann.send(Server.selling.terms_of(rug)) == terms_for("Rug")
  })
}

test "a visitor can't mark down, and a moderator marks down only their own" {
  play(() => {
    (ann, bo, mo) = (joined("ann"), joined("bo"), invited("mo", :moderator).0)
    _ = (list_item(ann, "Lamp"), list_item(mo, "Rug"))
    expect mark_down_by(anonymous(), 10) fails e and e.kind is :signed_out
    expect mark_down_by(bo, 10) == 0
    expect mark_down_by(mo, 10) == 1
    expect asking_prices(mo) == [90] and asking_prices(ann) == [100]
  })
}

test "a script can't send any other percentage" {
  play(() => {
    ann = joined("ann")
    _ = list_item(ann, "Lamp", lowest: 20)
    for i, percent in ["0", "51", "-5", "12.5", "null", "100", "15"] {
      client = ann.with_header("idempotency-key", "{i}")
      reply = client.post("/_calls/markdowns/mark_down", "\{\"percent\": {percent}}")
      expect reply.status() == if percent == "15" { 200 } else { 400 }
    }

    expect asking_prices(ann) == [85]
  })
}

test "a markdown may reach a lowest price, but if it would pass one, nothing changes" {
  play(() => {
    ann = joined("ann")
    _ = list_item(ann, "Lamp")
    chair = list_item(ann, "Chair", lowest: 80.01)
    _ = list_item(ann, "Desk", lowest: 80)
    ann.send(Server.selling.set_withdrawn(list_item(ann, "Rug", lowest: 100), true))
    expect mark_down_by(ann, 20) fails e
      and e.field == "percent"
      and e.message.starts_with("That would take “Chair” below your lowest price, so nothing was")
    expect mark_down_by(ann, 21) fails e and e.message.contains("“Chair” and 1 other item below")
    expect mark_down_by(ann, 41) fails e and e.message.contains("“Lamp” and 2 other items below")
    expect asking_prices(ann) == [100, 100, 100, 100]

    change_terms(ann, chair, terms_for("Chair", lowest: 80))
    expect mark_down_by(ann, 20) == 3
    expect asking_prices(ann) == [80, 80, 80, 100]
    expect joined("bo").send(offer_on(chair, 80)) == :bought(80)
  })
}

test "an item that asks a cent keeps its price, and isn't counted" {
  play(() => {
    ann = joined("ann")
    prices: List<Price> = [0.01, 0.02, 100]
    for asking in prices { _ = list_item(ann, "Button", asking: asking, lowest: 0.01) }
    expect mark_down_by(ann, 50) == 2
    expect asking_prices(ann) == [0.01, 0.01, 50]
  })
}

test "an edit that began before a markdown doesn't undo it" {
  play(() => {
    ann = joined("ann")
    lamp = list_item(ann, "Lamp")
    _ = mark_down_by(ann, 20)
    late = Edit.of(terms_for("Lamp"), terms_for("Brass lamp"))
    expect ann.send(Server.selling.update(lamp, late)) fails e and e.code == "changed_elsewhere"
    expect asking_prices(ann) == [80]
  })
}

test "an offer that races a markdown either buys at the old price or costs no try" {
  play(() => {
    simulate(only: [], () => {
      (ann, bo) = (joined("ann"), joined("bo"))
      lamp = list_item(ann, "Lamp")
      offer = offer_on(lamp, 100)
      replies = tasks.map_index(2, i => {
        if i == 0 { bo.post_call(offer) } else { ann.post_call(Server.markdowns.mark_down(20)) }
      })

      page = bo.send(Server.listings.get(lamp))
      if replies[0].status() == 200 {
        expect page.viewer is :in_deal(deal) and deal.price == 80
        expect replies[1].body == "0" and asking_prices(ann) == [100]
      } else {
        expect replies[0].contains("changed this listing") and page.my_offers.is_empty()
        expect replies[1].body == "1" and asking_prices(ann) == [80]
      }
    })
  })
}

test "a markdown counts once, even if the server crashes or its disk fails" {
  play(() => {
    ann = joined("ann")
    for title in ["Lamp", "Rug"] { _ = list_item(ann, title) }
    client = ann.with_header("idempotency-key", "1")
    _ = simulate(() => client.post_call(Server.markdowns.mark_down(10)))
    expect mark_down_by(client, 10) == 2
    kill()
    start([])
    expect mark_down_by(client, 10) == 2
    expect asking_prices(ann) == [90, 90]
  })
}

// ## Through the page

fn mark_down_by_form(tab: BrowserTab, percent: Str) {
  tab.click("Mark down")
  tab.type("Percentage off", percent)
  tab.click("Mark them down")
}

test "a seller marks down twice, and only their asking prices change" with test_tabs {
  set_time_limit(2m)
  play(() => {
    (ann, bo) = (joined("ann"), joined("bo"))
    items: List<(TestClient, Text, Price, Price)> = [
      (ann, "Lamp", 100, 60),
      (ann, "Book", 19.99, 5),
      (bo, "Sled", 100, 60),
      (ann, "Piano", 1_000_000, 1_000),
    ]

    for (seller, title, asking, lowest) in items {
      _ = list_item(seller, title, asking, lowest)
      wait(1m)
    }

    dates = anonymous().send(Server.board.browse(Search {})).cards.map(it => it.listed_at)
    (tab, board, since) = (ann.open_tab("/selling"), bo.open_tab("/"), checkpoint())
    mark_down_by_form(tab, "15")
    expect tab.is_visible("Marked down 3 items.") and tab.count(css("dialog form")) == 0
    expect table_column(tab, 3) == ["$850,000", "$16.99", "$85"]
    expect becomes_true(
      5s,
      () => board.texts(css(".cards strong")) == ["$850,000", "$100", "$16.99", "$85"],
    )

    mark_down_by_form(tab, "10")
    for is_restarted in [false, true] {
      if is_restarted {
        kill()
        start([])
      }

      for each_tab in [tab, board] { each_tab.reload() }
      expect table_column(tab, 3) == ["$765,000", "$15.29", "$76.50"]
      expect table_column(tab, 4) == ["$1,000", "$5", "$60"]
      expect board.texts(css(".cards strong")) == ["$765,000", "$100", "$15.29", "$76.50"]
    }

    wait(1m)
    expect since.outgoing_calls("MAIL").is_empty()
    expect anonymous().send(Server.board.browse(Search {})).cards.map(it => it.listed_at) == dates
  })
}

test "anything but a whole number from 1 to 50 is sent back" with test_tabs {
  set_time_limit(2m)
  play(() => {
    ann = joined("ann")
    _ = list_item(ann, "Lamp", lowest: 20)
    tab = ann.open_tab("/selling")
    for typed in ["0", "51", "-5", "12.5", "", "ten", "99999999999999999999"] {
      mark_down_by_form(tab, typed)
      expect tab.texts(css(".field-error")) == ["Enter a whole number from 1 to 50."]
      expect asking_prices(ann) == [100]
      tab.click("Cancel")
    }

    mark_down_by_form(tab, "1")
    expect tab.is_visible("Marked down 1 item.") and table_column(tab, 3) == ["$99"]
    mark_down_by_form(tab, "50")
    expect table_column(tab, 3) == ["$49.50"]
  })
}

test "a seller is warned that it shows at once, and told which item is in the way" with test_tabs {
  play(() => {
    ann = joined("ann")
    _ = (list_item(ann, "Lamp"), list_item(ann, "Chair", lowest: 90))
    tab = ann.open_tab("/selling")
    mark_down_by_form(tab, "15")
    expect tab.has_text(css("dialog"), "Buyers will see the new prices at once.")
    expect tab.has_text(css(".field-error"), "“Chair” below your lowest price")
    tab.click("Cancel")
    expect table_column(tab, 3) == ["$100", "$100"]
  })
}

test "the button is only shown to a member who has something for sale" with test_tabs {
  play(() => {
    (ann, bo) = (joined("ann"), joined("bo"))
    lamp = list_item(ann, "Lamp")
    expect not bo.open_tab("/selling").is_visible("Mark down")

    tab = ann.open_tab("/selling")
    tab.click("Mark down")
    tab.type("Percentage off", "20")
    expect bo.send(offer_on(lamp, 100)) == :bought(80)
    expect becomes_true(5s, () => table_column(tab, 2) == ["Sold"])
    tab.click("Mark them down")
    expect tab.is_visible("Marked down 0 items.") and table_column(tab, 3) == ["$100"]
    expect not tab.is_visible("Mark down")
  })
}

test "an offer from before a markdown is sent back, and so is one above the new price"
    with test_tabs {
  play(() => {
    (ann, cy) = (joined("ann"), joined("cy"))
    lamp = list_item(ann, "Lamp")
    tab = cy.open_tab("/listings/{lamp}")
    offer_by_form(tab, "50")
    tab.set_network(:offline)
    expect mark_down_by(ann, 20) == 1
    offer_by_form(tab, "70")
    tab.set_network(:ok)
    expect becomes_true(30s, () => tab.has_text(css("body"), "has just changed this listing"))

    tab.reload()
    tab.type("Your offer", "90")
    tab.click("Make an offer")
    expect tab.has_text(css(".field-error"), "more than the asking price")
    expect tab.is_visible("Your offer of $50 was refused. You have 2 tries left.")
    offer_by_form(tab, "80")
    expect tab.texts(css(".meeting dd")) == ["$60", "$70", "$80"]
  })
}

test "a markdown counts once, whatever the network does" with test_tabs {
  play(() => {
    ann = joined("ann")
    _ = list_item(ann, "Lamp")
    tab = ann.open_tab("/selling")
    tab.set_network(each(:lost_request(1), :lost_reply(1), :repeat(5s)))
    mark_down_by_form(tab, "10")
    expect becomes_true(30s, () => tab.is_visible("Marked down 1 item."))
    wait(45s)
    expect asking_prices(ann) == [90]
  })
}

test "1,000 items are marked down once, though the reply is lost" with test_tabs {
  set_time_limit(5m)
  play(() => {
    ann = joined("ann")
    for _ in 0..5 {
      move_clock(24h)
      for _ in 0..200 { _ = list_item(ann, "Record") }
    }

    tab = ann.open_tab("/selling")
    tab.set_network(:lost_reply(1))
    mark_down_by_form(tab, "10")
    expect becomes_true(30s, () => tab.is_visible("Marked down 1,000 items."))
    expect asking_prices(ann) == List.filled(1_000, 90)
  })
}
