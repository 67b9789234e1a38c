import tasks
import test_tabs { css, open_tab }
import server/scenarios { TestClient, anonymous, becomes_true, kill, start, wait }
import ./helpers {
  change_terms, join_by_form, joined, list_item, offer_by_form, offer_on, terms_for,
}
import ./listings
import ./main { play }
import ./selling

with scenarios

fn amounts_offered(buyer: TestClient, id: Str) -> List<Price> {
  buyer.send(Server.listings.get(id)).my_offers
}

test "an offer that reaches the lowest price buys the item, halfway and rounded down" {
  cases: List<(Price, Answer)> = [
    (0.01, :refused),
    (59.99, :refused),
    (60, :bought(60)),
    (60.01, :bought(60)),
    (75.55, :bought(67.77)),
    (100, :bought(80)),
  ]

  play(() => {
    (ann, bo) = (joined("ann"), joined("bo"))
    for (amount, answer) in cases {
      expect bo.send(offer_on(list_item(ann, "Lamp", asking: 100, lowest: 60), amount)) == answer
    }
  })
}

test "each buyer gets three tries at each listing, and nothing gives them back" {
  play(() => {
    (ann, bo, cy) = (joined("ann"), joined("bo"), joined("cy"))
    (lamp, rug) = (list_item(ann, "Lamp"), list_item(ann, "Rug"))
    for _ in 0..3 { expect bo.send(offer_on(lamp, 10)) is :refused }

    change_terms(ann, lamp, terms_for("Lamp", lowest: 50))
    ann.send(Server.selling.set_withdrawn(lamp, true))
    ann.send(Server.selling.set_withdrawn(lamp, false))
    kill()
    start([])
    expect bo.send(offer_on(lamp, 100)) fails e and e.message.contains("all three")

    expect bo.send(offer_on(rug, 60)) == :bought(60)
    for _ in 0..2 { expect cy.send(offer_on(lamp, 10)) is :refused }
    expect cy.send(offer_on(lamp, 70)) == :bought(60)
  })
}

test "an offer that's sent back costs no try" {
  play(() => {
    (ann, bo) = (joined("ann"), joined("bo"))
    lamp = list_item(ann, "Lamp")
    expect bo.send(offer_on(lamp, 100.01)) fails e and e.field == "amount"

    stale = offer_on(lamp, 90)
    change_terms(ann, lamp, terms_for("Lampshade"))
    expect bo.send(stale) fails e and e.code == "changed_elsewhere"

    late = offer_on(lamp, 90)
    _ = joined("cy").send(late)
    expect bo.send(late) fails e and e.message == "Someone else has bought this item."
    expect amounts_offered(bo, lamp).is_empty()
  })
}

test "nobody buys their own item or a withdrawn one, or buys as a visitor" {
  play(() => {
    (ann, bo) = (joined("ann"), joined("bo"))
    lamp = list_item(ann, "Lamp")
    offer = offer_on(lamp, 90)
    expect ann.send(offer) fails e and e.message == "You can't make an offer on your own item."
    expect anonymous().send(offer) fails e and e.kind is :signed_out
    ann.send(Server.selling.set_withdrawn(lamp, true))
    expect bo.send(offer) fails e and e.message == "The seller has withdrawn this item."
  })
}

test "while its deal stands, a listing can't be changed or bought again" {
  play(() => {
    (ann, bo) = (joined("ann"), joined("bo"))
    lamp = list_item(ann, "Lamp")
    _ = bo.send(offer_on(lamp, 90))
    change = calls.Edit.of(terms_for("Lamp"), terms_for("Lamp", lowest: 90))
    expect ann.send(Server.selling.update(lamp, change)) fails e and e.message.contains("has sold")
    for is_withdrawn in [true, false] {
      expect ann.send(Server.selling.set_withdrawn(lamp, is_withdrawn)) fails e
        and e.message.contains("has sold")
    }

    expect bo.send(offer_on(lamp, 60)) fails e and e.message == "You've already bought this item."
  })
}

test "of four good offers that arrive together, exactly one buys the item" {
  play(() => {
    simulate(only: [], () => {
      lamp = list_item(joined("ann"), "Lamp")
      buyers = ["bo", "cy", "di", "ed"].map(name => joined(name))
      offer = offer_on(lamp, 80)
      replies = tasks.map_index(buyers.size, i => buyers[i].post_call(offer))
      expect replies.count(reply => reply.status() == 200) == 1
      expect replies.count(reply => reply.contains("Someone else has bought")) == 3
      for i, buyer in buyers {
        expect amounts_offered(buyer, lamp).is_empty() == (replies[i].status() != 200)
      }
    })
  })
}

test "a buyer who sends six offers at once still gets three tries" {
  play(() => {
    simulate(only: [], () => {
      (lamp, bo) = (list_item(joined("ann"), "Lamp"), joined("bo"))
      offer = offer_on(lamp, 10)
      replies = tasks.map_index(6, _ => bo.post_call(offer))
      expect replies.count(reply => reply.status() == 200) == 3
      expect amounts_offered(bo, lamp).size == 3
    })
  })
}

test "an offer counts once, even if the server crashes or its disk fails" {
  play(() => {
    (lamp, bo) = (list_item(joined("ann"), "Lamp"), joined("bo"))
    (low, good) = (offer_on(lamp, 10), offer_on(lamp, 80))
    (first, second) =
      (bo.with_header("idempotency-key", "1"), bo.with_header("idempotency-key", "2"))
    _ = simulate(() => first.post_call(low))
    expect first.send(low) is :refused
    expect second.send(good) == :bought(70)
    kill()
    start([])
    expect second.send(good) == :bought(70)
    expect amounts_offered(bo, lamp) == [10, 80]
  })
}

// ## Through the page

test "a visitor joins from a listing, and is refused three times" with test_tabs {
  play(() => {
    tab = open_tab("/listings/{list_item(joined("ann"), "Lamp")}")
    tab.click("Sign in to make an offer")
    join_by_form(tab, "bo")
    offer_by_form(tab, "10")
    expect tab.is_visible("Your offer of $10 was refused. You have 2 tries left.")
    offer_by_form(tab, "35.5")
    expect tab.is_visible("Your offer of $35.50 was refused. You have 1 try left.")
    offer_by_form(tab, "59.99")
    expect tab.is_visible("Your offer of $59.99 was refused. You have no tries left.")
    expect tab.texts(css(".tries s")) == ["$10", "$35.50", "$59.99"]
    expect not tab.is_visible("Make an offer")
  })
}

test "a buyer is warned before wasting a try, and can back out" with test_tabs {
  play(() => {
    (lamp, bo) = (list_item(joined("ann"), "Lamp"), joined("bo"))
    _ = bo.send(offer_on(lamp, 40))
    tab = bo.open_tab("/listings/{lamp}")
    tab.type("Your offer", "1000")
    tab.click("Make an offer")
    expect tab.has_text(css(".field-error"), "more than the asking price")

    tab.type("Your offer", "40")
    tab.click("Make an offer")
    expect tab.has_text(css("dialog"), "you'll have 1 try left. Your $40 was refused")
    tab.click("Cancel")
    expect amounts_offered(bo, lamp) == [40] and tab.value("Your offer") == "40"
  })
}

test "an offer costs one try, whatever the network does" with test_tabs {
  play(() => {
    (lamp, bo) = (list_item(joined("ann"), "Lamp"), joined("bo"))
    tab = bo.open_tab("/listings/{lamp}")
    tab.set_network(each(:lost_request(1), :lost_reply(1), :repeat(5s)))
    offer_by_form(tab, "10")
    wait(45s)
    expect amounts_offered(bo, lamp) == [10] and tab.texts(css(".tries s")) == ["$10"]
  })
}

test "a buyer whose offer is overtaken is told that the item has gone" with test_tabs {
  play(() => {
    (lamp, bo, cy) = (list_item(joined("ann"), "Lamp"), joined("bo"), joined("cy"))
    tab = bo.open_tab("/listings/{lamp}")
    tab.set_network(:late_request(2s))
    offer_by_form(tab, "100")
    expect cy.send(offer_on(lamp, 60)) == :bought(60)
    wait(5s)
    expect tab.texts(css(".terms h2")) == ["Someone else has bought this item."]
    expect amounts_offered(bo, lamp).is_empty()
  })
}

test "an offer isn't sent if the listing changes while the buyer is confirming" with test_tabs {
  play(() => {
    (ann, bo) = (joined("ann"), joined("bo"))
    lamp = list_item(ann, "Lamp")
    tab = bo.open_tab("/listings/{lamp}")
    tab.type("Your offer", "90")
    tab.click("Make an offer")
    change_terms(ann, lamp, terms_for("Lampshade"))
    expect becomes_true(5s, () => tab.title() == "Lampshade")
    tab.click("Send offer")
    expect tab.has_text(css("body"), "has changed since") and amounts_offered(bo, lamp).is_empty()
  })
}
