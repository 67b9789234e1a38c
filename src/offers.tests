import calls { ExportCall }
import tasks
import server/scenarios { TestClient, anonymous, kill, start }
import ./account { joined }
import ./main { play }
import ./selling { change_terms, list_item, terms_for }
import ./listings

with scenarios

// An offer on the listing as it is now.
pub fn offer_on(id: Str, amount: Price) -> ExportCall<Answer> {
  Server.offers.make(Seen.of(anonymous().send(Server.listings.get(id)).item), amount)
}

fn amounts_offered(buyer: TestClient, id: Str) -> List<Price> {
  buyer.send(Server.listings.get(id)).my_offers
}

test "an offer that reaches the lowest price buys the item, halfway and rounded down" {
  cases: List<(Price, Answer)> = [
    (0.01, :refused),
    (59.99, :refused),
    (60, :bought(60)),
    (60.01, :bought(60)),
    (75.55, :bought(67.77)),
    (100, :bought(80)),
  ]

  play(() => {
    (ann, bo) = (joined("ann"), joined("bo"))
    for (amount, answer) in cases {
      expect bo.send(offer_on(list_item(ann, "Lamp", asking: 100, lowest: 60), amount)) == answer
    }
  })
}

test "each buyer gets three tries at each listing, and nothing gives them back" {
  play(() => {
    (ann, bo, cy) = (joined("ann"), joined("bo"), joined("cy"))
    (lamp, rug) = (list_item(ann, "Lamp"), list_item(ann, "Rug"))
    for _ in 0..3 { expect bo.send(offer_on(lamp, 10)) is :refused }

    change_terms(ann, lamp, terms_for("Lamp", lowest: 50))
    ann.send(Server.selling.set_withdrawn(lamp, true))
    ann.send(Server.selling.set_withdrawn(lamp, false))
    kill()
    start([])
    expect bo.send(offer_on(lamp, 100)) fails e and e.message.contains("all three")

    expect bo.send(offer_on(rug, 60)) == :bought(60)
    for _ in 0..2 { expect cy.send(offer_on(lamp, 10)) is :refused }
    expect cy.send(offer_on(lamp, 70)) == :bought(60)
  })
}

test "an offer that's sent back costs no try" {
  play(() => {
    (ann, bo) = (joined("ann"), joined("bo"))
    lamp = list_item(ann, "Lamp")
    expect bo.send(offer_on(lamp, 100.01)) fails e and e.field == "amount"

    stale = offer_on(lamp, 90)
    change_terms(ann, lamp, terms_for("Lampshade"))
    expect bo.send(stale) fails e and e.code == "changed_elsewhere"

    late = offer_on(lamp, 90)
    _ = joined("cy").send(late)
    expect bo.send(late) fails e and e.message == "Someone else has bought this item."
    expect amounts_offered(bo, lamp).is_empty()
  })
}

test "nobody buys their own item or a withdrawn one, or buys as a visitor" {
  play(() => {
    (ann, bo) = (joined("ann"), joined("bo"))
    lamp = list_item(ann, "Lamp")
    offer = offer_on(lamp, 90)
    expect ann.send(offer) fails e and e.message == "You can't make an offer on your own item."
    expect anonymous().send(offer) fails e and e.kind is :signed_out
    ann.send(Server.selling.set_withdrawn(lamp, true))
    expect bo.send(offer) fails e and e.message == "The seller has withdrawn this item."
  })
}

test "a sale is final" {
  play(() => {
    (ann, bo) = (joined("ann"), joined("bo"))
    lamp = list_item(ann, "Lamp")
    _ = bo.send(offer_on(lamp, 90))
    change = calls.Edit.of(terms_for("Lamp"), terms_for("Lamp", lowest: 90))
    expect ann.send(Server.selling.update(lamp, change)) fails e and e.message.contains("has sold")
    for is_withdrawn in [true, false] {
      expect ann.send(Server.selling.set_withdrawn(lamp, is_withdrawn)) fails e
        and e.message.contains("has sold")
    }

    expect bo.send(offer_on(lamp, 60)) fails e and e.message == "You've already bought this item."
  })
}

test "of four good offers that arrive together, exactly one buys the item" {
  play(() => {
    simulate(only: [], () => {
      lamp = list_item(joined("ann"), "Lamp")
      buyers = ["bo", "cy", "di", "ed"].map(name => joined(name))
      offer = offer_on(lamp, 80)
      replies = tasks.map_index(buyers.size, i => buyers[i].post_call(offer))
      expect replies.count(reply => reply.status() == 200) == 1
      expect replies.count(reply => reply.contains("Someone else has bought")) == 3
      for i, buyer in buyers {
        expect amounts_offered(buyer, lamp).is_empty() == (replies[i].status() != 200)
      }
    })
  })
}

test "a buyer who sends six offers at once still gets three tries" {
  play(() => {
    simulate(only: [], () => {
      (lamp, bo) = (list_item(joined("ann"), "Lamp"), joined("bo"))
      offer = offer_on(lamp, 10)
      replies = tasks.map_index(6, _ => bo.post_call(offer))
      expect replies.count(reply => reply.status() == 200) == 3
      expect amounts_offered(bo, lamp).size == 3
    })
  })
}

test "an offer counts once, even if the server crashes or its disk fails" {
  play(() => {
    (lamp, bo) = (list_item(joined("ann"), "Lamp"), joined("bo"))
    (low, good) = (offer_on(lamp, 10), offer_on(lamp, 80))
    (first, second) =
      (bo.with_header("idempotency-key", "1"), bo.with_header("idempotency-key", "2"))
    _ = simulate(() => first.post_call(low))
    expect first.send(low) is :refused
    expect second.send(good) == :bought(70)
    kill()
    start([])
    expect second.send(good) == :bought(70)
    expect amounts_offered(bo, lamp) == [10, 80]
  })
}
