import calls { Edit }
import tasks
import server/scenarios { TestClient, anonymous, checkpoint, kill, start, wait }
import ../share/pricing { Price }
import ./account { joined, signed_in }
import ./activity
import ./board { Search }
import ./endings { call_off_call, hand_over_call, relist, sell }
import ./listings
import ./main { play }
import ./moderation
import ./offers { offer_on }
import ./people { invited }
import ./selling { change_terms, list_item, terms_for }

with scenarios

fn mark_down_by(seller: TestClient, percent: Percent) -> Int {
  seller.send(Server.markdowns.mark_down(percent))
}

// The oldest listing comes first.
fn asking_prices(seller: TestClient) -> List<Price> {
  seller.send(Server.activity.my_listings()).map(it => it.item.details.asking)
}

test "a markdown leaves alone what's withdrawn, sold or taken down" {
  play(() => {
    (ann, bo) = (joined("ann"), joined("bo"))
    _ = list_item(ann, "Lamp")
    (rug, vase) = (list_item(ann, "Rug"), list_item(ann, "Vase"))
    (desk, chair, bike) = (sell(ann, "Desk", bo), sell(ann, "Chair", bo), sell(ann, "Bike", bo))
    ann.send(Server.selling.set_withdrawn(rug, true))
    signed_in("admin").send(Server.moderation.take_down(vase, "Spam"))
    ann.send(hand_over_call(ann, chair))
    bo.send(call_off_call(bo, bike))
    others = [copy rug, vase, desk, chair, bike]
    screens = others.map(id => ann.send(Server.listings.get(id)))
    offers_made = bo.send(Server.activity.my_offers())

    expect mark_down_by(ann, 20) == 1
    expect asking_prices(ann) == [80, 100, 100, 100, 100, 100]
    expect others.map(id => ann.send(Server.listings.get(id))) == screens
    expect bo.send(Server.activity.my_offers()) == offers_made
    relist(ann, rug)
    expect ann.send(Server.selling.terms_of(rug)) == terms_for("Rug")
  })
}

test "a visitor can't mark down, and a moderator marks down only their own" {
  play(() => {
    (ann, bo, mo) = (joined("ann"), joined("bo"), invited("mo", :moderator).0)
    _ = (list_item(ann, "Lamp"), list_item(mo, "Rug"))
    expect mark_down_by(anonymous(), 10) fails e and e.kind is :signed_out
    expect mark_down_by(bo, 10) == 0
    expect mark_down_by(mo, 10) == 1
    expect asking_prices(mo) == [90] and asking_prices(ann) == [100]
  })
}

test "a script can't send any other percentage" {
  play(() => {
    ann = joined("ann")
    _ = list_item(ann, "Lamp", lowest: 20)
    for i, percent in ["0", "51", "-5", "12.5", "null", "100", "15"] {
      client = ann.with_header("idempotency-key", "{i}")
      reply = client.post("/_calls/markdowns/mark_down", "\{\"percent\": {percent}}")
      expect reply.status() == if percent == "15" { 200 } else { 400 }
    }

    expect asking_prices(ann) == [85]
  })
}

test "a markdown may reach a lowest price, but if it would pass one, nothing changes" {
  play(() => {
    ann = joined("ann")
    _ = list_item(ann, "Lamp")
    chair = list_item(ann, "Chair", lowest: 80.01)
    _ = list_item(ann, "Desk", lowest: 80)
    ann.send(Server.selling.set_withdrawn(list_item(ann, "Rug", lowest: 100), true))
    expect mark_down_by(ann, 20) fails e
      and e.field == "percent"
      and e.message.starts_with("That would take “Chair” below your lowest price, so nothing was")
    expect mark_down_by(ann, 21) fails e and e.message.contains("“Chair” and 1 other item below")
    expect mark_down_by(ann, 41) fails e and e.message.contains("“Lamp” and 2 other items below")
    expect asking_prices(ann) == [100, 100, 100, 100]

    change_terms(ann, chair, terms_for("Chair", lowest: 80))
    expect mark_down_by(ann, 20) == 3
    expect asking_prices(ann) == [80, 80, 80, 100]
    expect joined("bo").send(offer_on(chair, 80)) == :bought(80)
  })
}

test "an item that asks a cent keeps its price, and isn't counted" {
  play(() => {
    ann = joined("ann")
    prices: List<Price> = [0.01, 0.02, 100]
    for asking in prices { _ = list_item(ann, "Button", asking: asking, lowest: 0.01) }
    expect mark_down_by(ann, 50) == 2
    expect asking_prices(ann) == [0.01, 0.01, 50]
  })
}

test "an edit that began before a markdown doesn't undo it" {
  play(() => {
    ann = joined("ann")
    lamp = list_item(ann, "Lamp")
    _ = mark_down_by(ann, 20)
    late = Edit.of(terms_for("Lamp"), terms_for("Brass lamp"))
    expect ann.send(Server.selling.update(lamp, late)) fails e and e.code == "changed_elsewhere"
    expect asking_prices(ann) == [80]
  })
}

test "an offer that races a markdown either buys at the old price or costs no try" {
  play(() => {
    simulate(only: [], () => {
      (ann, bo) = (joined("ann"), joined("bo"))
      lamp = list_item(ann, "Lamp")
      offer = offer_on(lamp, 100)
      replies = tasks.map_index(2, i => {
        if i == 0 { bo.post_call(offer) } else { ann.post_call(Server.markdowns.mark_down(20)) }
      })

      page = bo.send(Server.listings.get(lamp))
      if replies[0].status() == 200 {
        expect page.viewer is :in_deal(deal) and deal.price == 80
        expect replies[1].body == "0" and asking_prices(ann) == [100]
      } else {
        expect replies[0].contains("changed this listing") and page.my_offers.is_empty()
        expect replies[1].body == "1" and asking_prices(ann) == [80]
      }
    })
  })
}

test "a markdown counts once, even if the server crashes or its disk fails" {
  play(() => {
    ann = joined("ann")
    for title in ["Lamp", "Rug"] { _ = list_item(ann, title) }
    client = ann.with_header("idempotency-key", "1")
    _ = simulate(() => client.post_call(Server.markdowns.mark_down(10)))
    expect mark_down_by(client, 10) == 2
    kill()
    start([])
    expect mark_down_by(client, 10) == 2
    expect asking_prices(ann) == [90, 90]
  })
}
