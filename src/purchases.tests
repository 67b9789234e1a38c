// A sale takes no payment, so no one account may buy up the board.
import calls { ExportCall }
import tasks
import test_tabs { css }
import server/scenarios { becomes_true, checkpoint, kill, move_clock, start, wait }
import ../share/pricing { Price }
import ./helpers { call_off_call, joined, list_item, offer_by_form, offer_on, sell_many, signed_in }
import ./listings
import ./main { play }
import ./moderation
import ./offers { Answer }
import ./selling

with scenarios

const at_limit = "You can buy up to 10 items a day."

// Sets the server's clock to this long after the start of its day.
fn set_time_of_day(time: Duration) {
  move_clock(time - Duration.from_ms(checkpoint().at % 24h.ms()))
}

test "after ten purchases, an offer of any amount is sent back and costs no try" with test_tabs {
  play(() => {
    (ann, bo) = (joined("ann"), joined("bo"))
    for _ in 0..2 {
      expect bo.send(offer_on(list_item(ann, "Rug"), 50)) is :refused
    }

    _ = sell_many(ann, 10, bo)

    lamp = list_item(ann, "Lamp")
    amounts: List<Price> = [10, 60, 100, 100.01]
    replies = amounts.map(amount => bo.post_call(offer_on(lamp, amount)))
    expect replies.all(reply => reply.status() == 403 and reply.body == replies[0].body)
    expect bo.send(offer_on(lamp, 60)) fails e and e.message == at_limit
    expect bo.send(Server.listings.get(lamp)).my_offers.is_empty()
    expect ann.send(Server.listings.get(lamp)).viewer is :seller(facts) and facts.refused_count == 0

    tab = bo.open_tab("/listings/{lamp}")
    expect tab.texts(css(".terms h2")) == [at_limit] and tab.count(css(".terms form")) == 0
    expect joined("cy").send(offer_on(lamp, 61)) == :bought(60.50)
    wait(1s)
    expect tab.texts(css(".terms h2")) == ["Someone else has bought this item."]
  })
}

test "a day's purchases count until midnight in UTC, despite a takedown or a restart" {
  play(() => {
    (ann, bo) = (joined("ann"), joined("bo"))
    set_time_of_day(23h)
    ids = sell_many(ann, 10, bo)
    signed_in("admin").send(Server.moderation.take_down(ids[0], "Spam"))
    offer = offer_on(list_item(ann, "Lamp"), 80)
    kill()
    start([])

    set_time_of_day(23h + 59m)
    expect bo.send(offer) fails e and e.message == at_limit
    set_time_of_day(24h)
    expect bo.send(offer) == :bought(70)
  })
}

test "a purchase that's called off still counts on the day that it was made, and on no other" {
  play(() => {
    (ann, bo) = (joined("ann"), joined("bo"))
    set_time_of_day(22h)
    ids = sell_many(ann, 10, bo)
    for id in ids[..3] { bo.send(call_off_call(bo, id)) }
    offer = offer_on(list_item(ann, "Lamp"), 80)
    set_time_of_day(23h + 59m)
    expect bo.send(offer) fails e and e.message == at_limit
    expect bo.send(Server.listings.get(ids[0])).viewer is :former_buyer(obstacle)
      and obstacle == "Your deal on this item was called off."

    set_time_of_day(24h)
    expect bo.send(offer) == :bought(70)
    for id in ids[3..5] { ann.send(call_off_call(ann, id)) }
    _ = sell_many(ann, 9, bo)
  })
}

test "of five good offers that a buyer with nine purchases sends together, exactly one buys" {
  set_time_limit(5m)
  play(() => {
    (ann, bo) = (joined("ann"), joined("bo"))
    _ = sell_many(ann, 9, bo)
    ids = List.filled_by(5, _ => list_item(ann, "Lamp"))
    offers = ids.map(id => offer_on(id, 80))
    simulate(only: [], () => {
      replies = tasks.map_index(5, i => bo.post_call(offers[i]))
      expect replies.count(reply => reply.status() == 200) == 1
      expect replies.count(reply => reply.contains(at_limit)) == 4
      for i, id in ids {
        (page, is_bought) = (bo.send(Server.listings.get(id)), replies[i].status() == 200)
        expect (page.status is :on_sale) != is_bought and page.my_offers.is_empty() != is_bought
      }
    })
  })
}

test "the tenth purchase stands if its reply is lost, and the form is back at midnight"
    with test_tabs {
  play(() => {
    (ann, bo) = (joined("ann"), joined("bo"))
    _ = sell_many(ann, 9, bo)
    tab = bo.open_tab("/listings/{list_item(ann, "Lamp")}")
    tab.set_network(:lost_reply(1))
    offer_by_form(tab, "80")
    wait(45s)
    expect tab.is_visible("It's a deal! You bought it for $70.")
    expect not tab.has_text(css("body"), at_limit)

    tab.visit("/listings/{list_item(ann, "Rug")}")
    expect tab.is_visible(at_limit)
    set_time_of_day(24h)
    expect becomes_true(5s, () => tab.is_visible("Make an offer"))
  })
}

test "the limit holds for an admin, and any other reason not to offer comes first" {
  play(() => {
    (ann, admin) = (joined("ann"), signed_in("admin"))
    (tried, withdrawn, down) = (list_item(ann, "Rug"), list_item(ann, "Mug"), list_item(ann, "Cup"))
    for _ in 0..3 { expect admin.send(offer_on(tried, 10)) is :refused }
    cases: List<(ExportCall<Answer>, Text)> = [
      (offer_on(list_item(ann, "Lamp"), 80), at_limit),
      (offer_on(tried, 80), "You've used all three of your tries."),
      (offer_on(withdrawn, 80), "The seller has withdrawn this item."),
      (offer_on(down, 80), "A moderator has taken this listing down."),
      (offer_on(list_item(admin, "Vase"), 80), "You can't make an offer on your own item."),
      (offer_on(sell_many(ann, 10, admin)[0], 80), "You've already bought this item."),
    ]

    ann.send(Server.selling.set_withdrawn(withdrawn, true))
    admin.send(Server.moderation.take_down(down, "Spam"))
    for (offer, reason) in cases { expect admin.send(offer) fails e and e.message == reason }
  })
}
