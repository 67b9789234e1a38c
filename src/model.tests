// Plays generated steps on the real server and on a plain model of NOTES.md, and compares what
// everyone is shown after each. It covers what the proofs leave out: that no call panics, that no
// list misses a row, and that the route for photos knows who is asking.
import calls { Seen }
import server/scenarios { Reply, TestClient, anonymous, kill, move_clock, start }
import ../share/pricing { Percent, Price, Usd }
import ./activity
import ./board { Search }
import ./endings
import ./helpers {
  add_photo, change_terms, id_of, invited, joined, list_item, offer_on, put_back_call, signed_in,
  terms_for,
}
import ./listings
import ./main { play }
import ./markdowns
import ./moderation
import ./offers
import ./selling

// Ann sells the lamp. Between them, they've got their accounts in each of the three ways.
type Person = ann | bo | cy | admin | visitor

// She asks $100 at first.
table Amount | price: Price {
  cent       | 0.01
  just_under | 59.99
  sixty      | 60
  odd        | 75.55
  too_much   | 100.01
}

// How many of Di's items someone tries to buy.
table Basket | count: Int {
  one        | 1
  nine       | 9
}

// The middle one takes $100 to just the first lowest price.
table Cut | percent: Percent {
  least   | 1
  forty   | 40
  most    | 50
}

type Ending = hand_over | call_off

// Which of the lamp's deals a call is about.
type Which = first | latest

type Step =
  | offer(Person, Amount)
  | end_deal(Person, Ending, Which)
  | shop_elsewhere(Person, Basket)
  | next_day
  | set_lowest(Amount)
  | mark_down(Person, Cut)
  | set_withdrawn(Bool)
  | set_down(Bool)
  | crash

type Steps = List<Step> where it.size <= 12

data PastDeal { buyer: Person, caller: Person, lowest: Price, cents_paid: Int }

data Lamp {
  asking: Price = 100,
  lowest: Price = 60,
  is_withdrawn: Bool = false,
  is_down: Bool = false,
  tries: List<(Person, Price)> = [],
  buyer: Person? = none,
  cents_paid: Int = 0,
  is_handed_over: Bool = false,
  called_off: List<PastDeal> = [],  // The oldest comes first.
  bought_today: List<Person> = [],  // The buyer in each of today's sales, including Di's.
  bought_elsewhere: List<Person> = [],
}

fn Lamp.may_buy_today(self, person: Person) -> Bool {
  person is not :visitor and @bought_today.count(it => it == person) < 10
}

fn Lamp.offers_by(self, person: Person) -> List<Price> {
  @tries.filter(it => it.0 == person).map(it => it.1)
}

fn Lamp.is_former_buyer(self, person: Person) -> Bool { @called_off.any(it => it.buyer == person) }

// Everyone who has bought it, in order.
fn Lamp.buyers(self) -> List<Person> {
  var buyers = @called_off.map(it => it.buyer)
  if @buyer is some(buyer) { buyers.push(buyer) }
  buyers
}

fn Lamp.may_change(self) -> Bool { @buyer is none and not @is_down }
fn Lamp.is_for_sale(self) -> Bool { @may_change() and not @is_withdrawn }

fn Lamp.is_shown_to(self, person: Person) -> Bool {
  if person is :ann | :admin or @is_former_buyer(person) { return true }
  if @is_down { return @buyer == person }
  not @is_withdrawn or not @offers_by(person).is_empty()
}

fn compare_with_model(steps: [Step]) {
  (ann, admin, di) = (joined("ann"), signed_in("admin"), joined("di"))
  clients = [copy ann, joined("bo"), invited("cy").0, copy admin, anonymous()]
  id = list_item(ann, "Lamp", asking: 100, lowest: 60)
  add_photo(ann, id)
  var item = ann.send(Server.listings.get(id)).item
  var lamp = Lamp {}
  for step in steps {
    match step {
      :offer(person, amount) => {
        answer: offers.Answer? = clients[Int(person)].send(
          Server.offers.make(Seen.of(item), amount.price)
        ) catch e {
          expect e.kind is :forbidden | :invalid | :signed_out
          none
        }

        compare_answer(edit lamp, person, amount.price, answer)
      }
      :end_deal(person, ending, which) => {
        buyers = lamp.buyers()
        buyer = (if which is :first { buyers.first() } else { buyers.last() }) else Person.bo
        call = match ending {
          :hand_over => Server.endings.hand_over(id, id_of(admin, buyer.name))
          :call_off => Server.endings.call_off(id, id_of(admin, buyer.name), "No show")
        }

        compare_ending(edit lamp, person, ending, buyer, clients[Int(person)].post_call(call))
      }
      :shop_elsewhere(person, basket) => for _ in 0..basket.count {
        compare_shopping(edit lamp, person, clients[Int(person)], di)
      }
      :next_day => {
        move_clock(24h)
        lamp.bought_today.clear()
      }
      :set_lowest(amount) => {
        terms = terms_for("Lamp", asking: lamp.asking, lowest: amount.price)
        if lamp.may_change() and amount.price <= lamp.asking {
          change_terms(ann, id, terms)
          lamp.lowest = amount.price
        } else {
          expect change_terms(ann, id, terms) fails e and e.kind is :forbidden | :invalid
        }
      }
      :mark_down(person, cut) => {
        reply = clients[Int(person)].post_call(Server.markdowns.mark_down(cut.percent))
        compare_markdown(edit lamp, person, cut.percent, reply)
        item.details.asking = lamp.asking
      }
      :set_withdrawn(is_withdrawn) => {
        reply = ann.post_call(Server.selling.set_withdrawn(id, is_withdrawn))
        expect (reply.status() == 200) == lamp.may_change()
        if lamp.may_change() { lamp.is_withdrawn = is_withdrawn }
      }
      :set_down(is_down) => {
        if is_down { admin.send(Server.moderation.take_down(id, "Spam")) }
        if lamp.is_down and not is_down { admin.send(put_back_call(admin, id)) }
        lamp.is_down = is_down
      }
      :crash => {
        kill()
        start([])
      }
    }

    expect anonymous().send(Server.board.browse(Search {})).cards.is_empty() != lamp.is_for_sale()
    for person in Person.all {
      compare_screens(lamp, person, clients[Int(person)], id, item.photo_ids[0])
    }
  }
}

// Di lists an item, and withdraws it if it doesn't sell.
fn compare_shopping(edit lamp: Lamp, person: Person, client: TestClient, di: TestClient) {
  id = list_item(di, "Record")
  if lamp.may_buy_today(person) {
    expect client.send(offer_on(id, 80)) == :bought(70)
    lamp.bought_today.push(person)
    lamp.bought_elsewhere.push(person)
  } else {
    expect client.send(offer_on(id, 80)) fails e and e.kind is :forbidden | :signed_out
    di.send(Server.selling.set_withdrawn(id, true))
  }
}

fn compare_markdown(edit lamp: Lamp, person: Person, percent: Int, reply: Reply) {
  // Rounding the price down is rounding the saving up.
  cents = lamp.asking.units - (lamp.asking.units * percent).ceil_div(100)
  if person is :visitor {
    expect reply.status() == 401
  } else if person is not :ann or not lamp.is_for_sale() or cents == 0 {
    expect reply.body == "0"
  } else if cents < lamp.lowest.units {
    expect reply.status() == 400 and reply.contains("nothing was marked down")
  } else {
    expect reply.body == "1"
    lamp.asking = Usd.units(cents)
  }
}

fn compare_ending(edit lamp: Lamp, person: Person, ending: Ending, buyer: Person, reply: Reply) {
  is_allowed = person is :ann or (person == buyer and ending is :call_off)
  if not is_allowed or not lamp.buyers().has(buyer) {
    expect reply.status() is 401 | 403 | 404
    return
  }

  if lamp.buyer != buyer or lamp.is_handed_over {
    expect reply.contains("This deal has already ended.")
    return
  }

  expect reply.status() == 200
  if ending is :hand_over {
    lamp.is_handed_over = true
    return
  }

  lamp.called_off.push(PastDeal {
    buyer,
    caller: person,
    lowest: lamp.lowest,
    cents_paid: lamp.cents_paid,
  })

  lamp.buyer = none
  lamp.is_withdrawn = true
}

// `answer` is none if the offer was sent back.
fn compare_answer(edit lamp: Lamp, person: Person, amount: Price, answer: offers.Answer?) {
  has_try = person is not :ann | :visitor
    and lamp.offers_by(person).size < 3
    and not lamp.is_former_buyer(person)
  if not (has_try and lamp.may_buy_today(person) and lamp.is_for_sale() and amount <= lamp.asking) {
    expect answer is none
    return
  }

  lamp.tries.push((person, amount))
  if amount < lamp.lowest {
    expect answer is some(:refused)
    return
  }

  lamp.buyer = person
  lamp.bought_today.push(person)
  lamp.cents_paid = (lamp.lowest.units + amount.units) / 2
  expect answer is some(:bought(price)) and price.units == lamp.cents_paid
}

fn compare_screens(lamp: Lamp, person: Person, client: TestClient, id: Str, photo_id: Str) {
  (is_shown, offered) = (lamp.is_shown_to(person), lamp.offers_by(person))
  expect client.get("/photos/{id}/{photo_id}").status() == if is_shown { 200 } else { 404 }
  if person is not :visitor {
    attempts = client.send(Server.activity.my_offers())
    listed = attempts.filter(it => it.item.id == id)
    expect attempts.size - listed.size == lamp.bought_elsewhere.count(it => it == person)
    expect listed.size == if is_shown and not offered.is_empty() { 1 } else { 0 }
    expect listed.all(it => it.tries_used == offered.size and it.last_offer == offered.last())
    expect listed.all(it => it.is_called_off == lamp.is_former_buyer(person))
    own = client.send(Server.activity.my_listings())
    expect own.size == if person is :ann { 1 } else { 0 }
    expect own.all(it => it.facts.lowest == lamp.lowest)
    expect own.all(it => it.facts.refused_count == lamp.tries.size - lamp.buyers().size)
  }

  if not is_shown {
    expect client.send(Server.listings.get(id)) fails e and e.kind is :not_found
    return
  }

  page = client.send(Server.listings.get(id))
  expect page.item.details.asking == lamp.asking
  expect page.my_offers == offered and (page.takedown is not none) == lamp.is_down
  expect (page.viewer is :former_buyer(_)) == lamp.is_former_buyer(person)
  past_deals = lamp.called_off.filter(it => person is :ann or it.buyer == person).reversed()
  expect page.call_offs.size == past_deals.size
  for i, record in page.call_offs {
    past = past_deals[i]
    expect record.buyer_name.lower_ascii() == past.buyer.name
    expect record.caller_name.lower_ascii() == past.caller.name
    expect record.lowest == past.lowest and record.price.units == past.cents_paid
    expect lamp.offers_by(past.buyer).last() == record.offer
  }

  if lamp.buyer is some(buyer) and (person is :ann or person == buyer) {
    partner = if person is :ann { buyer } else { Person.ann }
    expect page.viewer is :in_deal(deal)
      and deal.price.units == lamp.cents_paid
      and deal.is_handed_over == lamp.is_handed_over
      and deal.partner.email == "{partner.name}@example.com"
  } else {
    expect page.viewer is not :in_deal(_)
  }
}

test "the server agrees with a plain model of a listing" (steps: Steps) with scenarios {
  set_time_limit(5m)
  play(() => compare_with_model(steps))
}

// Generated steps seldom get this far.
test "it agrees with the model through a listing's whole life" with scenarios {
  play(() => compare_with_model([
    :offer(:bo, :cent),
    :set_withdrawn(true),
    :set_down(true),
    :set_withdrawn(false),
    :set_down(false),
    :set_withdrawn(false),
    :offer(:bo, :too_much),
    :offer(:bo, :just_under),
    :set_lowest(:odd),
    :offer(:bo, :sixty),
    :set_lowest(:sixty),
    :offer(:bo, :odd),
    :offer(each(:cy, :admin), :odd),
    :crash,
    :set_lowest(:cent),
    :set_down(true),
    :set_down(false),
  ]))
}

test "it agrees with the model when a buyer reaches the day's limit" with scenarios {
  play(() => compare_with_model([
    :shop_elsewhere(:bo, :nine),
    :offer(:bo, :cent),
    :shop_elsewhere(:bo, :nine),
    :offer(:bo, :sixty),
    :next_day,
    :shop_elsewhere(:bo, :nine),
    :offer(:bo, :sixty),
    :shop_elsewhere(:bo, :one),
    :shop_elsewhere(:cy, :one),
  ]))
}

// Generated steps seldom reach a second deal, so these follow one that was called off.
test "it agrees with the model once a listing has sold again" (steps: Steps) with scenarios {
  set_time_limit(5m)
  sold_again: List<Step> = [
    :offer(:bo, :odd),
    :end_deal(:ann, :call_off, :latest),
    :set_withdrawn(false),
    :offer(:cy, :sixty),
  ]

  play(() => compare_with_model(sold_again + steps))
}

test "it agrees with the model through three deals" with scenarios {
  play(() => compare_with_model([
    :offer(:cy, :cent),
    :shop_elsewhere(:bo, :nine),
    :offer(:bo, :odd),
    :end_deal(:bo, :hand_over, :latest),
    :end_deal(:admin, :call_off, :latest),
    :set_down(true),
    :end_deal(:bo, :call_off, :latest),
    :shop_elsewhere(:bo, :one),
    :set_down(false),
    :set_lowest(:just_under),
    :set_withdrawn(false),
    :next_day,
    :offer(:bo, :odd),
    :offer(:admin, :sixty),
    :end_deal(:ann, each(:call_off, :hand_over), :first),
    :end_deal(:ann, :call_off, :latest),
    :crash,
    :set_withdrawn(false),
    :offer(:cy, :odd),
    :end_deal(:ann, :hand_over, :latest),
    :end_deal(:cy, :call_off, :latest),
    :set_down(true),
  ]))
}

test "it agrees with the model through markdowns at each stage of a listing" with scenarios {
  play(() => compare_with_model([
    :offer(:cy, :just_under),
    :mark_down(:ann, :most),
    :mark_down(:admin, :forty),
    :mark_down(:ann, :forty),
    :mark_down(:ann, :least),
    :set_lowest(:odd),
    :offer(:bo, :odd),
    :offer(:bo, :sixty),
    :mark_down(:ann, :least),
    :end_deal(:bo, :call_off, :latest),
    :set_lowest(:cent),
    :mark_down(:ann, :least),
    :set_withdrawn(false),
    :set_down(true),
    :mark_down(:ann, :least),
    :set_down(false),
    :mark_down(:ann, :least),
    :mark_down(:ann, :least),
    :crash,
    :offer(:cy, :cent),
  ]))
}
