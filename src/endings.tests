import calls { ExportCall }
import tasks
import test_tabs { css }
import server/scenarios { TestClient, anonymous, becomes_true }
import ./account { joined, signed_in }
import ./activity { table_column }
import ./board { Search }
import ./deals { Deal }
import ./listings
import ./main { play }
import ./moderation { put_back_call }
import ./offers { offer_on }
import ./people { invited }
import ./selling { change_terms, list_item, terms_for }

with scenarios

const ended = "This deal has already ended."

// The seller lists an item, and the buyer gets it for $70. Returns the listing's id.
pub fn sell(seller: TestClient, title: Str, buyer: TestClient) -> Text {
  id = list_item(seller, title)
  expect buyer.send(offer_on(id, 80)) == :bought(70)
  id
}

pub fn deal_shown_to(party: TestClient, id: Str) -> Deal {
  :in_deal(deal) = party.send(Server.listings.get(id)).viewer else panic("they have no deal")
  deal
}

// The call that ends the deal which `party` is shown now.
pub fn hand_over_call(party: TestClient, id: Str) -> ExportCall<()> {
  Server.endings.hand_over(id, deal_shown_to(party, id).buyer_id)
}

pub fn call_off_call(party: TestClient, id: Str, reason: Reason = "No show") -> ExportCall<()> {
  Server.endings.call_off(id, deal_shown_to(party, id).buyer_id, reason)
}

pub fn relist(seller: TestClient, id: Str) { seller.send(Server.selling.set_withdrawn(id, false)) }

test "only its seller can hand a deal over, and it's then final" {
  play(() => {
    (ann, bo) = (joined("ann"), joined("bo"))
    chair = sell(ann, "Chair", bo)
    (handing_over, calling_off) = (hand_over_call(bo, chair), call_off_call(bo, chair))
    for other in [copy bo, joined("cy"), invited("mo", :moderator).0, signed_in("admin")] {
      expect other.send(handing_over) fails e and e.kind is :forbidden
    }

    expect anonymous().send(handing_over) fails e and e.kind is :signed_out
    expect not deal_shown_to(ann, chair).is_handed_over

    ann.send(handing_over)
    expect ann.send(handing_over) fails e and e.message == ended
    for (party, email) in [(copy ann, "bo@example.com"), (bo, "ann@example.com")] {
      expect party.send(calling_off) fails e and e.message == ended
      deal = deal_shown_to(party, chair)
      expect deal.is_handed_over and deal.partner.email == email
      expect deal.lowest == 60 and deal.offer == 80 and deal.price == 70
    }

    expect change_terms(ann, chair, terms_for("Stool")) fails e and e.message.contains("has sold")
    expect ann.send(Server.selling.set_withdrawn(chair, false)) fails e
      and e.message.contains("has sold")
  })
}

test "a deal can be handed over while its listing is down and its buyer is disabled" {
  play(() => {
    (ann, (bo, bo_id), admin) = (joined("ann"), invited("bo"), signed_in("admin"))
    chair = sell(ann, "Chair", bo)
    admin.send(Server.moderation.take_down(chair, "Spam"))
    admin.send(Server.people.set_disabled(bo_id, true))
    ann.send(hand_over_call(ann, chair))
    expect deal_shown_to(ann, chair).is_handed_over
    expect ann.send(Server.listings.get(chair)).status is :taken_down
  })
}

test "nobody else can call off a deal, or find out who its buyer is by trying" {
  play(() => {
    (ann, (bo, bo_id), (cy, cy_id)) = (joined("ann"), invited("bo"), invited("cy"))
    (chair, (_, di_id)) = (sell(ann, "Chair", bo), invited("di"))
    for other in [copy cy, invited("mo", :moderator).0, signed_in("admin"), anonymous()] {
      right = other.post_call(Server.endings.call_off(chair, bo_id, "Mine"))
      wrong = other.post_call(Server.endings.call_off(chair, di_id, "Mine"))
      expect right.status() is 401 | 403 and right.body == wrong.body
    }

    for caller in [cy, copy ann] {
      expect caller.send(Server.endings.call_off(chair, cy_id, "Mine")) fails e
        and e.kind is :not_found
    }

    expect not deal_shown_to(bo, chair).is_handed_over
  })
}

test "exactly one of two endings that arrive together takes effect" {
  set_time_limit(5m)
  is_handover = each(true, false)
  play(() => {
    (ann, bo) = (joined("ann"), joined("bo"))
    desk = sell(ann, "Desk", bo)
    by_ann = if is_handover { hand_over_call(ann, desk) } else { call_off_call(ann, desk) }
    by_bo = call_off_call(bo, desk)
    simulate(only: [], () => {
      replies =
        tasks.map_index(2, i => if i == 0 { ann.post_call(by_ann) } else { bo.post_call(by_bo) })
      expect replies.count(reply => reply.status() == 200) == 1
      expect replies.count(reply => reply.contains(ended)) == 1
      is_handed_over = is_handover and replies[0].status() == 200
      page = ann.send(Server.listings.get(desk))
      expect page.status == if is_handed_over { :sold } else { :withdrawn }
    })
  })
}

test "a call about an earlier deal doesn't end a later one at the same price" {
  play(() => {
    (ann, bo, cy) = (joined("ann"), joined("bo"), joined("cy"))
    rug = sell(ann, "Rug", bo)
    (calling_off, handing_over) = (call_off_call(ann, rug), hand_over_call(ann, rug))
    bo.send(calling_off)
    relist(ann, rug)
    expect cy.send(offer_on(rug, 80)) == :bought(70)
    expect bo.send(calling_off) fails e and e.message == ended
    for late in [calling_off, handing_over] { expect ann.send(late) fails e and e.message == ended }
    expect bo.send(call_off_call(cy, rug)) fails e and e.kind is :forbidden
    expect not deal_shown_to(cy, rug).is_handed_over
  })
}

test "calling off doesn't lift a takedown, and the former buyer can still read the listing" {
  play(() => {
    (ann, bo, (mo, _)) = (joined("ann"), joined("bo"), invited("mo", :moderator))
    bike = sell(ann, "Bike", bo)
    offer = offer_on(bike, 100)
    mo.send(Server.moderation.take_down(bike, "Spam"))
    bo.send(call_off_call(bo, bike))
    expect bo.send(Server.listings.get(bike)).status is :taken_down
    expect bo.send(offer) fails e and e.message == "Your deal on this item was called off."
    expect change_terms(ann, bike, terms_for("Trike")) fails e and e.kind is :forbidden
    expect relist(ann, bike) fails e and e.kind is :forbidden

    mo.send(put_back_call(mo, bike))
    expect ann.send(Server.listings.get(bike)).status is :withdrawn
    expect anonymous().send(Server.board.browse(Search {})).total == 0
    relist(ann, bike)
    expect anonymous().send(Server.board.browse(Search {})).total == 1
  })
}

// ## Through the page

test "a seller confirms a handover, and both people's screens and lists say so" with test_tabs {
  play(() => {
    (ann, bo) = (joined("ann"), joined("bo"))
    (_, chair) = (sell(ann, "Table", bo), sell(ann, "Chair", bo))
    (seller, buyer) = (ann.open_tab("/listings/{chair}"), bo.open_tab("/listings/{chair}"))
    expect buyer.is_visible("Open") and not buyer.is_visible("Mark as handed over")
    seller.click("Mark as handed over")
    seller.click("Cancel")
    expect not deal_shown_to(ann, chair).is_handed_over

    seller.click("Mark as handed over")
    seller.click("Yes, it's handed over")
    expect seller.is_visible("It's marked as handed over.")
    for (tab, email) in [(seller, "bo@example.com"), (buyer, "ann@example.com")] {
      expect becomes_true(5s, () => tab.is_visible("Handed over"))
      expect tab.texts(css(".meeting dd")) == ["$60", "$70", "$80"] and tab.is_visible(email)
      expect tab.count(css(".terms button")) == 0
    }

    seller.visit("/selling")
    expect table_column(seller, 1) == ["Chair", "Table"]
    expect table_column(seller, 8) == ["Handed over", "Open"]
    buyer.visit("/offers")
    expect table_column(buyer, 1) == ["Chair", "Table"]
    expect table_column(buyer, 6) == ["Handed over", "Open"]
  })
}
