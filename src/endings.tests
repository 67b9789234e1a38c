import json
import tasks
import test_tabs { BrowserTab, css }
import server/scenarios { anonymous, becomes_true, checkpoint, wait }
import ./board { Search }
import ./helpers {
  call_off_call, change_terms, deal_shown_to, hand_over_call, invited, joined, offer_on,
  put_back_call, relist, sell, signed_in, table_column, terms_for,
}
import ./listings
import ./main { play }
import ./moderation
import ./people
import ./selling

with scenarios

const ended = "This deal has already ended."

test "only its seller can hand a deal over, and it's then final" {
  play(() => {
    (ann, bo) = (joined("ann"), joined("bo"))
    chair = sell(ann, "Chair", bo)
    (handing_over, calling_off) = (hand_over_call(bo, chair), call_off_call(bo, chair))
    for other in [copy bo, joined("cy"), invited("mo", :moderator).0, signed_in("admin")] {
      expect other.send(handing_over) fails e and e.kind is :forbidden
    }

    expect anonymous().send(handing_over) fails e and e.kind is :signed_out
    expect not deal_shown_to(ann, chair).is_handed_over

    ann.send(handing_over)
    expect ann.send(handing_over) fails e and e.message == ended
    for (party, email) in [(copy ann, "bo@example.com"), (bo, "ann@example.com")] {
      expect party.send(calling_off) fails e and e.message == ended
      deal = deal_shown_to(party, chair)
      expect deal.is_handed_over and deal.partner.email == email
      expect deal.lowest == 60 and deal.offer == 80 and deal.price == 70
    }

    expect change_terms(ann, chair, terms_for("Stool")) fails e and e.message.contains("has sold")
    expect ann.send(Server.selling.set_withdrawn(chair, false)) fails e
      and e.message.contains("has sold")
  })
}

test "a deal can be handed over while its listing is down and its buyer is disabled" {
  play(() => {
    (ann, (bo, bo_id), admin) = (joined("ann"), invited("bo"), signed_in("admin"))
    chair = sell(ann, "Chair", bo)
    admin.send(Server.moderation.take_down(chair, "Spam"))
    admin.send(Server.people.set_disabled(bo_id, true))
    ann.send(hand_over_call(ann, chair))
    expect deal_shown_to(ann, chair).is_handed_over
    expect ann.send(Server.listings.get(chair)).status is :taken_down
  })
}

test "nobody else can call off a deal, or find out who its buyer is by trying" {
  play(() => {
    (ann, (bo, bo_id), (cy, cy_id)) = (joined("ann"), invited("bo"), invited("cy"))
    (chair, (_, di_id)) = (sell(ann, "Chair", bo), invited("di"))
    for other in [copy cy, invited("mo", :moderator).0, signed_in("admin"), anonymous()] {
      right = other.post_call(Server.endings.call_off(chair, bo_id, "Mine"))
      wrong = other.post_call(Server.endings.call_off(chair, di_id, "Mine"))
      expect right.status() is 401 | 403 and right.body == wrong.body
    }

    for caller in [cy, copy ann] {
      expect caller.send(Server.endings.call_off(chair, cy_id, "Mine")) fails e
        and e.kind is :not_found
    }

    expect not deal_shown_to(bo, chair).is_handed_over
  })
}

test "a reason has to have from 1 to 300 characters, and can't be blank" {
  play(() => {
    (ann, (bo, bo_id)) = (joined("ann"), invited("bo"))
    chair = sell(ann, "Chair", bo)
    reasons: List<Text> = ["", " \n\u{a0}", "x".repeat(301), "😀".repeat(300)]
    statuses = reasons.map(reason => {
      body = json.fill(`{"id": ?, "buyer_id": ?, "reason": ?}`, chair, bo_id, reason)
      bo.post("/_calls/endings/call_off", body).status()
    })

    expect statuses == [400, 400, 400, 200]
    expect ann.send(Server.listings.get(chair)).call_offs is [record]
      and record.reason == reasons[3]
  })
}

test "exactly one of two endings that arrive together takes effect" {
  set_time_limit(5m)
  is_handover = each(true, false)
  play(() => {
    (ann, bo) = (joined("ann"), joined("bo"))
    desk = sell(ann, "Desk", bo)
    by_ann = if is_handover { hand_over_call(ann, desk) } else { call_off_call(ann, desk) }
    by_bo = call_off_call(bo, desk)
    wait(5s)
    since = checkpoint()
    simulate(only: [], () => {
      replies =
        tasks.map_index(2, i => if i == 0 { ann.post_call(by_ann) } else { bo.post_call(by_bo) })
      expect replies.count(reply => reply.status() == 200) == 1
      expect replies.count(reply => reply.contains(ended)) == 1
      is_handed_over = is_handover and replies[0].status() == 200
      page = ann.send(Server.listings.get(desk))
      expect page.status == if is_handed_over { :sold } else { :withdrawn }
      winner = if replies[0].status() == 200 { "ann" } else { "bo" }
      expect if is_handed_over {
        page.call_offs.is_empty()
      } else {
        page.call_offs is [record] and record.caller_name == winner
      }

      wait(5s)
      mailed = since.outgoing_calls("MAIL").map(it => it.header("To"))
      loser = if winner == "ann" { "bo" } else { "ann" }
      expect if is_handed_over { mailed.is_empty() } else { mailed == ["{loser}@example.com"] }
    })
  })
}

test "a call about an earlier deal doesn't end a later one at the same price" {
  play(() => {
    (ann, bo, cy) = (joined("ann"), joined("bo"), joined("cy"))
    rug = sell(ann, "Rug", bo)
    (calling_off, handing_over) = (call_off_call(ann, rug), hand_over_call(ann, rug))
    bo.send(calling_off)
    relist(ann, rug)
    expect cy.send(offer_on(rug, 80)) == :bought(70)
    expect bo.send(calling_off) fails e and e.message == ended
    for late in [calling_off, handing_over] { expect ann.send(late) fails e and e.message == ended }
    expect bo.send(call_off_call(cy, rug)) fails e and e.kind is :forbidden
    expect not deal_shown_to(cy, rug).is_handed_over
  })
}

test "calling off doesn't lift a takedown, and the former buyer can still read the listing" {
  play(() => {
    (ann, bo, (mo, _)) = (joined("ann"), joined("bo"), invited("mo", :moderator))
    bike = sell(ann, "Bike", bo)
    offer = offer_on(bike, 100)
    mo.send(Server.moderation.take_down(bike, "Spam"))
    bo.send(call_off_call(bo, bike))
    expect bo.send(Server.listings.get(bike)).status is :taken_down
    expect bo.send(offer) fails e and e.message == "Your deal on this item was called off."
    expect change_terms(ann, bike, terms_for("Trike")) fails e and e.kind is :forbidden
    expect relist(ann, bike) fails e and e.kind is :forbidden

    mo.send(put_back_call(mo, bike))
    expect ann.send(Server.listings.get(bike)).status is :withdrawn
    expect anonymous().send(Server.board.browse(Search {})).total == 0
    relist(ann, bike)
    expect anonymous().send(Server.board.browse(Search {})).total == 1
  })
}

// ## Through the page

test "a seller confirms a handover, and both people's screens and lists say so" with test_tabs {
  play(() => {
    (ann, bo) = (joined("ann"), joined("bo"))
    (_, chair) = (sell(ann, "Table", bo), sell(ann, "Chair", bo))
    (seller, buyer) = (ann.open_tab("/listings/{chair}"), bo.open_tab("/listings/{chair}"))
    expect buyer.is_visible("Open") and not buyer.is_visible("Mark as handed over")
    seller.click("Mark as handed over")
    seller.click("Cancel")
    expect not deal_shown_to(ann, chair).is_handed_over

    seller.click("Mark as handed over")
    seller.click("Yes, it's handed over")
    expect seller.is_visible("It's marked as handed over.")
    for (tab, email) in [(seller, "bo@example.com"), (buyer, "ann@example.com")] {
      expect becomes_true(5s, () => tab.is_visible("Handed over"))
      expect tab.texts(css(".meeting dd")) == ["$60", "$70", "$80"] and tab.is_visible(email)
      expect tab.count(css(".terms button")) == 0
    }

    seller.visit("/selling")
    expect table_column(seller, 1) == ["Chair", "Table"]
    expect table_column(seller, 8) == ["Handed over", "Open"]
    buyer.visit("/offers")
    expect table_column(buyer, 1) == ["Chair", "Table"]
    expect table_column(buyer, 6) == ["Handed over", "Open"]
  })
}

fn call_off_by_form(tab: BrowserTab, reason: Str) {
  tab.click("Call off the deal")
  tab.type("Reason", reason)
  tab.click("Call it off")
}

test "a buyer can back out of calling off, and has to give a reason" with test_tabs {
  set_time_limit(2m)
  play(() => {
    (ann, bo) = (joined("ann"), joined("bo"))
    chair = sell(ann, "Chair", bo)
    tab = bo.open_tab("/listings/{chair}")
    for reason in [Text(" "), "x".repeat(301)] {
      call_off_by_form(tab, reason)
      expect tab.is_visible("Give a reason, in up to 300 characters.")
      tab.click("Cancel")
      expect not deal_shown_to(bo, chair).is_handed_over
    }

    call_off_by_form(tab, "It's broken.")
    expect tab.is_visible("The deal is called off.") and tab.count(css("dialog[open]")) == 0
    expect tab.texts(css(".record h2, .record .reason")) == ["Called off by bo", "It's broken."]
    expect not tab.is_visible("ann@example.com") and tab.count(css(".terms button")) == 0
  })
}

test "a deal is called off once, and its caller is told so, whatever the network does"
    with test_tabs {
  set_time_limit(2m)
  play(() => {
    (ann, bo) = (joined("ann"), joined("bo"))
    tab = bo.open_tab("/listings/{sell(ann, "Desk", bo)}")
    wait(5s)
    since = checkpoint()
    tab.set_network(each(:lost_request(1), :lost_reply(1), :repeat(5s)))
    call_off_by_form(tab, "Too big")
    expect becomes_true(10s, () => tab.is_visible("The deal is called off."))
    wait(45s)
    expect tab.count(css(".record")) == 1 and not tab.screen().contains(ended)
    expect since.outgoing_calls("MAIL").size == 1
  })
}

// The screen may catch up with Cy's deal while Ann is confirming, or only after she has.
test "a screen that was cut off can't end the deal that came after the one it showed"
    with test_tabs {
  set_time_limit(2m)
  (is_handover, catches_up) = (each(false, true), each(false, true))
  play(() => {
    (ann, bo, cy) = (joined("ann"), joined("bo"), joined("cy"))
    rug = sell(ann, "Rug", bo)
    tab = ann.open_tab("/listings/{rug}")
    tab.set_network(:offline)
    bo.send(call_off_call(bo, rug))
    relist(ann, rug)
    expect cy.send(offer_on(rug, 80)) == :bought(70)

    expect tab.is_visible("bo@example.com")
    tab.click(if is_handover { "Mark as handed over" } else { "Call off the deal" })
    if not is_handover { tab.type("Reason", "No show") }
    if catches_up {
      tab.set_network(:ok)
      expect becomes_true(1m, () => tab.has_text(css(".partner"), "cy@example.com"))
    }

    tab.click(if is_handover { "Yes, it's handed over" } else { "Call it off" })
    tab.set_network(:ok)
    expect becomes_true(30s, () => tab.screen().contains(ended))
    expect not deal_shown_to(cy, rug).is_handed_over
  })
}

test "a seller is told if the deal is called off while they're confirming a handover"
    with test_tabs {
  play(() => {
    (ann, bo) = (joined("ann"), joined("bo"))
    desk = sell(ann, "Desk", bo)
    tab = ann.open_tab("/listings/{desk}")
    tab.click("Mark as handed over")
    bo.send(call_off_call(bo, desk))
    expect becomes_true(5s, () => tab.count(css(".record")) == 1)
    tab.click("Yes, it's handed over")
    expect tab.screen().contains(ended)
  })
}
