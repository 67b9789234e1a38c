import calls { ExportCall }
import test_tabs { css }
import server/scenarios { TestClient, anonymous, becomes_true }
import ./account { joined, signed_in }
import ./activity { table_column }
import ./deals { Deal }
import ./listings
import ./main { play }
import ./moderation
import ./offers { offer_on }
import ./people { invited }
import ./selling { change_terms, list_item, terms_for }

with scenarios

const ended = "This deal has already ended."

// The seller lists an item, and the buyer gets it for $70. Returns the listing's id.
pub fn sell(seller: TestClient, title: Str, buyer: TestClient) -> Text {
  id = list_item(seller, title)
  expect buyer.send(offer_on(id, 80)) == :bought(70)
  id
}

pub fn deal_shown_to(party: TestClient, id: Str) -> Deal {
  :in_deal(deal) = party.send(Server.listings.get(id)).viewer else panic("they have no deal")
  deal
}

// The call that ends the deal which `party` is shown now.
pub fn hand_over_call(party: TestClient, id: Str) -> ExportCall<()> {
  Server.endings.hand_over(id, deal_shown_to(party, id).buyer_id)
}

test "only its seller can hand a deal over, and it's then final" {
  play(() => {
    (ann, bo) = (joined("ann"), joined("bo"))
    chair = sell(ann, "Chair", bo)
    handing_over = hand_over_call(bo, chair)
    for other in [copy bo, joined("cy"), invited("mo", :moderator).0, signed_in("admin")] {
      expect other.send(handing_over) fails e and e.kind is :forbidden
    }

    expect anonymous().send(handing_over) fails e and e.kind is :signed_out
    expect not deal_shown_to(ann, chair).is_handed_over

    ann.send(handing_over)
    expect ann.send(handing_over) fails e and e.message == ended
    for (party, email) in [(copy ann, "bo@example.com"), (bo, "ann@example.com")] {
      deal = deal_shown_to(party, chair)
      expect deal.is_handed_over and deal.partner.email == email
      expect deal.lowest == 60 and deal.offer == 80 and deal.price == 70
    }

    expect change_terms(ann, chair, terms_for("Stool")) fails e and e.message.contains("has sold")
    expect ann.send(Server.selling.set_withdrawn(chair, false)) fails e
      and e.message.contains("has sold")
  })
}

test "a deal can be handed over while its listing is down and its buyer is disabled" {
  play(() => {
    (ann, (bo, bo_id), admin) = (joined("ann"), invited("bo"), signed_in("admin"))
    chair = sell(ann, "Chair", bo)
    admin.send(Server.moderation.take_down(chair, "Spam"))
    admin.send(Server.people.set_disabled(bo_id, true))
    ann.send(hand_over_call(ann, chair))
    expect deal_shown_to(ann, chair).is_handed_over
    expect ann.send(Server.listings.get(chair)).status is :taken_down
  })
}

// ## Through the page

test "a seller confirms a handover, and both people's screens and lists say so" with test_tabs {
  play(() => {
    (ann, bo) = (joined("ann"), joined("bo"))
    (_, chair) = (sell(ann, "Table", bo), sell(ann, "Chair", bo))
    (seller, buyer) = (ann.open_tab("/listings/{chair}"), bo.open_tab("/listings/{chair}"))
    expect buyer.is_visible("Open") and not buyer.is_visible("Mark as handed over")
    seller.click("Mark as handed over")
    seller.click("Cancel")
    expect not deal_shown_to(ann, chair).is_handed_over

    seller.click("Mark as handed over")
    seller.click("Yes, it's handed over")
    expect seller.is_visible("It's marked as handed over.")
    for (tab, email) in [(seller, "bo@example.com"), (buyer, "ann@example.com")] {
      expect becomes_true(5s, () => tab.is_visible("Handed over"))
      expect tab.texts(css(".meeting dd")) == ["$60", "$70", "$80"] and tab.is_visible(email)
      expect tab.count(css(".terms button")) == 0
    }

    seller.visit("/selling")
    expect table_column(seller, 1) == ["Chair", "Table"]
    expect table_column(seller, 8) == ["Handed over", "Open"]
    buyer.visit("/offers")
    expect table_column(buyer, 1) == ["Chair", "Table"]
    expect table_column(buyer, 6) == ["Handed over", "Open"]
  })
}
