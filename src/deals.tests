import test_tabs { css }
import server/scenarios { anonymous, becomes_true }
import ./helpers { invited, joined, list_item, offer_by_form, offer_on, set_phone, signed_in }
import ./main { play }
import ./moderation

with scenarios

test "the buyer and the seller both see the price, and how to reach each other" with test_tabs {
  play(() => {
    (ann, (bo, _)) = (joined("ann"), invited("bo"))
    address: Text = "/listings/{list_item(ann, "Lamp", asking: 100, lowest: 60)}"
    seller = ann.open_tab("/account")
    seller.type("Phone", "555 0101")
    seller.type("Note", "Evenings are best.")
    seller.click("Save")
    seller.visit(address)

    buyer = bo.open_tab(address)
    offer_by_form(buyer, "50")
    expect not buyer.received_text().contains("555 0101")
    offer_by_form(buyer, "75.55")
    expect buyer.is_visible("It's a deal! You bought it for $67.77.")
    expect buyer.texts(css(".meeting dd")) == ["$60", "$67.77", "$75.55"]
    expect buyer.is_visible("That's $7.78 less than you offered.")
    expect buyer.texts(css(".partner li > :last-child"))
      == ["ann", "ann@example.com", "555 0101", "Evenings are best."]
    expect buyer.attribute("ann@example.com", "href") == "mailto:ann@example.com"

    expect becomes_true(5s, () => seller.is_visible("It's a deal! You sold it for $67.77."))
    expect seller.is_visible("That's $7.77 more than your lowest price.")
    expect seller.texts(css(".partner li > :last-child")) == ["bo", "bo@example.com"]
  })
}

test "an odd cent goes to the buyer, whose purchase still counts once it's taken down"
    with test_tabs {
  play(() => {
    (ann, bo) = (joined("ann"), joined("bo"))
    lamp = list_item(ann, "Lamp")
    expect bo.send(offer_on(lamp, 60.01)) == :bought(60)
    (seller, buyer) = (ann.open_tab("/listings/{lamp}"), bo.open_tab("/listings/{lamp}"))
    expect seller.is_visible("That's just the figure that you named.")
    expect buyer.is_visible("That's $0.01 less than you offered.")

    invited("mo", :moderator).0.send(Server.moderation.take_down(lamp, "Recalled"))
    buyer.visit("/offers")
    expect buyer.texts(css("tbody tr > *"))[..6]
      == ["Lamp", "Bought, then taken down", "$100", "$60.01", "$60", "Open"]
    expect buyer.texts(css(".stats dd")) == ["0", "1", "$60", "$0.01"]
  })
}

test "everyone else learns only that the item has sold" with test_tabs {
  play(() => {
    (ann, bo, cy) = (joined("ann"), joined("bo"), joined("cy"))
    _ = ann.send(set_phone("555 0101"))
    lamp = list_item(ann, "Lamp", lowest: 61.13)
    _ = cy.send(offer_on(lamp, 10))
    expect bo.send(offer_on(lamp, 81.13)) == :bought(71.13)
    for outsider in [cy, signed_in("admin"), anonymous()] {
      tab = outsider.open_tab("/listings/{lamp}")
      expect tab.is_visible("Sold")
      for secret in ["61.13", "71.13", "81.13", "@example.com", "555 0101"] {
        expect not tab.received_text().contains(secret)
      }
    }
  })
}
