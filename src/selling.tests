import test_tabs { css, open_tab }
import server/scenarios { anonymous }
import ./helpers { change_terms, joined, list_item, offer_on, signed_in, terms_for }
import ./listings
import ./main { play }

with scenarios

test "a lowest price may equal the asking price, but not pass it" {
  play(() => {
    ann = joined("ann")
    lamp = list_item(ann, "Lamp", asking: 50, lowest: 50)
    expect list_item(ann, "Rug", asking: 50, lowest: 50.01) fails e and e.field == "lowest"
    expect change_terms(ann, lamp, terms_for("Lamp", 49.99, 50)) fails e and e.field == "lowest"
    expect ann.send(Server.selling.terms_of(lamp)) == terms_for("Lamp", 50, 50)
  })
}

test "nobody but the seller can read or change a listing's terms, not even an admin" {
  play(() => {
    lamp = list_item(joined("ann"), "Lamp")
    change = Edit.of(terms_for("Lamp"), terms_for("Lamp", lowest: 1))
    for other in [joined("bo"), signed_in("admin")] {
      expect other.send(Server.selling.terms_of(lamp)) fails e and e.kind is :forbidden
      expect other.send(Server.selling.update(lamp, change)) fails e and e.kind is :forbidden
      expect other.send(Server.selling.set_withdrawn(lamp, true)) fails e and e.kind is :forbidden
    }

    expect list_item(anonymous(), "Rug") fails e and e.kind is :signed_out
  })
}

test "an edit from a screen that's out of date doesn't undo a newer one" {
  play(() => {
    ann = joined("ann")
    lamp = list_item(ann, "Lamp")
    change_terms(ann, lamp, terms_for("Lamp", lowest: 80))
    late = Edit.of(terms_for("Lamp"), terms_for("Brass lamp"))
    expect ann.send(Server.selling.update(lamp, late)) fails e and e.code == "changed_elsewhere"
    expect ann.send(Server.selling.terms_of(lamp)).lowest == 80
  })
}

test "a withdrawn listing is hidden, except from those who made an offer on it" {
  play(() => {
    (ann, bo) = (joined("ann"), joined("bo"))
    lamp = list_item(ann, "Lamp")
    _ = bo.send(offer_on(lamp, 10))
    ann.send(Server.selling.set_withdrawn(lamp, true))
    expect bo.send(Server.listings.get(lamp)).status is :withdrawn
    for other in [joined("cy"), anonymous()] {
      expect other.send(Server.listings.get(lamp)) fails e
        and e.message == "The seller has withdrawn this item."
    }
  })
}

// ## Through the page

test "a visitor who opens Sell gets the form to sign in" with test_tabs {
  play(() => {
    tab = open_tab("/")
    tab.click("Sell")
    expect tab.is_visible("You need an account to sell or to make an offer.")
    expect tab.is_visible("Sign in") and tab.is_visible("Password")
    expect not tab.is_visible("Title") and not tab.is_visible("Put it on the board")
  })
}

test "a seller lists an item, after correcting their lowest price" with test_tabs {
  play(() => {
    tab = joined("ann").open_tab("/")
    tab.click("Sell")
    tab.type("Title", "Oak desk")
    tab.type("Category", "furniture")
    tab.type("Condition", "worn")
    tab.type("Description", "It has three drawers.")
    tab.type("Pickup area", "Docks")
    tab.type("Asking price", "120")
    tab.type("Lowest price", "0")
    tab.click("Put it on the board")
    expect tab.is_visible("Enter an amount from $0.01 to $1,000,000.")
    tab.type("Lowest price", "130")
    tab.click("Put it on the board")
    expect tab.is_visible("Your lowest price can't be above your asking price.")

    tab.type("Lowest price", "83.17")
    expect tab.has_text(css(".well"), "You'll get from $83.17 to $101.58.")
    expect tab.texts(css(".meeting dd")) == ["$83.17", "$101.58", "$120"]
    tab.click("Put it on the board")
    expect tab.texts(css(".stats dd")) == ["$83.17", "0"]

    visitor = open_tab(tab.address(), browser: "library")
    expect visitor.texts(css("h1, .asking strong, .description"))
      == ["Oak desk", "$120", "It has three drawers."]
    expect visitor.texts(css(".badge")) == ["Furniture", "Condition: Well used", "Docks"]
    expect not visitor.is_visible("Edit") and not visitor.received_text().contains("83.17")
  })
}

test "a seller sees how many offers were refused, lowers their price, and withdraws"
    with test_tabs {
  play(() => {
    (ann, bo) = (joined("ann"), joined("bo"))
    (lamp, rug) = (list_item(ann, "Lamp"), list_item(ann, "Rug"))
    for id in [copy lamp, copy lamp, rug] { _ = bo.send(offer_on(id, 43.21)) }
    tab = ann.open_tab("/listings/{lamp}")
    tab.click("Edit")
    tab.type("Lowest price", "40")
    tab.click("Save")

    // An offer that was refused stays refused, though it would now be enough.
    expect tab.texts(css(".stats dd")) == ["$40", "2"] and not tab.received_text().contains("43.21")
    tab.click("Withdraw")
    expect tab.is_visible("Withdrawn")
    tab.click("Put it back on sale")
    expect bo.send(offer_on(lamp, 44)) == :bought(42)
  })
}
