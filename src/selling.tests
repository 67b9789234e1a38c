import server/scenarios { TestClient, anonymous }
import ./account { joined, signed_in }
import ./main { play }

with scenarios

pub fn terms_for(title: Str, asking: Price = 100, lowest: Price = 60) -> Terms {
  Terms { details: Details { title, area: "Northside", asking }, lowest }
}

// Lists an item, and returns its id.
pub fn list_item(seller: TestClient, title: Str, asking: Price = 100, lowest: Price = 60) -> Text {
  seller.send(Server.selling.create(terms_for(title, asking, lowest)))
}

pub fn change_terms(seller: TestClient, id: Str, terms: Terms) {
  seen = seller.send(Server.selling.terms_of(id))
  _ = seller.send(Server.selling.update(id, Edit.of(seen, terms)))
}

test "a lowest price may equal the asking price, but not pass it" {
  play(() => {
    ann = joined("ann")
    lamp = list_item(ann, "Lamp", asking: 50, lowest: 50)
    expect list_item(ann, "Rug", asking: 50, lowest: 50.01) fails e and e.field == "lowest"
    expect change_terms(ann, lamp, terms_for("Lamp", 49.99, 50)) fails e and e.field == "lowest"
    expect ann.send(Server.selling.terms_of(lamp)) == terms_for("Lamp", 50, 50)
  })
}

test "nobody but the seller can read or change a listing's terms, not even an admin" {
  play(() => {
    lamp = list_item(joined("ann"), "Lamp")
    change = Edit.of(terms_for("Lamp"), terms_for("Lamp", lowest: 1))
    for other in [joined("bo"), signed_in("admin")] {
      expect other.send(Server.selling.terms_of(lamp)) fails e and e.kind is :forbidden
      expect other.send(Server.selling.update(lamp, change)) fails e and e.kind is :forbidden
      expect other.send(Server.selling.set_withdrawn(lamp, true)) fails e and e.kind is :forbidden
    }

    expect list_item(anonymous(), "Rug") fails e and e.kind is :signed_out
  })
}

test "an edit from a screen that's out of date doesn't undo a newer one" {
  play(() => {
    ann = joined("ann")
    lamp = list_item(ann, "Lamp")
    change_terms(ann, lamp, terms_for("Lamp", lowest: 80))
    late = Edit.of(terms_for("Lamp"), terms_for("Brass lamp"))
    expect ann.send(Server.selling.update(lamp, late)) fails e and e.code == "changed_elsewhere"
    expect ann.send(Server.selling.terms_of(lamp)).lowest == 80
  })
}
