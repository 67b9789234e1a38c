// These tests break each rule in `State.rules` on purpose. The mutations never do, so nothing else
// would notice if a rule were weakened or removed. The same works for a rule that you add.

import ../share/catalog

// Returns whether the rules let `user_id` make this edit, starting from a State in which Ann has
// one listing.
fn is_allowed(user_id: Str, role: Int = 0, make_edit: fn(edit State)) -> Bool {
  var before = State {}
  list_lamp(edit before, "lamp", "ann")
  var after = copy before, tx = saved_state.fake_tx(user_id, Moment.epoch(), role)
  make_edit(edit after)
  saved_state.run_rules(before, after, edit tx)
  tx.broken_rule is none  // It's an Error, whose text() is the rule's message, or else its name.
}

test "only staff can set someone else's name" {
  expect is_allowed("ann", current => current.names.put("ann", "Ann"))
  expect not is_allowed("bo", current => current.names.put("ann", "Ann"))
  expect is_allowed("bo", Role.staff.rank(), current => current.names.put("ann", "Ann"))
}

fn lamp_of(seller_id: Str) -> Listing {
  Listing {
    seller_id,
    details: catalog.Details { title: "Lamp", area: "Northside", asking: 100 },
    listed_at: Moment.epoch(),
  }
}

fn list_lamp(edit db: State, id: Str, seller_id: Str) {
  db.listings.put(id, lamp_of(seller_id))
  db.lowest_prices.put(id, Private<Price>(seller_id, 60))
}

fn edit_lamp(edit db: State, change: fn(edit Listing)) { _ = db.listings.update("lamp", change) }

fn set_lowest(edit db: State, owner_id: Str, lowest: Price) {
  db.lowest_prices.put("lamp", Private(owner_id, lowest))
}

test "only its seller can change a listing" {
  expect is_allowed("bo", db => list_lamp(edit db, "new", "bo"))
  expect not is_allowed("bo", db => list_lamp(edit db, "new", "ann"))
  expect not is_allowed("bo", db => db.listings.put("lamp", lamp_of("bo")))
  user_id = each("ann", "bo")
  expect is_allowed(user_id, db => edit_lamp(edit db, it => { it.details.title = "Rug" }))
    == (user_id == "ann")
  expect is_allowed(user_id, db => edit_lamp(edit db, it => { it.status = :withdrawn }))
    == (user_id == "ann")
}

test "only its seller can set a lowest price" {
  expect is_allowed("ann", db => set_lowest(edit db, "ann", 1))
  expect not is_allowed("ann", db => set_lowest(edit db, "bo", 1))
  expect not is_allowed("bo", db => set_lowest(edit db, each("ann", "bo"), 1))
}

test "a lowest price is never above its asking price" {
  expect is_allowed("ann", db => set_lowest(edit db, "ann", 100))
  expect not is_allowed("ann", db => set_lowest(edit db, "ann", 100.01))
  expect not is_allowed("ann", db => edit_lamp(edit db, it => { it.details.asking = 59.99 }))
  expect not is_allowed("ann", db => db.listings.put("new", lamp_of("ann")))
}
