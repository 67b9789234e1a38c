// These tests break each rule in `State.rules` on purpose. The mutations never do, so nothing else
// would notice if a rule were weakened or removed.

// Returns the name of the first rule that this edit breaks. It starts from a State in which Ann
// has a lamp for sale, Bo has had one try at it and reported it, and Cy has bought another. She has
// withdrawn a third, Mo has taken down a fourth, and a fifth has gone to Cy for good. Di once
// bought the lamp, and called that off.
fn broken_rule(user_id: Str, role: Role = :member, make_edit: fn(edit State)) -> Text? {
  var before = State {}
  before.add_person("ann", "Annie", "ann@example.com")
  for id in ["lamp", "sold", "withdrawn", "down", "gone"] { list_lamp(edit before, id, "ann") }
  edit_listing(edit before, "withdrawn", it => { it.stage = :withdrawn })
  edit_listing(edit before, "down", it => { it.takedown = takedown_by("mo") })
  put_offer(edit before, ("bo", "lamp", 1), 10)
  put_offer(edit before, ("cy", "sold", 1), 80)
  put_sale(edit before, "sold", "cy", fair_sale)
  put_sale(edit before, "gone", "cy", handed_over)
  before.call_offs.put(("lamp", "di"), Private("di", called_off_by("di", "ann")))
  before.reports.put(("lamp", "bo"), Report { reason: "Too dear", at: Moment.epoch() })
  var after = copy before, tx = saved_state.fake_tx(user_id, Moment.epoch(), role.rank())
  make_edit(edit after)
  saved_state.run_rules(before, after, edit tx)
  tx.broken_rule.map(rule => "{rule.text()}")
}

fn is_allowed(user_id: Str, role: Role = :member, make_edit: fn(edit State)) -> Bool {
  broken_rule(user_id, role, make_edit) is none
}

test "only staff can set someone else's name" {
  expect is_allowed("ann", current => current.names.put("ann", "Ann"))
  expect not is_allowed("bo", current => current.names.put("ann", "Ann"))
  expect is_allowed("bo", :moderator, current => current.names.put("ann", "Ann"))
}

test "nobody can edit someone else's contact details" {
  contact = Contact { email: "new@example.com" }
  expect not is_allowed("bo", db => db.contacts.remove("ann"))
  expect is_allowed("ann", db => db.contacts.put("ann", Private("ann", contact)))
  expect not is_allowed(
    "bo",
    :admin,
    db => db.contacts.put("ann", Private(each("ann", "bo"), contact)),
  )
}

test "contact details are only removed with their account" {
  var before = State {}, tx = saved_state.fake_tx("mo", Moment.epoch(), Role.admin.rank())
  ann = members.add_account(edit tx, "ann", members.no_password(), database)
  id = each(copy ann.id, "gone")
  before.add_person(id, "Annie", "ann@example.com")
  var after = copy before
  after.contacts.remove(id)
  saved_state.run_rules(before, after, edit tx)
  expect (tx.broken_rule is none) == (id == "gone")
}

test "a mailbox doesn't get a second account" {
  rule = "a mailbox doesn't get a second account"
  expect is_allowed("bo", db => db.add_person("bo", "Bo", "anne@example.com"))
  expect broken_rule("bo", db => db.add_person("bo", "Bo", "Ann+1@example.com")) == rule
  expect broken_rule("mo", :admin, db => db.add_person("bo", "Bo", "ann+1@example.com")) == rule
  expect is_allowed("mo", :admin, db => db.add_person("mo", "Admin", "ann+1@example.com"))
}

fn lamp_of(seller_id: Str) -> Listing {
  Listing {
    seller_id,
    details: catalog.Details { title: "Lamp", area: "Northside", asking: 100 },
    listed_at: Moment.epoch(),
  }
}

fn list_lamp(edit db: State, id: Str, seller_id: Str) {
  db.listings.put(id, lamp_of(seller_id))
  db.lowest_prices.put(id, Private<Price>(seller_id, 60))
}

fn edit_listing(edit db: State, id: Str, change: fn(edit Listing)) {
  expect db.listings.update(id, change)
}

fn edit_lamp(edit db: State, change: fn(edit Listing)) { edit_listing(edit db, "lamp", change) }

fn takedown_by(moderator_id: Str) -> rows.Takedown {
  rows.Takedown { moderator_id, reason: "Spam", at: Moment.epoch() }
}

fn set_lowest(edit db: State, owner_id: Str, lowest: Price) {
  db.lowest_prices.put("lamp", Private(owner_id, lowest))
}

test "only its seller can change a listing" {
  expect is_allowed("bo", db => list_lamp(edit db, "new", "bo"))
  expect not is_allowed("bo", db => list_lamp(edit db, "new", "ann"))
  expect not is_allowed("bo", db => db.listings.put("lamp", lamp_of("bo")))
  user_id = each("ann", "bo")
  expect is_allowed(user_id, db => edit_lamp(edit db, it => { it.details.title = "Rug" }))
    == (user_id == "ann")
  expect is_allowed(user_id, db => edit_lamp(edit db, it => { it.stage = :withdrawn }))
    == (user_id == "ann")
}

// Ann has already listed five today.
test "nobody lists too many items in a day" {
  rule = "nobody lists too many items in a day"
  count = each(195, 196)
  broken = broken_rule("ann", db => {
    for number in 0..count { list_lamp(edit db, "new {number}", "ann") }
  })

  expect if count == 195 { broken is none } else { broken == rule }
  id = each("lamp", "new")
  misdated = broken_rule("ann", db => {
    list_lamp(edit db, id, "ann")
    edit_listing(edit db, id, it => { it.listed_at = Moment.epoch() + 24h })
  })

  expect misdated == rule
}

test "nobody has too many items for sale" {
  var before = State {}, tx = saved_state.fake_tx("ann", Moment.epoch())
  count = each(1_000, 1_001)
  for number in 0..count { list_lamp(edit before, "{number}", "ann") }
  after = copy before
  edit_listing(edit before, "0", it => { it.stage = :withdrawn })
  saved_state.run_rules(before, after, edit tx)
  expect (tx.broken_rule is none) == (count == 1_000)
}

test "only a moderator can take a listing down, and that's all that they can do to it" {
  down = Listing { ..lamp_of("ann"), takedown: takedown_by("mo") }
  expect is_allowed("mo", :moderator, db => db.listings.put("lamp", down))
  expect not is_allowed(each("ann", "bo"), db => db.listings.put("lamp", down))
  expect not is_allowed("mo", :moderator, db => db.listings.put("lamp", Listing {
    ..down,
    stage: :sold,
  }))
}

test "a takedown names its moderator, and a seller can't undo another's" {
  rule = "a takedown names its moderator, and a seller can't undo another's"
  by_ann = Listing { ..lamp_of("ann"), takedown: takedown_by("ann") }
  expect is_allowed("ann", :moderator, db => db.listings.put("lamp", by_ann))
  expect broken_rule("mo", :moderator, db => db.listings.put("lamp", by_ann)) == rule
  expect is_allowed("di", :moderator, db => db.listings.put("down", lamp_of("ann")))
  expect broken_rule("ann", :admin, db => db.listings.put("down", lamp_of("ann"))) == rule
  expect broken_rule("ann", :admin, db => db.listings.put("down", by_ann)) == rule
}

test "only its seller can set a lowest price" {
  expect is_allowed("ann", db => set_lowest(edit db, "ann", 1))
  expect not is_allowed("ann", db => set_lowest(edit db, "bo", 1))
  expect not is_allowed("bo", db => set_lowest(edit db, each("ann", "bo"), 1))
}

test "a lowest price is never above its asking price" {
  expect is_allowed("ann", db => set_lowest(edit db, "ann", 100))
  expect not is_allowed("ann", db => set_lowest(edit db, "ann", 100.01))
  expect not is_allowed("ann", db => edit_lamp(edit db, it => { it.details.asking = 59.99 }))
  expect not is_allowed("ann", db => db.listings.put("new", lamp_of("ann")))
}

const fair_sale = Sale { try_number: 1, lowest: 60, offer: 80, price: 70, sold_at: Moment.epoch() }

fn put_offer(edit db: State, key: OfferKey, amount: Price) {
  db.offers.put(key, Private(key.0, Offer { amount, made_at: Moment.epoch() }))
}

fn put_sale(edit db: State, id: Str, buyer_id: Str, sale: Sale) {
  db.sales.put(id, Private(buyer_id, sale))
  _ = db.listings.update(id, listing => { listing.stage = :sold })
}

// Cy offers `amount` for the lamp, and `sale` is saved for it.
fn rule_broken_by_sale(amount: Price, sale: Sale) -> Text? {
  broken_rule("cy", db => {
    put_offer(edit db, ("cy", "lamp", 1), amount)
    put_sale(edit db, "lamp", "cy", sale)
  })
}

test "nobody gets more than three tries" {
  rule = "nobody gets more than three tries"
  expect is_allowed("bo", db => put_offer(edit db, ("bo", "lamp", each(2, 3)), 20))
  expect broken_rule("bo", db => put_offer(edit db, ("bo", "lamp", each(0, 1, 4)), 20)) == rule
  expect broken_rule("bo", db => db.offers.remove(("bo", "lamp", 1))) == rule
}

test "an offer is the caller's own, on someone else's item that's for sale" {
  rule = "an offer is the caller's own, on someone else's item that's for sale"
  expect broken_rule("bo", db => put_offer(edit db, ("cy", "lamp", 1), 20)) == rule
  expect broken_rule("ann", db => put_offer(edit db, ("ann", "lamp", 1), 20)) == rule
  unavailable_id = each("sold", "withdrawn", "down", "missing")
  expect broken_rule("bo", db => put_offer(edit db, ("bo", unavailable_id, 1), 20)) == rule
}

test "an offer that reaches the lowest price buys the item" {
  expect is_allowed("cy", db => put_offer(edit db, ("cy", "lamp", 1), 59.99))
  expect not is_allowed("cy", db => put_offer(edit db, ("cy", "lamp", 1), 60))
}

test "a sale is halfway between a good offer and the lowest price" {
  rule = "a sale is halfway between a good offer and the lowest price"
  expect rule_broken_by_sale(80, fair_sale) is none
  expect rule_broken_by_sale(80.01, Sale { ..fair_sale, offer: 80.01, price: 70.01 }) == rule
  expect rule_broken_by_sale(80, Sale { ..fair_sale, lowest: 40, price: 60 }) == rule
  expect rule_broken_by_sale(70, fair_sale) == rule
  expect rule_broken_by_sale(40, Sale { ..fair_sale, offer: 40, price: 50 }) == rule
  expect rule_broken_by_sale(200, Sale { ..fair_sale, offer: 200, price: 130 }) == rule
}

const handed_over = Sale { ..fair_sale, is_handed_over: true }

test "a sale only changes by ending, once" {
  rule = "a sale only changes by ending, once"
  expect not is_allowed("cy", db => db.sales.remove("sold"))
  expect not is_allowed("bo", db => put_sale(edit db, "sold", "bo", fair_sale))
  expect broken_rule("ann", db => db.listings.put("sold", lamp_of("ann"))) == rule
  left_on_sale = broken_rule("cy", db => {
    put_offer(edit db, ("cy", "lamp", 1), 80)
    db.sales.put("lamp", Private("cy", fair_sale))
  })

  expect left_on_sale == rule
  expect broken_rule("ann", db => put_sale(edit db, "sold", "bo", handed_over)) == rule
  repriced = Sale { ..each(fair_sale, handed_over), price: 71 }
  expect broken_rule("ann", db => put_sale(edit db, "sold", "cy", repriced)) == rule
  expect broken_rule("ann", db => put_sale(edit db, "gone", "cy", fair_sale)) == rule
}

test "a deal starts open, and only its seller can hand it over" {
  rule = "a deal starts open, and only its seller can hand it over"
  expect is_allowed("ann", db => put_sale(edit db, "sold", "cy", handed_over))
  expect broken_rule(each("cy", "mo"), :admin, db => put_sale(edit db, "sold", "cy", handed_over))
    == rule
  expect rule_broken_by_sale(80, handed_over) == rule
}

fn called_off_by(caller_id: Str, partner_id: Str) -> CallOff {
  CallOff {
    sale: fair_sale,
    caller_id,
    partner_id,
    reason: "Late",
    at: Moment.epoch(),
    earlier_count: 0,
  }
}

// Calls off Cy's deal on that listing.
fn put_call_off(edit db: State, id: Str, record: CallOff) {
  db.call_offs.put((id, "cy"), Private("cy", record))
  db.sales.remove(id)
  edit_listing(edit db, id, it => { it.stage = :withdrawn })
}

test "only its own people can call off a deal, and its record is true and final" {
  rule = "only its own people can call off a deal, and its record is true and final"
  (by_ann, by_cy) = (called_off_by("ann", "cy"), called_off_by("cy", "ann"))
  expect is_allowed("ann", db => put_call_off(edit db, "sold", by_ann))
  expect is_allowed("cy", db => put_call_off(edit db, "sold", by_cy))
  for record in [copy by_cy, called_off_by("mo", "ann"), called_off_by("mo", "cy")] {
    expect broken_rule("mo", :admin, db => put_call_off(edit db, "sold", record)) == rule
  }

  untrue = [
    by_cy,
    called_off_by("ann", "bo"),
    CallOff { ..by_ann, at: Moment.epoch() + 1s },
    CallOff { ..by_ann, sale: Sale { ..fair_sale, price: 71 } },
    CallOff { ..by_ann, sale: Sale { ..fair_sale, sold_at: Moment.epoch() - 24h } },
  ]

  for record in untrue {
    expect broken_rule("ann", db => put_call_off(edit db, "sold", record)) == rule
  }

  expect broken_rule("ann", db => db.call_offs.put(("sold", "cy"), Private("cy", by_ann))) == rule
  expect broken_rule("di", db => db.call_offs.remove(("lamp", "di"))) == rule
  reworded = CallOff { ..called_off_by("di", "ann"), reason: "Broken" }
  expect broken_rule("di", db => db.call_offs.put(("lamp", "di"), Private("di", reworded))) == rule
}

test "calling off only withdraws the listing, and never undoes a handover" {
  by_ann = called_off_by("ann", "cy")
  expect broken_rule("ann", db => put_call_off(edit db, "gone", CallOff {
    ..by_ann,
    sale: handed_over,
  })) == "a sale only changes by ending, once"

  is_retitled = each(false, true)
  expect not is_allowed("ann", db => {
    put_call_off(edit db, "sold", by_ann)
    edit_listing(edit db, "sold", it => {
      if is_retitled { it.details.title = "Rug" } else { it.stage = :on_sale }
    })
  })
}

test "a former buyer can't offer on that listing again" {
  expect broken_rule("di", db => put_offer(edit db, ("di", "lamp", 2), 20))
    == "a former buyer can't offer on that listing again"
}

test "nobody buys too many items in a day" {
  rule = "nobody buys too many items in a day"
  var before = State {}, tx = saved_state.fake_tx("cy", Moment.epoch())
  count = each(9, 10)
  list_lamp(edit before, "lamp", "ann")
  for number in 0..count { put_sale(edit before, "{number}", "cy", fair_sale) }
  put_sale(edit before, "another buyer's", "bo", fair_sale)
  put_sale(edit before, "yesterday's", "cy", Sale { ..fair_sale, sold_at: Moment.epoch() - 1ms })
  var after = copy before
  put_offer(edit after, ("cy", "lamp", 1), 80)
  put_sale(edit after, "lamp", "cy", fair_sale)
  saved_state.run_rules(before, after, edit tx)
  expect if count == 9 { tx.broken_rule is none } else { tx.broken_rule?.text() == rule }
  expect rule_broken_by_sale(80, Sale { ..fair_sale, sold_at: Moment.epoch() + 24h }) == rule
}

test "a listing is only marked sold by a sale" {
  rule = "a listing is only marked sold by a sale"
  expect broken_rule("ann", db => edit_lamp(edit db, it => { it.stage = :sold })) == rule
  sold_from_the_start = broken_rule("ann", db => {
    list_lamp(edit db, "new", "ann")
    edit_listing(edit db, "new", it => { it.stage = :sold })
  })

  expect sold_from_the_start == rule
}

test "a lowest price is fixed once its listing is sold or taken down" {
  rule = "a lowest price is fixed once its listing is sold or taken down"
  lower = Private<Price>("ann", 50)
  expect is_allowed("ann", db => db.lowest_prices.put("withdrawn", lower))
  expect broken_rule("ann", db => db.lowest_prices.put(each("sold", "down"), lower)) == rule
}

test "a listing that's taken down can't be edited" {
  rule = "a listing that's taken down can't be edited"
  down = Listing { ..lamp_of("ann"), takedown: takedown_by("mo") }
  renamed = Listing { ..down, details: catalog.Details { ..down.details, title: "Rug" } }
  expect broken_rule("ann", db => db.listings.put("down", renamed)) == rule
  expect broken_rule("ann", db => db.listings.put("down", Listing { ..down, stage: :withdrawn }))
    == rule
  expect is_allowed("mo", :moderator, db => db.listings.put("down", lamp_of("ann")))
}

test "a report is its sender's own, and only a moderator can remove it" {
  report = Report { reason: "Spam", at: Moment.epoch() }
  expect is_allowed("cy", db => db.reports.put(("lamp", "cy"), report))
  expect not is_allowed("mo", :moderator, db => db.reports.put(("lamp", "cy"), report))
  expect is_allowed("mo", :moderator, db => db.reports.remove(("lamp", "bo")))
  expect not is_allowed("ann", db => db.reports.remove(("lamp", "bo")))
}

test "a seller can't remove the reports of their own listing" {
  expect broken_rule("ann", each(:moderator, :admin), db => db.reports.remove(("lamp", "bo")))
    == "a seller can't remove the reports of their own listing"
}
