// Each test plays a scene twice, changing only a secret, and fails if any route then sends an
// outsider something different. That includes routes that are added later.
import calls { Edit }
import server/scenarios { Reply, TestClient, anonymous }
import server/two_worlds
import ./helpers {
  add_photo, call_off_call, invited, joined, list_item, offer_on, relist, sell, set_phone,
  signed_in, terms_for,
}
import ./main { play }
import ./markdowns
import ./people
import ./reports
import ./rows { Reason }
import ./selling

with scenarios

fn set_lowest(id: Str, lowest: Price) -> calls.ExportCall<selling.Terms> {
  Server.selling.update(id, Edit.of(terms_for("Lamp"), terms_for("Lamp", lowest: lowest)))
}

// The test can't make up a file to send.
fn try_uploads(outsiders: [TestClient], id: Str) {
  for outsider in outsiders {
    add_photo(outsider, id) catch _ {}
  }
}

test "a refused buyer can't tell whether they missed by a cent or by a mile" {
  set_time_limit(5m)
  two_worlds.run(play, worlds => {
    (ann, bo) = (joined("ann"), invited("bo").0)
    (lamp, outsiders) = (list_item(ann, "Lamp"), [copy bo, anonymous()])
    _ = worlds.secretly_either(
      owner: ann,
      outsiders: outsiders,
      () => ann.post_call(set_lowest(lamp, 50.01)),
      () => ann.post_call(set_lowest(lamp, 100)),
    )

    amounts: List<Price> = [20, 40, 50]
    for amount in amounts { expect bo.send(offer_on(lamp, amount)) is :refused }
    expect bo.send(offer_on(lamp, 75)) fails _
    try_uploads(outsiders, lamp)
  })
}

test "a markdown shows no lowest price, whether it's made or sent back" {
  set_time_limit(5m)
  is_sent_back = each(false, true)
  two_worlds.run(play, worlds => {
    (ann, bo) = (joined("ann"), invited("bo").0)
    (lamp, outsiders) = (list_item(ann, "Lamp"), [copy bo, anonymous()])
    _ = list_item(ann, "Rug", lowest: if is_sent_back { 90 } else { 60 })

    // With a try left, an offer could rightly tell the two prices apart.
    for _ in 0..3 { expect bo.send(offer_on(lamp, 50)) is :refused }
    expect bo.send(offer_on(lamp, 75)) fails _
    _ = worlds.secretly_either(
      owner: ann,
      outsiders: outsiders,
      () => ann.post_call(set_lowest(lamp, 50.01)),
      () => ann.post_call(set_lowest(lamp, if is_sent_back { 95 } else { 80 })),
    )

    expect (ann.post_call(Server.markdowns.mark_down(20)).status() != 200) == is_sent_back
    try_uploads(outsiders, lamp)
  })
}

test "a refused buyer can't tell how close they came once the item has sold" {
  set_time_limit(5m)
  two_worlds.run(play, worlds => {
    (ann, bo) = (joined("ann"), invited("bo").0)
    (lamp, outsiders) = (list_item(ann, "Lamp"), [copy bo, signed_in("admin")])
    _ = worlds.secretly_either(
      owner: ann,
      outsiders: outsiders,
      () => ann.post_call(set_lowest(lamp, 50.01)),
      () => ann.post_call(set_lowest(lamp, 90)),
    )

    expect bo.send(offer_on(lamp, 50)) is :refused
    expect joined("cy").send(offer_on(lamp, 95)) is :bought(_)
    expect bo.send(offer_on(lamp, 75)) fails _
    bo.send(Server.reports.send(lamp, "Too dear"))  // so that it's in the admin's queue
    try_uploads(outsiders, lamp)
  })
}

test "nobody else can tell how much was offered, whether it was refused or bought the item" {
  set_time_limit(5m)
  is_sale = each(false, true)
  two_worlds.run(play, worlds => {
    (ann, bo, cy) = (joined("ann"), invited("bo").0, joined("cy"))
    lamp = list_item(ann, "Lamp")
    _ = cy.send(offer_on(lamp, 59))
    outsiders = [if is_sale { cy } else { ann }, signed_in("admin")]
    _ = worlds.secretly_either(
      owner: bo,
      outsiders: outsiders,
      () => bo.post_call(offer_on(lamp, if is_sale { 60 } else { 10 })),
      () => bo.post_call(offer_on(lamp, if is_sale { 90 } else { 50 })),
    )
    try_uploads(outsiders, lamp)
  })
}

test "neither a refused buyer nor an admin can tell a seller's phone number" {
  set_time_limit(5m)
  two_worlds.run(play, worlds => {
    (ann, bo) = (joined("ann"), invited("bo").0)
    (lamp, outsiders) = (list_item(ann, "Lamp"), [copy bo, signed_in("admin")])
    _ = bo.send(offer_on(lamp, 59))
    _ = joined("cy").send(offer_on(lamp, 60))
    _ = worlds.secretly(
      owner: ann,
      outsiders: outsiders,
      () => ann.post_call(set_phone("555 0101")),
    )
    try_uploads(outsiders, lamp)
  })
}

test "a seller can't tell who reported them, or why, even if they're a moderator" {
  set_time_limit(5m)
  is_moderator = each(false, true)
  two_worlds.run(play, worlds => {
    ann = if is_moderator { invited("ann", :moderator).0 } else { joined("ann") }
    (bo, cy) = (invited("bo").0, joined("cy"))
    lamp = list_item(ann, "Lamp")
    _ = worlds.secretly_either(
      owner: signed_in("admin"),
      outsiders: [copy ann],
      () => bo.post_call(Server.reports.send(lamp, "Stolen")),
      () => cy.post_call(Server.reports.send(lamp, "Broken")),
    )
    try_uploads([ann], lamp)
  })
}

// Ann changes her lowest price and sells the lamp again, and its buyer may call that off.
fn sell_again(
  ann: TestClient,
  lamp: Str,
  lowest: Price,
  buyer: TestClient,
  reason: Reason?,
) -> Reply {
  _ = ann.send(set_lowest(lamp, lowest))
  reply = buyer.post_call(offer_on(lamp, lowest + 10))
  expect reply.contains("bought")
  if reason is some(given) { buyer.send(call_off_call(buyer, lamp, given)) }
  reply
}

test "a former buyer can't tell a later lowest price, or a later deal's buyer, figures or reason" {
  set_time_limit(5m)
  is_called_off = each(false, true)
  two_worlds.run(play, worlds => {
    (ann, bo, cy, di) = (joined("ann"), invited("bo").0, joined("cy"), joined("di"))
    lamp = sell(ann, "Lamp", bo)
    ann.send(call_off_call(ann, lamp))
    relist(ann, lamp)
    offer = offer_on(lamp, 70)
    _ = worlds.secretly_either(
      owner: ann,
      outsiders: [copy bo],
      () => sell_again(ann, lamp, 52, cy, if is_called_off { "Too dim" } else { none }),
      () => sell_again(ann, lamp, 85, di, if is_called_off { "Too tall" } else { none }),
    )

    expect bo.send(offer) fails e and e.message.contains("called off")
    try_uploads([bo], lamp)
  })
}

test "a later buyer can't tell that there was an earlier deal" {
  set_time_limit(5m)
  two_worlds.run(play, worlds => {
    (ann, bo, cy) = (joined("ann"), joined("bo"), invited("cy").0)
    lamp = list_item(ann, "Lamp")
    _ = worlds.secretly(owner: ann, outsiders: [copy cy], () => {
      _ = bo.send(offer_on(lamp, 80))
      bo.send(call_off_call(bo, lamp))
      ann.post_call(Server.selling.set_withdrawn(lamp, false))
    })

    expect cy.send(offer_on(lamp, 90)) == :bought(75)
    try_uploads([cy], lamp)
  })
}

test "an admin can't tell which listing's deal was called off, or its figures or reason" {
  set_time_limit(5m)
  two_worlds.run(play, worlds => {
    (ann, (bo, bo_id), admin) = (joined("ann"), invited("bo"), signed_in("admin"))
    (lamp, other) = (list_item(ann, "Lamp"), list_item(ann, "Lamp"))
    _ = worlds.secretly_either(
      owner: ann,
      outsiders: [copy admin],
      () => sell_again(ann, lamp, 52, bo, "Too dim"),
      () => sell_again(ann, other, 85, bo, "Too tall"),
    )

    // Otherwise an offer on the one that's still for sale would rightly tell them apart.
    for id in [copy lamp, other] { ann.send(Server.selling.set_withdrawn(id, true)) }
    expect admin.send(Server.people.withdraw(bo_id)) fails _  // The test can't make up this call.
    try_uploads([admin], lamp)
  })
}
