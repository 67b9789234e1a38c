// Taking a percentage off all that a member has for sale.
import calls
import server/backend { User }
import ../share/pricing { Percent }
import ./access
import ./selling
import ./state { State }

// Returns how many prices changed.
export mutation mark_down(user: User, edit db: State, percent: Percent) -> Int {
  ids = access.own_ids_for_sale(db, user)
  check_lowest_prices(db, user, ids, percent)

  var count = 0
  for id in ids {
    var listing = access.listing_to_change(db, user, id)
    listing.details.asking = pricing.marked_down(listing.details.asking, percent) else continue
    db.listings.put(id, listing)
    count += 1
  }

  count
}

// One item stops the whole markdown. To stop at its lowest price would publish that, and to skip it
// would tell anyone who saw the other prices fall that its lowest price is high.
fn check_lowest_prices(db: State, user: User, ids: [Text], percent: Percent) {
  in_the_way = ids.filter(id => would_pass_lowest(db, user, id, percent))
  first = in_the_way.first() else return
  title = access.listing_to_change(db, user, first).details.title
  others = if in_the_way.size > 1 {
    " and {(in_the_way.size - 1).with_noun("other item")}"
  } else {
    ""
  }

  fail calls.invalid(
    "That would take “{title}”{others} below your lowest price, so nothing was marked down. Take off less, or change your lowest price first.",
    field: "percent",
  )
}

fn would_pass_lowest(db: State, user: User, id: Str, percent: Percent) -> Bool {
  terms = selling.terms_of(user, db, id)
  pricing.marked_down(terms.details.asking, percent) is some(asking) and asking < terms.lowest
}
