// Taking a percentage off all that a member has for sale.
import calls
import server/backend { User }
import ../share/catalog { Details }
import ../share/pricing { Percent, Price }
import ./access
import ./rows { Listing }
import ./selling
import ./state { State }

// Returns how many prices changed.
export mutation mark_down(user: User, edit db: State, percent: Percent) -> Int {
  // Each item that the caller has for sale gets its new price, which no lowest price affects.
  claim if succeeds {
    every id: Text {
      db.listings.row(id) == after_markdown((old db).listings.row(id), user.id, percent)
    }
  }

  claim if succeeds {
    result == (old db).ids_for_sale(user.id)
      .count(id => new_price((old db).listings.row(id), user.id, percent) is not none)
  }

  // It's sent back only if it would take one of those below its lowest price.
  claim succeeds == every id: Text { stays_in_reach(old db, user.id, id, percent) }
  claim if fails { identical(db, old db) }

  // Whatever the sums say, nothing changes but the caller's own asking prices, and none goes up.
  claim identical(db, State { ..old db, listings: db.listings })
  claim every id: Text {
    is_at_most_cheaper((old db).listings.row(id), db.listings.row(id), user.id)
  }

  check_lowest_prices(db, user, percent)
  ids = db.ids_for_sale(user.id)
  var count = 0
  for done, id in ids {
    invariant every key: Text {
      db.listings.row(key)
        == if ids[..done].has(key) {
          after_markdown((old db).listings.row(key), user.id, percent)
        } else {
          (old db).listings.row(key)
        }
    }

    invariant count == ids[..done].count(
      key => new_price((old db).listings.row(key), user.id, percent) is not none
    )

    var listing = access.listing_to_change(db, user, id)
    listing.details.asking = pricing.marked_down(listing.details.asking, percent) else continue
    db.listings.put(id, listing)
    count += 1
  }

  count
}

// One item stops the whole markdown. To stop at its lowest price would publish that, and to skip it
// would tell anyone who saw the other prices fall that its lowest price is high.
fn check_lowest_prices(db: State, user: User, percent: Percent) {
  claim succeeds == every id: Text { stays_in_reach(db, user.id, id, percent) }

  ids = db.ids_for_sale(user.id)
  in_the_way = ids.filter(id => would_pass_lowest(db, user, id, percent))
  prove every id in ids {
    in_the_way.has(id) or stays_in_reach(db, user.id, id, percent)
  }

  first = in_the_way.first() else return
  prove not stays_in_reach(db, user.id, first, percent)
  title = access.listing_to_change(db, user, first).details.title
  others = if in_the_way.size > 1 {
    " and {(in_the_way.size - 1).with_noun("other item")}"
  } else {
    ""
  }

  fail calls.invalid(
    "That would take “{title}”{others} below your lowest price, so nothing was marked down. Take off less, or change your lowest price first.",
    field: "percent",
  )
}

fn would_pass_lowest(db: State, user: User, id: Str, percent: Percent) -> Bool {
  claim if db.listings.row(id) is some(saved)
      and saved.seller_id == user.id
      and saved.is_for_sale() {
    succeeds and result == not stays_in_reach(db, user.id, id, percent)
  }

  terms = selling.terms_of(user, db, id)
  pricing.marked_down(terms.details.asking, percent) is some(asking) and asking < terms.lowest
}

// Returns none for a listing that the markdown leaves alone.
spec fn new_price(row: Listing?, user_id: Str, percent: Percent) -> Price? {
  listing = try row
  if listing.seller_id != user_id or not listing.is_for_sale() { return none }
  pricing.marked_down(listing.details.asking, percent)
}

spec fn after_markdown(row: Listing?, user_id: Str, percent: Percent) -> Listing? {
  listing = try row
  asking = new_price(row, user_id, percent) else return listing
  Listing { ..listing, details: Details { ..listing.details, asking } }
}

spec fn stays_in_reach(db: State, user_id: Str, id: Str, percent: Percent) -> Bool {
  asking = new_price(db.listings.row(id), user_id, percent) else return true
  state.held_in(db.lowest_prices.row(id)) is some(lowest) and lowest <= asking
}

spec fn is_at_most_cheaper(before: Listing?, after: Listing?, user_id: Str) -> Bool {
  previous = before else return after is none
  asking = after?.details.asking else return false
  after == Listing { ..previous, details: Details { ..previous.details, asking } }
    and asking <= previous.details.asking
    and (asking == previous.details.asking or previous.seller_id == user_id)
}
