// What a seller does with their own listings.
import calls { Edit }
import server/backend { Tx, User }
import server/private_rows { Private }
import ../share/catalog { Details, max_for_sale, max_listed_a_day }
import ../share/pricing { Price }
import ./access
import ./listing_limits
import ./rows { Listing }
import ./state { State }

// All that a seller fills in. Nobody else is sent this.
pub data Terms { details: Details, lowest: Price }

export mutation create(user: User, edit db: State, edit tx: Tx, terms: Terms) -> Text {
  claim succeeds
    == (terms.lowest <= terms.details.asking
      and (old db).count_for_sale(user.id) < max_for_sale
      and (old db).count_listed_that_day(user.id, tx.now) < max_listed_a_day)
  claim if succeeds {
    has_terms(db, result, terms) and db.listings.row(result)?.is_for_sale() == true
  }

  check_prices(terms)
  listing_limits.check_room_on_board(db, user.id)
  listing_limits.check_may_list_today(db, user, tx.now)
  id = tx.new_id()
  db.listings.insert(id, Listing { seller_id: user.id, details: terms.details, listed_at: tx.now })
  db.lowest_prices.insert(id, Private(user.id, terms.lowest))
  id
}

export query terms_of(user: User, db: State, id: Text) -> Terms {
  claim if succeeds { has_terms(db, id, result) }

  listing = access.listing_to_change(db, user, id)
  lowest = access.lowest_price(db, user, id) else panic("every listing has a lowest price")
  Terms { details: listing.details, lowest }
}

// A listing has no time of last edit, which would tell buyers when the lowest price had moved.
export mutation update(user: User, edit db: State, id: Text, change: Edit<Terms>) -> Terms {
  claim if succeeds { has_terms(db, id, result) }

  // It saves what was typed, and doesn't put a withdrawn item back on sale.
  claim if succeeds { as_typed(old db, user, id, change) == result }
  claim db.listings.row(id)?.stage == (old db).listings.row(id)?.stage

  listing = access.listing_to_change(db, user, id)
  terms = change.over(terms_of(user, db, id))
  check_prices(terms)
  db.listings.put(id, Listing { ..listing, details: terms.details })
  db.lowest_prices.put(id, Private(user.id, terms.lowest))
  terms
}

export mutation set_withdrawn(user: User, edit db: State, id: Text, is_withdrawn: Bool) {
  claim if succeeds { db.listings.row(id)?.is_for_sale() == (not is_withdrawn) }
  claim keeps_all_terms(old db, db)

  var listing = access.listing_to_change(db, user, id)
  if listing.stage is :withdrawn and not is_withdrawn {
    listing_limits.check_room_on_board(db, user.id)
  }

  listing.stage = if is_withdrawn { :withdrawn } else { :on_sale }
  db.listings.put(id, listing)
}

fn check_prices(terms: Terms) {
  if terms.lowest > terms.details.asking {
    fail calls.invalid("Your lowest price can't be above your asking price.", field: "lowest")
  }
}

// The rules protect the lowest price that's saved, which only helps if it's the one that was meant.
spec fn has_terms(db: State, id: Str, terms: Terms) -> Bool {
  db.listings.row(id)?.details == terms.details
    and state.held_in(db.lowest_prices.row(id)) == terms.lowest
}

spec fn as_typed(db: State, user: User, id: Text, change: Edit<Terms>) -> Terms? {
  change.over(terms_of(user, db, id)) catch _ { return none }
}

// The rules let a seller's call change their prices, so the calls that mustn't each claim this.
pub spec fn keeps_all_terms(before: State, after: State) -> Bool {
  identical(after.lowest_prices, before.lowest_prices) and every id: Text {
    after.listings.row(id)?.details == before.listings.row(id)?.details
  }
}
