// Who may see and do what. Queries and mutations get their rows from these functions, and don't
// test the user themselves.
import calls
import server/backend { User }
import server/private_rows { Private }
import ../share/pricing { Price }
import ./rows { Listing }
import ./state { State }

// Returns none if the row is missing, or is someone else's.
pub fn own<T: Copy + Owned>(user: User, stored: Private<T>?) -> T? {
  claim if result is not none { stored?.owner == user.id }

  row = try stored
  copy try row.read(private_rows.read_as(user.id))
}

// ## Listings

pub fn listing_to_change(db: State, user: User, id: Str) -> Listing {
  saved = db.listings.get(id) else fail no_such_listing()
  if saved.seller_id != user.id {
    fail calls.forbidden("Only its seller can change a listing.")
  }

  if saved.status is :sold {
    fail calls.invalid("This item has sold, so its listing can't change.")
  }

  saved
}

fn no_such_listing() -> calls.CallError { calls.not_found("There's no such listing.") }

// Returns none for anyone but the seller.
pub fn lowest_price(db: State, user: User, id: Str) -> Price? {
  own(user, db.lowest_prices.get(id))
}
