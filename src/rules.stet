// What each rule in `State.rules` means. Each function compares the State before and after a
// change.
part of state

// The rules may look inside anyone's row, since all that they give out is a yes or a no.
fn inside<T: Copy + Owned>(stored: Private<T>?) -> T? {
  row = try stored
  copy try row.read(private_rows.read_as(row.owner))
}

// ## Listings

fn only_sellers_edit(before: State, after: State, user_id: Str) -> Bool {
  after.listings.all_changes(before.listings, (_, old_row, new_row) => {
    listing = new_row else return false
    previous = old_row else return listing.seller_id == user_id
    listing.seller_id == previous.seller_id and listing.seller_id == user_id
  })
}

fn only_sellers_set_prices(before: State, after: State, user_id: Str) -> Bool {
  after.lowest_prices.all_changes(before.lowest_prices, (id, _, stored) => {
    stored?.owner == user_id and after.listings.get(id)?.seller_id == user_id
  })
}

fn asking_prices_always_buy(before: State, after: State) -> Bool {
  after.lowest_prices.all_changes(before.lowest_prices, (id, _, _) => asking_price_buys(after, id))
    and after.listings.all_changes(before.listings, (id, previous, listing) => {
      previous?.details.asking == listing?.details.asking or asking_price_buys(after, id)
    })
}

fn asking_price_buys(db: State, id: Str) -> Bool {
  db.listings.get(id) is some(listing)
    and inside(db.lowest_prices.get(id)) is some(lowest)
    and lowest <= listing.details.asking
}
