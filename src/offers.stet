// Making an offer, which either buys the item or is refused.
import calls { Seen }
import server/backend { Tx, User }
import server/private_rows { Private }
import ../share/catalog { Item }
import ../share/pricing { Price }
import ./access
import ./news
import ./rows { Offer }
import ./state { State }

// A refusal holds nothing, so it can't say how close the offer came. It's a result and not a
// failure, since a failure would save nothing, and so would give the try back.
pub type Answer = bought(price: Price) | refused

// Mutations run one at a time, so the second of two good offers finds that the item has sold.
export mutation make(
  user: User,
  edit db: State,
  edit tx: Tx,
  seen: Seen<Item>,
  amount: Price,
) -> Answer {
  // Every answer costs a try, which is saved with the amount that was sent. No buyer pays more.
  spec used = (old db).tries_used(user.id, seen.value.id)
  claim if succeeds { db.tries_used(user.id, seen.value.id) == used + 1 }
  claim if succeeds {
    access.own(user, db.offers.row((user.id, seen.value.id, used + 1)))?.amount == amount
  }

  claim if succeeds and result is :bought(price) { price <= amount }

  id = seen.value.id
  listing = access.listing_to_offer_on(db, user, id)
  item = listing.item(id)
  seen.check_unchanged(
    item,
    message: "The seller has just changed this listing. Look it over, and then offer again. You haven't used a try.",
  )
  item.check_offer(amount)

  // Nothing from here on may fail, or a buyer could test the lowest price for free.
  try_number = db.tries_used(user.id, id) + 1
  db.offers.insert((user.id, id, try_number), Private(user.id, Offer { amount, made_at: tx.now }))
  sale = access.sale_for_offer(db, user, id, try_number) else return :refused

  db.sales.insert(id, Private(user.id, sale))
  db.listings.put(id, rows.Listing { ..listing, stage: :sold })
  news.tell_seller(edit tx, listing.seller_id, id, :sold)
  :bought(sale.price)
}
