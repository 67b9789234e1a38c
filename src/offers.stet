// Making an offer, which either buys the item or is refused.
import calls { Seen }
import server/backend { Tx, User }
import server/private_rows { Private }
import ../share/catalog { Item }
import ../share/pricing { Price }
import ./access
import ./news
import ./rows { Offer }
import ./state { State }

// A refusal holds nothing, so it can't say how close the offer came. It's a result and not a
// failure, since a failure would save nothing, and so would give the try back.
pub type Answer = bought(price: Price) | refused

// Mutations run one at a time, so the second of two good offers finds that the item has sold.
export mutation make(
  user: User,
  edit db: State,
  edit tx: Tx,
  seen: Seen<Item>,
  amount: Price,
) -> Answer {
  // Every answer costs a try, which is saved with the amount that was sent.
  spec used = (old db).tries_used(user.id, seen.value.id)
  claim if succeeds { db.tries_used(user.id, seen.value.id) == used + 1 }
  claim if succeeds {
    access.own(user, db.offers.row((user.id, seen.value.id, used + 1)))?.amount == amount
  }

  // Every valid offer is answered, and no other is. One that's sent back changes nothing.
  claim succeeds == is_valid_offer(old db, user, seen.value, amount, tx.now)
  claim if fails { identical(db, old db) }

  // The answer goes by the lowest price that was saved, and the price is the midpoint. So no buyer
  // pays more than they offered.
  claim if succeeds {
    state.held_in((old db).lowest_prices.row(seen.value.id)) is some(lowest) and match result {
      :bought(price) => lowest <= amount and price.units == (lowest.units + amount.units) / 2
      :refused => amount < lowest
    }
  }

  // The answer is what was saved: a sale to this buyer at that price, or else just the try.
  claim if succeeds and result is :bought(price) {
    db.sales.row(seen.value.id)?.owner == user.id
      and state.held_in(db.sales.row(seen.value.id)) is some(sale)
      and sale.price == price
      and sale.offer == amount
  }

  // A refusal saves nothing from which a later screen could tell how close it came.
  claim if succeeds and result is :refused {
    key: rows.OfferKey = (user.id, seen.value.id, used + 1)
    identical(db, State { ..old db, offers: db.offers })
      and db.offers.differs_only_at((old db).offers, key)
      and state.held_in(db.offers.row(key)) == Offer { amount, made_at: tx.now }
  }

  claim if tx.saves_nothing() { (old tx).saves_nothing() }

  id = seen.value.id
  listing = access.listing_to_offer_on(db, user, id, tx.now)
  item = listing.item(id)
  seen.check_unchanged(
    item,
    message: "The seller has just changed this listing. Look it over, and then offer again. You haven't used a try.",
  )
  item.check_offer(amount)

  // Nothing from here on may fail, or a buyer could test the lowest price for free.
  try_number = db.tries_used(user.id, id) + 1
  db.offers.insert((user.id, id, try_number), Private(user.id, Offer { amount, made_at: tx.now }))
  sale = access.sale_for_offer(db, user, id, try_number) else return :refused

  db.sales.insert(id, Private(user.id, sale))
  db.listings.put(id, rows.Listing { ..listing, stage: :sold })
  news.tell(edit tx, listing.seller_id, id, :sold)
  :bought(sale.price)
}

// This doesn't call `Listing.item`, or a field that it left out could change unnoticed. For the
// same reason, it writes out 3 and 10 in place of `max_tries` and `max_bought_a_day`.
spec fn is_valid_offer(db: State, user: User, seen: Item, amount: Price, now: Moment) -> Bool {
  db.listings.row(seen.id) is some(listing)
    and listing.is_for_sale()
    and listing.seller_id != user.id
    and db.call_offs.row((seen.id, user.id)) is none
    and db.offers.count_in(:under((user.id, seen.id))) < 3
    and db.count_bought_that_day(user.id, now) < 10
    and seen.details == listing.details
    and seen.photo_ids == listing.photos.map(photo => copy photo.id)
    and amount <= listing.details.asking
}
