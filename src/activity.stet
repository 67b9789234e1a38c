// A member's own listings and offers.
import server/backend { User }
import ../share/catalog { Item }
import ../share/pricing { Price }
import ./access
import ./deals { Deal }
import ./listings { SellerFacts }
import ./rows { Status }
import ./state { State }

pub data OwnListing {
  item: Item,
  listed_at: Moment,
  status: Status,
  facts: SellerFacts,
  deal: Deal?,
}

export query my_listings(user: User, db: State) -> List<OwnListing> {
  claim succeeds and every own in result { deals.is_right_deal(db, user, own.item.id, own.deal) }
  claim succeeds and every own in result { db.listings.row(own.item.id)?.seller_id == user.id }
  claim succeeds and every own in result {
    state.held_in(db.lowest_prices.row(own.item.id)) == own.facts.lowest
  }

  db.listings.all_with_key(it => it.seller, user.id).to_list().map(((id, listing)) => {
    OwnListing {
      item: listing.item(id),
      listed_at: listing.listed_at,
      status: listing.status(),
      facts: listings.seller_facts(db, user, id) else panic("it's the user's own listing"),
      deal: deals.find(db, user, id),
    }
  })
}

// An item that the member has made at least one offer on.
pub data Attempt {
  item: Item,
  status: Status,
  tries_used: Int,
  last_offer: Price,
  last_offer_at: Moment,
  is_called_off: Bool,
  deal: Deal?,
}

export query my_offers(user: User, db: State) -> List<Attempt> {
  claim succeeds
    and every attempt in result { deals.is_right_deal(db, user, attempt.item.id, attempt.deal) }
  claim succeeds and every attempt in result {
    db.listings.row(attempt.item.id) is some(listing)
      and access.is_readable(db, access.Asker(user), attempt.item.id, listing)
      and attempt.item == listing.item(attempt.item.id)
  }

  found_only(ids_offered_on(db, user).map(id => attempt_on(db, user, id)))
}

// This is kept apart from the State, since secrecy.stet can't follow a `filter_map` that reads it.
fn found_only(attempts: [Attempt?]) -> List<Attempt> { attempts.filter_map(attempt => attempt) }

pub fn ids_offered_on(db: State, user: User) -> List<Text> {
  db.offers.all().under(user.id).keys().filter(key => key.2 == 1).map(key => copy key.1)
}

// Returns none if a takedown has hidden the listing from them.
pub fn attempt_on(db: State, user: User, id: Str) -> Attempt? {
  listing = try db.listings.get(id)
  if not access.may_read(db, access.Asker(user), id, listing) { return none }
  offers = access.own_offers(db, user, id)
  last = offers.last() else panic("they've had a first try")
  Attempt {
    item: listing.item(id),
    status: listing.status(),
    tries_used: offers.size,
    last_offer: last.amount,
    last_offer_at: last.made_at,
    is_called_off: db.is_former_buyer(user.id, id),
    deal: deals.find(db, user, id),
  }
}
