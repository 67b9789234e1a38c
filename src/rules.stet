// What each rule in `State.rules` means. Each function compares the State before and after a
// change.
part of state

// The rules may look inside anyone's row, since all that they give out is a yes or a no.
fn inside<T: Copy + Owned>(stored: Private<T>?) -> T? {
  row = try stored
  copy try row.read(private_rows.read_as(row.owner))
}

// The same for claims. No code that runs can call this.
pub spec fn held_in<T: Copy + Owned>(stored: Private<T>?) -> T? { inside(stored) }

// ## People

// A row comes and goes with its account, which may be an invitation that someone else makes.
fn only_owners_edit_contacts(
  before: State,
  after: State,
  user_id: Str,
  is_moderator: Bool,
) -> Bool {
  after.contacts.all_changes(before.contacts, (id, previous, stored) => {
    row = stored else return is_moderator
    row.owner == id and (id == user_id or previous is none)
  })
}

// Otherwise a moderator could remove a member's row, and then add another in its place.
fn accounts_keep_contacts(before: State, after: State, accounts: members.Members) -> Bool {
  after.contacts.all_changes(before.contacts, (id, _, stored) => {
    stored is not none or accounts.get(id) is none
  })
}

// Only ADMIN_EMAIL adds an account in a change that's that account's own, with an admin's role.
fn mailboxes_get_one_account(before: State, after: State, user_id: Str, is_admin: Bool) -> Bool {
  after.contacts.all_changes(before.contacts, (id, previous, stored) => {
    contact = inside(stored) else return true
    is_from_settings = previous is none and id == user_id and is_admin
    inside(previous)?.email == contact.email
      or after.count_accounts_in_mailbox(contact.email) <= 1
      or is_from_settings
  })
}

// ## Listings

fn only_sellers_edit(before: State, after: State, user_id: Str) -> Bool {
  after.listings.all_changes(before.listings, (id, old_row, new_row) => {
    listing = new_row else return false
    previous = old_row else return listing.seller_id == user_id
    is_purchase = listing == Listing { ..previous, stage: :sold } and is_new_sale(before, after, id)
    is_takedown = listing == Listing { ..previous, takedown: listing.takedown }
    listing.seller_id == previous.seller_id
      and (listing.seller_id == user_id
        or is_purchase
        or is_takedown
        or is_call_off(before, after, id))
  })
}

fn items_for_sale_are_limited(before: State, after: State) -> Bool {
  after.listings.all_changes(before.listings, (_, previous, new_row) => {
    listing = new_row else return true
    previous?.is_for_sale() == true
      or not listing.is_for_sale()
      or after.count_for_sale(listing.seller_id) <= max_for_sale
  })
}

fn new_listings_are_limited(before: State, after: State, now: Moment) -> Bool {
  after.listings.all_changes(before.listings, (_, old_row, new_row) => {
    listing = new_row else return true
    if old_row is some(previous) { return listing.listed_at == previous.listed_at }
    listing.listed_at == now
      and after.count_listed_that_day(listing.seller_id, now) <= max_listed_a_day
  })
}

fn takedowns_are_unchanged(before: State, after: State) -> Bool {
  after.listings.all_changes(
    before.listings,
    (_, previous, listing) => previous?.takedown == listing?.takedown,
  )
}

fn sellers_never_overrule(before: State, after: State, user_id: Str) -> Bool {
  after.listings.all_changes(before.listings, (_, previous, listing) => {
    if previous?.takedown == listing?.takedown { return true }
    if listing?.takedown is some(made) and made.moderator_id != user_id { return false }
    undone = previous?.takedown else return true
    previous?.seller_id != user_id or undone.moderator_id == user_id
  })
}

fn takedowns_stop_edits(before: State, after: State) -> Bool {
  after.listings.all_changes(before.listings, (id, old_row, listing) => {
    previous = old_row else return true
    previous.takedown is none
      or listing == Listing { ..previous, takedown: listing?.takedown }
      or is_call_off(before, after, id)
  })
}

fn only_sellers_set_prices(before: State, after: State, user_id: Str) -> Bool {
  after.lowest_prices.all_changes(before.lowest_prices, (id, _, stored) => {
    stored?.owner == user_id and after.listings.get(id)?.seller_id == user_id
  })
}

fn prices_are_fixed_if_sold_or_down(before: State, after: State) -> Bool {
  after.lowest_prices.all_changes(before.lowest_prices, (id, _, _) => {
    listing = before.listings.get(id) else return true
    listing.stage != :sold and listing.takedown is none
  })
}

fn asking_prices_always_buy(before: State, after: State) -> Bool {
  after.lowest_prices.all_changes(before.lowest_prices, (id, _, _) => asking_price_buys(after, id))
    and after.listings.all_changes(before.listings, (id, previous, listing) => {
      previous?.details.asking == listing?.details.asking or asking_price_buys(after, id)
    })
}

fn asking_price_buys(db: State, id: Str) -> Bool {
  db.listings.get(id) is some(listing)
    and inside(db.lowest_prices.get(id)) is some(lowest)
    and lowest <= listing.details.asking
}

// ## Offers

// A buyer has only three keys to save an offer under, and an offer never leaves its key. This
// doesn't use `max_tries`, or a mistake there would change the rule too.
fn tries_are_limited(before: State, after: State) -> Bool {
  after.offers.all_changes(before.offers, ((_, _, try_number), previous, _) => {
    previous is none and 1 <= try_number <= 3
  })
}

fn offers_are_allowed(before: State, after: State, user_id: Str) -> Bool {
  after.offers.all_changes(before.offers, ((buyer_id, id, _), _, stored) => {
    listing = before.listings.get(id) else return false
    buyer_id == user_id
      and stored?.owner == user_id
      and listing.seller_id != user_id
      and listing.is_for_sale()
  })
}

fn good_offers_buy(before: State, after: State) -> Bool {
  after.offers.all_changes(before.offers, ((buyer_id, id, _), _, stored) => {
    offer = inside(stored) else return false
    lowest = inside(before.lowest_prices.get(id)) else return false
    offer.amount < lowest or after.buyer_of(id) == buyer_id
  })
}

// ## Sales

fn is_new_sale(before: State, after: State, id: Str) -> Bool {
  after.sales.has(id) and not before.sales.has(id)
}

// Whether the listing's sale has given way to a new record, and the listing has only been
// withdrawn.
fn is_call_off(before: State, after: State, id: Str) -> Bool {
  buyer_id = before.buyer_of(id) else return false
  listing = before.listings.get(id) else return false
  not after.sales.has(id)
    and after.call_offs.has((id, buyer_id))
    and not before.call_offs.has((id, buyer_id))
    and after.listings.get(id) == Listing { ..listing, stage: :withdrawn }
}

fn only_sales_mark_sold(before: State, after: State) -> Bool {
  after.listings.all_changes(before.listings, (id, previous, listing) => {
    listing?.stage != :sold or previous?.stage == :sold or is_new_sale(before, after, id)
  })
}

// This doesn't call `pricing.settle`, or a mistake there would change the rule too.
fn sales_meet_in_the_middle(before: State, after: State) -> Bool {
  after.sales.all_changes(before.sales, (id, previous, stored) => {
    if previous is not none { return true }
    buyer_id = stored?.owner else return false
    sale = inside(stored) else return false
    key: OfferKey = (buyer_id, id, sale.try_number)
    not before.offers.has(key)
      and inside(after.offers.get(key))?.amount == sale.offer
      and inside(before.lowest_prices.get(id)) == sale.lowest
      and sale.price.units == (sale.lowest.units + sale.offer.units) / 2
      and before.listings.get(id) is some(listing)
      and sale.lowest <= sale.price <= sale.offer <= listing.details.asking
  })
}

fn sales_only_end(before: State, after: State) -> Bool {
  kept_listings = after.listings.all_changes(before.listings, (id, old_row, listing) => {
    previous = old_row else return true
    previous.stage != :sold
      or listing == Listing { ..previous, takedown: listing?.takedown }
      or is_call_off(before, after, id)
  })

  kept_listings and after.sales.all_changes(before.sales, (id, previous, stored) => {
    sale = inside(previous) else return after.listings.get(id)?.stage == :sold
    is_handover = stored?.owner == previous?.owner
      and inside(stored) == Sale { ..sale, is_handed_over: true }
    not sale.is_handed_over and (is_handover or is_call_off(before, after, id))
  })
}

fn only_sellers_hand_over(before: State, after: State, user_id: Str) -> Bool {
  after.sales.all_changes(before.sales, (id, previous, stored) => {
    inside(stored)?.is_handed_over != true
      or (previous is not none and before.listings.get(id)?.seller_id == user_id)
  })
}

fn call_offs_are_genuine(before: State, after: State, user_id: Str, now: Moment) -> Bool {
  after.call_offs.all_changes(before.call_offs, ((id, buyer_id), previous, stored) => {
    record = inside(stored) else return false
    seller_id = before.listings.get(id)?.seller_id else return false
    is_by_buyer = user_id == buyer_id and record.partner_id == seller_id
    is_by_seller = user_id == seller_id and record.partner_id == buyer_id
    previous is none
      and is_call_off(before, after, id)
      and before.buyer_of(id) == buyer_id
      and stored?.owner == buyer_id
      and inside(before.sales.get(id)) == record.sale
      and (is_by_buyer or is_by_seller)
      and record.caller_id == user_id
      and record.at == now
  })
}

// Every sale needs a new offer, so nobody buys from a listing twice.
fn former_buyers_never_offer(before: State, after: State) -> Bool {
  after.offers.all_changes(before.offers, ((buyer_id, id, _), _, _) => {
    not before.call_offs.has((id, buyer_id))
  })
}

// A sale with another date would be counted against the wrong day.
fn purchases_are_limited(before: State, after: State, now: Moment) -> Bool {
  after.sales.all_changes(before.sales, (_, previous, stored) => {
    if previous is not none { return true }
    buyer_id = stored?.owner else return true
    inside(stored)?.sold_at == now
      and after.count_bought_that_day(buyer_id, now) <= max_bought_a_day
  })
}

// ## Reports

fn reports_are_genuine(before: State, after: State, user_id: Str, is_moderator: Bool) -> Bool {
  after.reports.all_changes(before.reports, ((_, reporter_id), _, report) => {
    if report is none { is_moderator } else { reporter_id == user_id }
  })
}

fn sellers_never_clear_reports(before: State, after: State, user_id: Str) -> Bool {
  after.reports.all_changes(before.reports, ((id, _), _, report) => {
    report is not none or before.listings.get(id)?.seller_id != user_id
  })
}
