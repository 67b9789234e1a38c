// Who may see and do what. Queries and mutations get their rows from these functions, and leave
// it to them to decide what the user is allowed.
import calls
import server/backend { Staff, Tx, User }
import server/backend_uploads { SavedFile }
import server/private_rows { Private }
import ../share/catalog { max_bought_a_day }
import ../share/pricing { max_tries, Price }
import ./roles { Role }
import ./rows { CallOff, Contact, Listing, Offer, Sale }
import ./state { State }

// Returns none if the row is missing, or is someone else's.
pub fn own<T: Copy + Owned>(user: User, stored: Private<T>?) -> T? {
  claim if result is not none { stored?.owner == user.id }

  row = try stored
  copy try row.read(private_rows.read_as(user.id))
}

// ## Accounts

pub fn is_moderator(rank: Int) -> Bool { rank >= Role.moderator.rank() }

pub fn check_is_admin(staff: Staff) {
  if not is_admin(staff) { fail calls.forbidden("You aren't allowed to do that.") }
}

fn is_admin(staff: Staff) -> Bool { staff.role >= Role.admin.rank() }

// This only tells the page which accounts get a menu. server/members refuses a change to any other.
pub fn may_change_account(staff: Staff, id: Str, rank: Int) -> Bool {
  rank < staff.role or (rank == staff.role and is_admin(staff) and id != staff.id)
}

// ## Listings

const taken_down = "A moderator has taken this listing down."
const withdrawn = "The seller has withdrawn this item."

// Who is reading. The route for photos isn't an export, so it has no User to pass.
pub data Asker { id: Text, rank: Int }

pub fn Asker.new(user: User) -> Asker {
  claim result.id == user.id and result.rank == user.role

  Asker { id: user.id, rank: user.role }
}

// Who can read a listing, as NOTES.md has it. This doesn't call `Listing.status`, or a mistake
// there would change the rule too.
pub spec fn is_readable(db: State, asker: Asker?, id: Str, listing: Listing) -> Bool {
  is_down = listing.takedown is not none
  is_public = not is_down and listing.stage != :withdrawn
  member = asker else return is_public
  is_public
    or member.id == listing.seller_id
    or member.rank >= Role.moderator.rank()
    or db.call_offs.row((id, member.id)) is not none
    or (is_down and db.sales.row(id)?.owner == member.id)
    or (not is_down and db.offers.count_in(:under((member.id, id))) > 0)
}

pub fn may_read(db: State, asker: Asker?, id: Str, listing: Listing) -> Bool {
  claim result == is_readable(db, asker, id, listing)

  if listing.status() is :on_sale | :sold { return true }
  member = asker else return false
  if member.id == listing.seller_id or is_moderator(member.rank) { return true }
  if db.is_former_buyer(member.id, id) { return true }
  if listing.status() is :withdrawn {
    db.tries_used(member.id, id) > 0
  } else {
    db.buyer_of(id) == member.id
  }
}

pub fn listing_to_read(db: State, user: User?, id: Str) -> Listing {
  listing = find_listing(db, id)
  if may_read(db, user.map(member => Asker(member)), id, listing) { return listing }
  fail calls.not_found(if listing.status() is :withdrawn { withdrawn } else { taken_down })
}

pub fn photo(db: State, asker: Asker?, id: Str, photo_id: Str) -> SavedFile? {
  // A photo goes to whoever can read its listing, and to nobody else.
  claim (result is not none)
    == (db.listings.row(id) is some(saved)
      and is_readable(db, asker, id, saved)
      and saved.photos.any(it => it.id == photo_id))
  claim if result is some(file) {
    db.listings.row(id) is some(saved)
      and saved.photos.any(it => it.id == photo_id and it.file == file)
  }

  listing = try db.listings.get(id)
  if not may_read(db, asker, id, listing) { return none }
  listing.photos.first_where(it => it.id == photo_id)?.file
}

pub fn may_report(user: User, listing: Listing) -> Bool {
  listing.seller_id != user.id and listing.takedown is none
}

// A seller can undo their own takedown, so another moderator may replace it.
pub fn may_take_down(moderator_id: Str, listing: Listing) -> Bool {
  takedown = listing.takedown else return true
  takedown.moderator_id == listing.seller_id and moderator_id != listing.seller_id
}

// The reports of a moderator's own listing are left for another moderator to read and clear.
pub fn may_handle_reports(db: State, moderator_id: Str, id: Str) -> Bool {
  db.listings.get(id)?.seller_id != moderator_id
}

pub fn listing_to_moderate(db: State, _moderator: Staff, id: Str) -> Listing {
  find_listing(db, id)
}

// This goes by `tx.user_id`, as the rules do. A proof doesn't know that it's the moderator's id.
pub fn listing_to_put_back(db: State, _moderator: Staff, tx: Tx, id: Str) -> Listing {
  listing = find_listing(db, id)
  is_own = listing.seller_id == tx.user_id
  if is_own and listing.takedown is some(takedown) and takedown.moderator_id != tx.user_id {
    fail calls.forbidden("It's your own listing, so another moderator has to put it back.")
  }

  listing
}

pub fn listing_to_change(db: State, user: User, id: Str) -> Listing {
  saved = find_listing(db, id)
  if saved.seller_id != user.id {
    fail calls.forbidden("Only its seller can change a listing.")
  }

  if saved.takedown is not none { fail calls.forbidden(taken_down) }
  if saved.stage is :sold {
    fail calls.invalid("This item has sold, so its listing can't change.")
  }

  saved
}

fn find_listing(db: State, id: Str) -> Listing {
  db.listings.get(id) else fail calls.not_found("There's no such listing.")
}

// Returns none for anyone but the seller.
pub fn lowest_price(db: State, user: User, id: Str) -> Price? {
  own(user, db.lowest_prices.get(id))
}

// ## Offers

// Returns why `user` can't make an offer, or none if they can. The page is sent this too, so it
// shows the form only if the server would take it.
pub fn offer_obstacle(db: State, user: User, id: Str, listing: Listing, now: Moment) -> Text? {
  claim if db.call_offs.row((id, user.id)) is not none {
    result == "Your deal on this item was called off."
  }

  // The rules would all hold if every offer were turned away, so this says exactly when one isn't.
  // It writes out 3 and 10, so that a slip in `max_tries` or `max_bought_a_day` fails the proof.
  claim (result is none)
    == (listing.is_for_sale()
      and listing.seller_id != user.id
      and db.call_offs.row((id, user.id)) is none
      and db.tries_used(user.id, id) < 3
      and db.count_bought_that_day(user.id, now) < 10)

  if db.is_former_buyer(user.id, id) { return "Your deal on this item was called off." }
  if listing.seller_id == user.id { return "You can't make an offer on your own item." }
  match listing.status() {
    :taken_down => taken_down
    :sold if db.buyer_of(id) == user.id => "You've already bought this item."
    :sold => "Someone else has bought this item."
    :withdrawn => withdrawn
    :on_sale if db.tries_used(user.id, id) >= max_tries => "You've used all three of your tries."
    :on_sale if db.count_bought_that_day(user.id, now) >= max_bought_a_day =>
      "You can buy up to {max_bought_a_day} items a day."
    :on_sale => none
  }
}

pub fn listing_to_offer_on(db: State, user: User, id: Str, now: Moment) -> Listing {
  listing = find_listing(db, id)
  if offer_obstacle(db, user, id, listing, now) is some(reason) { fail calls.forbidden(reason) }
  listing
}

// The user's offers on one listing, from first to last.
pub fn own_offers(db: State, user: User, id: Str) -> List<Offer> {
  db.offers.all().under((user.id, id)).values().filter_map(stored => own(user, stored))
}

// Returns the sale that one of the user's offers has earned, or none if it's too low. This is the
// only way for a buyer's call to reach a lowest price, and the try has to be saved already.
pub fn sale_for_offer(db: State, user: User, id: Str, try_number: Int) -> Sale? {
  claim if result is some(sale) {
    db.offers.has((user.id, id, try_number)) and sale.lowest <= sale.offer
  }

  offer = own(user, db.offers.get((user.id, id, try_number))) else panic("the offer is saved first")
  stored = db.lowest_prices.get(id) else panic("every listing has a lowest price")
  lowest = stored.read(private_rows.read_as(stored.owner)) else never
  price = try pricing.settle(lowest, offer.amount)
  Sale { try_number, lowest, offer: offer.amount, price, sold_at: offer.made_at }
}

// ## Sales

const no_deal = "There's no such deal."
const deal_ended = "This deal has already ended."

// The other person in a deal between these two, or none if the user is neither.
fn other_person(user: User, buyer_id: Str, seller_id: Str) -> Text? {
  if user.id == buyer_id { seller_id } else if user.id == seller_id { buyer_id } else { none }
}

// Returns a listing's sale, with the other person's id and their contact details.
pub fn sale_and_partner(db: State, user: User, id: Str) -> (Sale, Text, Contact)? {
  claim if result is some((_, other_id, _)) {
    db.listings.get(id) is some(listing)
      and db.sales.get(id) is some(row)
      and ((user.id == row.owner and other_id == listing.seller_id)
        or (user.id == listing.seller_id and other_id == row.owner))
  }

  // The sale is the one that was saved, and the details are the other person's.
  claim if result is some((sale, other_id, contact)) {
    state.held_in(db.sales.row(id)) == sale
      and state.held_in(db.contacts.row(other_id)) == contact
      and has_contact(db, other_id)
  }

  // Both of them get it, whatever has happened to the listing since.
  claim if partner_of(db, user, id) is some(other_id) and has_contact(db, other_id) {
    result is not none
  }

  stored_sale = try db.sales.get(id)
  (buyer_id, seller_id) = (stored_sale.owner, try db.listings.get(id)?.seller_id)
  partner_id = try other_person(user, buyer_id, seller_id)
  stored_contact = db.contacts.get(partner_id) else panic("every account has a contact")
  sale = try stored_sale.read(private_rows.read_as(buyer_id))
  contact = try stored_contact.read(private_rows.read_as(partner_id))
  (sale, partner_id, contact)
}

// Returns an open deal's listing and sale, and the other person's id. The user is tested first, so
// that nobody else can find out who the buyer is by guessing.
pub fn deal_to_end(db: State, user: User, id: Str, buyer_id: Str) -> (Listing, Sale, Text) {
  claim if succeeds { partner_of(db, user, id) == result.2 }
  claim if succeeds { state.held_in(db.sales.row(id)) == result.1 }

  listing = find_listing(db, id)
  partner_id = other_person(user, buyer_id, listing.seller_id)
    else fail calls.forbidden("Only its buyer or its seller can end a deal.")

  if db.is_former_buyer(buyer_id, id) { fail calls.invalid(deal_ended) }
  stored = db.sales.get(id) else fail calls.not_found(no_deal)
  sale = stored.read(private_rows.read_as(buyer_id)) else fail calls.not_found(no_deal)
  if sale.is_handed_over { fail calls.invalid(deal_ended) }
  (listing, sale, partner_id)
}

pub fn sale_to_hand_over(db: State, user: User, id: Str, buyer_id: Str) -> Sale {
  if user.id != find_listing(db, id).seller_id {
    fail calls.forbidden("Only its seller can mark an item as handed over.")
  }

  deal_to_end(db, user, id, buyer_id).1
}

// The buyers whose records of this listing the user may see, if they have any.
pub fn buyers_to_look_up(db: State, user: User, id: Str) -> List<Text> {
  if db.listings.get(id)?.seller_id != user.id { return [user.id] }
  db.call_offs.keys_in(:under(id)).map(key => copy key.1)
}

// Returns none unless there's such a record, and the user was its buyer or its seller.
pub fn call_off(db: State, user: User, id: Str, buyer_id: Str) -> CallOff? {
  claim if result is some(saved) {
    (user.id == buyer_id or db.listings.row(id)?.seller_id == user.id)
      and state.held_in(db.call_offs.row((id, buyer_id))) == saved
  }

  if user.id != buyer_id and db.listings.get(id)?.seller_id != user.id { return none }
  stored = try db.call_offs.get((id, buyer_id))
  copy try stored.read(private_rows.read_as(buyer_id))
}

// The other person in a listing's sale, or none if the user isn't in it. This doesn't call
// `other_person`, or a mistake there would change the claims too.
pub spec fn partner_of(db: State, user: User, id: Str) -> Text? {
  buyer_id = try db.sales.row(id)?.owner
  seller_id = try db.listings.row(id)?.seller_id
  if user.id == buyer_id { seller_id } else if user.id == seller_id { buyer_id } else { none }
}

// Each account is given this row when it's made, and the rules keep it for as long as the account.
pub spec fn has_contact(db: State, user_id: Str) -> Bool {
  db.contacts.row(user_id)?.owner == user_id
}
