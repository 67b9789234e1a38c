// Taking listings down, and putting them back.
import calls { Seen }
import server/backend { Staff, Tx }
import ./access
import ./listing_limits
import ./news
import ./rows { Reason, Takedown }
import ./state { State }

// A takedown, as the page shows it.
pub data TakedownNotice { listing_id: Text, reason: Text, at: Moment }

pub fn notice_for(id: Str, listing: rows.Listing) -> TakedownNotice? {
  takedown = try listing.takedown
  TakedownNotice { listing_id: id, reason: takedown.reason, at: takedown.at }
}

// This goes by the id, and not by what the moderator saw, or a seller could stay on the board by
// editing. If two moderators act at once, the first one's reason stands, unless it's the seller's.
export mutation take_down(staff: Staff, edit db: State, edit tx: Tx, id: Text, reason: Reason) {
  claim succeeds == (old db).listings.has(id)
  claim if succeeds { db.listings.row(id)?.takedown is not none }

  // A seller can undo a takedown that's in their own name, so nobody else's call leaves it so.
  claim if succeeds and db.listings.row(id) is some(saved) and saved.seller_id != tx.user_id {
    saved.takedown?.moderator_id != saved.seller_id
  }

  var listing = access.listing_to_moderate(db, staff, id)
  if not access.may_take_down(tx.user_id, listing) { return }
  listing.takedown = Takedown { moderator_id: tx.user_id, reason, at: tx.now }
  db.listings.put(id, listing)
  if access.may_handle_reports(db, tx.user_id, id) { _ = db.reports.remove_range(:under(id)) }
  news.tell(edit tx, listing.seller_id, id, :taken_down)
}

export mutation put_back(staff: Staff, edit db: State, edit tx: Tx, seen: Seen<TakedownNotice>) {
  id = seen.value.listing_id
  var listing = access.listing_to_put_back(db, staff, tx, id)
  seen.check_unchanged(notice_for(id, listing) else return)
  if tx.members.get(listing.seller_id)?.disabled == true {
    fail calls.invalid("The seller's account is disabled. Enable it first, under People.")
  }

  listing.takedown = none
  if listing.is_for_sale() { listing_limits.check_room_on_board(db, listing.seller_id) }
  db.listings.put(id, listing)
}

// Someone who can't sign in couldn't withdraw an item, or see who had bought it.
pub fn take_down_all_of(staff: Staff, edit db: State, edit tx: Tx, seller_id: Str) {
  for id in db.ids_for_sale(seller_id) {
    invariant every key: Text {
      is_at_most_taken_down((old db.listings).row(key), db.listings.row(key))
    }

    take_down(staff, edit db, edit tx, id, "The seller's account was disabled.")
  }
}

spec fn is_at_most_taken_down(before: rows.Listing?, after: rows.Listing?) -> Bool {
  previous = before else return after is none
  after == previous
    or (after?.takedown is not none
      and after == rows.Listing { ..previous, takedown: after?.takedown })
}
