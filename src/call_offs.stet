// The record of a deal that was called off, as its two people see it.
import server/backend { User }
import ../share/pricing { Price }
import ./access
import ./account
import ./state { State }

pub data Record {
  seller_name: Text,
  buyer_name: Text,
  lowest: Price,
  offer: Price,
  price: Price,
  caller_name: Text,
  at: Moment,
  reason: Text,
}

// A record's place isn't sent, since it would tell its buyer of the deals before theirs.
pub data Placed { earlier_count: Int, record: Record }

// Returns the listing's records that the user is in, newest first.
pub fn records_for(db: State, user: User, id: Str) -> List<Record> {
  claim every record in result { is_own_record(db, user, id, record) }

  newest_first(access.buyers_to_look_up(db, user, id).map(buyer_id => find(db, user, id, buyer_id)))
}

// This is kept apart from the State, since secrecy.stet can't follow a `filter_map` that reads it.
fn newest_first(found: [Placed?]) -> List<Record> {
  found.filter_map(it => it).sorted_by(it => -it.earlier_count).map(it => copy it.record)
}

pub fn find(db: State, user: User, id: Str, buyer_id: Str) -> Placed? {
  saved = try access.call_off(db, user, id, buyer_id)
  record = Record {
    seller_name: account.name_of(db, try db.listings.get(id)?.seller_id),
    buyer_name: account.name_of(db, buyer_id),
    lowest: saved.sale.lowest,
    offer: saved.sale.offer,
    price: saved.sale.price,
    caller_name: account.name_of(db, saved.caller_id),
    at: saved.at,
    reason: saved.reason,
  }

  Placed { earlier_count: saved.earlier_count, record }
}

// Whether this is a saved record of the listing, and the user was its buyer or its seller.
pub spec fn is_own_record(db: State, user: User, id: Str, shown: Record) -> Bool {
  any buyer_id: Text {
    (user.id == buyer_id or db.listings.row(id)?.seller_id == user.id)
      and state.held_in(db.call_offs.row((id, buyer_id))) is some(saved)
      and (shown.lowest, shown.offer, shown.price)
        == (saved.sale.lowest, saved.sale.offer, saved.sale.price)
      and (shown.at, shown.reason) == (saved.at, saved.reason)
  }
}
