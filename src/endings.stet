// The ways that a deal ends. Each call names the deal by its listing and its buyer, so one from a
// screen that's out of date can't end a later deal.
import server/backend { Tx, User }
import server/private_rows { Private }
import ./access
import ./news
import ./rows { CallOff, Listing, Reason, Sale }
import ./state { State }

export mutation hand_over(user: User, edit db: State, id: Text, buyer_id: Text) {
  sale = access.sale_to_hand_over(db, user, id, buyer_id)
  db.sales.put(id, Private(buyer_id, Sale { ..sale, is_handed_over: true }))
}

export mutation call_off(
  user: User,
  edit db: State,
  edit tx: Tx,
  id: Text,
  buyer_id: Text,
  reason: Reason,
) {
  (listing, sale) = access.deal_to_end(db, user, id, buyer_id)
  partner_id = if user.id == buyer_id { listing.seller_id } else { buyer_id }
  record = CallOff {
    sale,
    caller_id: user.id,
    partner_id,
    reason,
    at: tx.now,
    earlier_count: db.call_offs.count_under(id),
  }

  db.call_offs.insert((id, buyer_id), Private(buyer_id, record))
  db.sales.remove(id)
  db.listings.put(id, Listing { ..listing, stage: :withdrawn })
  news.tell(edit tx, partner_id, id, :called_off)
}
