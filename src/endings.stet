// The ways that a deal ends. Each call names the deal by its listing and its buyer, so one from a
// screen that's out of date can't end a later deal.
import server/backend { Tx, User }
import server/private_rows { Private }
import ./access
import ./news
import ./rows { CallOff, Listing, Reason, Sale }
import ./state { State }

export mutation hand_over(user: User, edit db: State, id: Text, buyer_id: Text) {
  claim succeeds == (is_open_deal(old db, id, buyer_id) and is_seller(old db, user, id))
  claim if fails { identical(db, old db) }

  // It marks that sale, and changes nothing else.
  claim if succeeds {
    state.held_in(db.sales.row(id))?.is_handed_over == true
      and db.sales.differs_only_at((old db).sales, id)
      and identical(db, State { ..old db, sales: db.sales })
  }

  sale = access.sale_to_hand_over(db, user, id, buyer_id)
  db.sales.put(id, Private(buyer_id, Sale { ..sale, is_handed_over: true }))
}

export mutation call_off(
  user: User,
  edit db: State,
  edit tx: Tx,
  id: Text,
  buyer_id: Text,
  reason: Reason,
) {
  claim succeeds
    == (is_open_deal(old db, id, buyer_id) and (user.id == buyer_id or is_seller(old db, user, id)))
  claim if fails { identical(db, old db) }

  // The listing is only withdrawn, so it keeps any takedown.
  claim if succeeds {
    (old db).listings.row(id) is some(previous)
      and db.listings.row(id) == Listing { ..previous, stage: :withdrawn }
      and db.sales.row(id) is none
  }

  // The record has the sale as it was, who called it off on whom, when, and the reason as sent.
  claim if succeeds {
    db.call_offs.row((id, buyer_id))?.owner == buyer_id
      and state.held_in(db.call_offs.row((id, buyer_id))) is some(saved)
      and state.held_in((old db).sales.row(id)) == saved.sale
      and saved.caller_id == user.id
      and access.partner_of(old db, user, id) == saved.partner_id
      and saved.at == (old tx).now
      and saved.reason == reason
  }

  // A buyer can't get past the day's limit by calling off what they've bought. This writes out 10,
  // so that a slip in `max_bought_a_day` can't weaken it.
  claim if state.held_in((old db).sales.row(id)) is some(sold) {
    db.count_bought_that_day(buyer_id, sold.sold_at)
      >= min(10, (old db).count_bought_that_day(buyer_id, sold.sold_at))
  }

  // No other deal or listing is touched, and no price or offer.
  claim db.sales.differs_only_at((old db).sales, id)
    and db.listings.differs_only_at((old db).listings, id)
    and db.call_offs.differs_only_at((old db).call_offs, (id, buyer_id))
    and identical(db, State {
      ..old db,
      sales: db.sales,
      listings: db.listings,
      call_offs: db.call_offs,
    })

  (listing, sale, partner_id) = access.deal_to_end(db, user, id, buyer_id)
  record = CallOff {
    sale,
    caller_id: user.id,
    partner_id,
    reason,
    at: tx.now,
    earlier_count: db.call_offs.count_under(id),
  }

  db.call_offs.insert((id, buyer_id), Private(buyer_id, record))
  db.sales.remove(id)
  db.listings.put(id, Listing { ..listing, stage: :withdrawn })
  news.tell(edit tx, partner_id, id, :called_off)
}

spec fn is_seller(db: State, user: User, id: Str) -> Bool {
  db.listings.row(id)?.seller_id == user.id
}

// Neither a takedown nor anyone's role comes into this.
spec fn is_open_deal(db: State, id: Str, buyer_id: Str) -> Bool {
  db.listings.row(id) is not none
    and db.sales.row(id)?.owner == buyer_id
    and state.held_in(db.sales.row(id))?.is_handed_over == false
    and db.call_offs.row((id, buyer_id)) is none
}
