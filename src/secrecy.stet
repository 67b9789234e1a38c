// Proofs that the secrets stay hidden. Nothing calls these functions. Each makes a call with one
// value of a secret and again with another, and `stet prove` shows that the caller can't tell
// which.
import calls { Seen }
import server/backend { Now, Tx, User }
import server/private_rows { Private }
import ../share/catalog { Item }
import ../share/pricing { Price }
import ./access
import ./activity
import ./board
import ./call_offs
import ./deals
import ./listings
import ./offers
import ./rows { CallOff, Contact, Sale }
import ./selling
import ./state { State }

// A failure could give a secret away too, so it's compared as well.
type Outcome<T, E> = replied(T) | failed(E)

fn outcome<T, E>(call: fn() -> T fails E) -> Outcome<T, E> {
  :replied(call() catch failure { return :failed(failure) })
}

// A private row, and another value that it might have held. Changing one doesn't alter what's
// hidden from whom, so a proof about one covers any number of them.
pub type Secret =
  | lowest_price(listing_id: Text, other: Price)
  | sale(listing_id: Text, other: Private<Sale>)                 // It may have had another buyer.
  | call_off(listing_id: Text, buyer_id: Text, other: CallOff?)  // There may have been none.
  | contact(member_id: Text, other: Contact)

// A role makes no difference, so these are hidden from moderators and admins too.
spec fn is_hidden(db: State, user: User?, secret: Secret) -> Bool {
  member = user else return true
  match secret {
    :lowest_price(id, _) => db.lowest_prices.row(id)?.owner != member.id
    :sale(id, other) => db.sales.row(id)?.owner != member.id
      and other.owner != member.id
      and access.partner_of(db, member, id) is none
    :call_off(id, buyer_id, _) => buyer_id != member.id
      and db.call_offs.row((id, buyer_id))?.owner != member.id
      and db.listings.row(id)?.seller_id != member.id
      and db.lowest_prices.row(id)?.owner != member.id
    :contact(owner_id, _) => owner_id != member.id
      and every id: Text { access.partner_of(db, member, id) != owner_id }
  }
}

fn change_secret(edit db: State, secret: Secret) {
  match secret {
    :lowest_price(id, other) => if db.lowest_prices.get(id) is some(row) {
      db.lowest_prices.put(id, Private(row.owner, other))
    }
    :sale(id, other) => if db.sales.has(id) { db.sales.put(id, other) }
    :call_off(id, buyer_id, some(other)) =>
      db.call_offs.put((id, buyer_id), Private(buyer_id, other))
    :call_off(id, buyer_id, none) => db.call_offs.remove((id, buyer_id))
    :contact(id, other) => if db.contacts.get(id) is some(row) {
      db.contacts.put(id, Private(row.owner, other))
    }
  }
}

// A seller's screen walks their listing's records, which another listing's can't affect.
proof fn same_buyers_give_same_keys(one: State, other: State, id: Text) {
  require every buyer_id: Text {
    (one.call_offs.row((id, buyer_id)) is none) == (other.call_offs.row((id, buyer_id)) is none)
  }

  claim identical(one.call_offs.keys_in(:under(id)), other.call_offs.keys_in(:under(id)))

  (keys, other_keys) = (one.call_offs.keys_in(:under(id)), other.call_offs.keys_in(:under(id)))
  prove every key in keys { key.0 == id and other.call_offs.row(key) is not none }
  prove every key in other_keys { key.0 == id and one.call_offs.row(key) is not none }
  prove every key in keys { other_keys.has(key) }
  prove every key in other_keys { keys.has(key) }
  same_members_sorted(keys, other_keys, (a, b) => a < b)
}

pub fn listing_hides_secrets(
  edit db: State,
  user: User?,
  now: Now,
  id: Text,
  secret: Secret,
) -> ProofOnly<Bool> fails nothing {
  proved require is_hidden(db, user, secret)
  claim result

  first = outcome(() => listings.get(user, db, now, id))
  change_secret(edit db, secret)
  prove if user is some(member) {
    db.count_bought_that_day(member.id, now) == (old db).count_bought_that_day(member.id, now)
  }

  prove if user is some(member) and db.listings.row(id)?.seller_id == member.id {
    identical((old db).call_offs.keys_in(:under(id)), db.call_offs.keys_in(:under(id)))
  } by {
    same_buyers_give_same_keys(old db, db, id)
  }

  prove if user is some(member) {
    identical(
      access.buyers_to_look_up(old db, member, id),
      access.buyers_to_look_up(db, member, id),
    )
  }

  prove if user is some(member) {
    every buyer_id: Text {
      identical(
        call_offs.find(old db, member, id, buyer_id),
        call_offs.find(db, member, id, buyer_id),
      )
    }
  }

  prove if user is some(member) {
    identical(call_offs.records_for(old db, member, id), call_offs.records_for(db, member, id))
  }

  prove if user is some(member) {
    identical(listings.seller_facts(old db, member, id), listings.seller_facts(db, member, id))
  }

  prove if user is some(member) {
    identical(deals.find(old db, member, id), deals.find(db, member, id))
  }

  second = outcome(() => listings.get(user, db, now, id))
  proof_only(identical(first, second))
}

// The board is the same for everyone, so no secret at all may affect it.
pub fn board_hides_secrets(edit db: State, search: board.Search, secret: Secret) -> ProofOnly<Bool>
    fails nothing {
  claim result

  first = outcome(() => board.browse(db, search))
  change_secret(edit db, secret)
  second = outcome(() => board.browse(db, search))
  proof_only(identical(first, second))
}

pub fn my_offers_hide_secrets(edit db: State, user: User, secret: Secret) -> ProofOnly<Bool>
    fails nothing {
  proved require is_hidden(db, user, secret)
  claim result

  first = outcome(() => activity.my_offers(user, db))
  change_secret(edit db, secret)
  prove identical(activity.ids_offered_on(old db, user), activity.ids_offered_on(db, user))
  prove every id: Text {
    identical(activity.attempt_on(old db, user, id), activity.attempt_on(db, user, id))
  }

  second = outcome(() => activity.my_offers(user, db))
  proof_only(identical(first, second))
}

pub fn my_listings_hide_secrets(edit db: State, user: User, secret: Secret) -> ProofOnly<Bool>
    fails nothing {
  proved require is_hidden(db, user, secret)
  claim result

  first = outcome(() => activity.my_listings(user, db))
  change_secret(edit db, secret)
  prove every id: Text {
    identical(listings.seller_facts(old db, user, id), listings.seller_facts(db, user, id))
  }

  prove every id: Text {
    identical(deals.find(old db, user, id), deals.find(db, user, id))
  }

  second = outcome(() => activity.my_listings(user, db))
  proof_only(identical(first, second))
}

pub fn edit_form_hides_secrets(
  edit db: State,
  user: User,
  id: Text,
  secret: Secret,
) -> ProofOnly<Bool> fails nothing {
  proved require is_hidden(db, user, secret)
  claim result

  first = outcome(() => selling.terms_of(user, db, id))
  change_secret(edit db, secret)
  second = outcome(() => selling.terms_of(user, db, id))
  proof_only(identical(first, second))
}

// An offer that misses by a cent gets the same reply as one that misses by any other amount.
pub fn refusal_hides_the_gap(
  db: State,
  edit tx: Tx,
  user: User,
  seen: Seen<Item>,
  amount: Price,
  seller_id: Text,
  near: Price,
  far: Price,
) -> ProofOnly<Bool> fails nothing {
  claim result

  if near <= amount or far <= amount { return proof_only(true) }
  first =
    outcome(() => offer_against(Private(seller_id, near), copy db, edit tx, user, seen, amount))
  second =
    outcome(() => offer_against(Private(seller_id, far), copy db, edit tx, user, seen, amount))
  prove first is :replied(:refused) | :failed(_)
  prove second is :replied(:refused) | :failed(_)
  prove (first is :failed(_)) == (second is :failed(_))
  proof_only(identical(first, second))
}

// An offer that's sent back costs no try, so it's sent back in the same words whatever the lowest
// price is, and whether or not it reaches it.
pub fn sending_back_hides_the_lowest_price(
  db: State,
  edit tx: Tx,
  user: User,
  seen: Seen<Item>,
  amount: Price,
  seller_id: Text,
  lowest: Price,
  other: Price,
) -> ProofOnly<Bool> fails nothing {
  claim result

  first =
    outcome(() => offer_against(Private(seller_id, lowest), copy db, edit tx, user, seen, amount))
  second =
    outcome(() => offer_against(Private(seller_id, other), copy db, edit tx, user, seen, amount))
  proof_only((first is :replied(_) and second is :replied(_)) or identical(first, second))
}

fn offer_against(
  lowest: Private<Price>,
  take db: State,
  edit tx: Tx,
  user: User,
  seen: Seen<Item>,
  amount: Price,
) -> offers.Answer {
  // allow(lost-edit): It's a dry run, on a copy of the State.
  db.lowest_prices.put(seen.value.id, lowest)
  offers.make(user, edit db, edit tx, seen, amount)
}
