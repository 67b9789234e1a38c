// Proofs that the secrets stay hidden. Nothing calls these functions. Each makes a call with one
// value of a secret and again with another, and `stet prove` shows that the caller can't tell
// which.
import calls { Seen }
import server/backend { Now, Tx, User }
import server/private_rows { Private }
import ../share/catalog { Item }
import ../share/pricing { Price }
import ./access
import ./activity
import ./board
import ./listings
import ./offers
import ./rows { Contact, Sale }
import ./selling
import ./state { State }

// A failure could give a secret away too, so it's compared as well.
type Outcome<T, E> = replied(T) | failed(E)

fn outcome<T, E>(call: fn() -> T fails E) -> Outcome<T, E> {
  :replied(call() catch failure { return :failed(failure) })
}

// A private row, and another value that it might have held. Changing one doesn't alter what's
// hidden from whom, so a proof about one covers any number of them.
pub type Secret =
  | lowest_price(listing_id: Text, other: Price)
  | sale(listing_id: Text, other: Sale)
  | contact(member_id: Text, other: Contact)

// A role makes no difference, so these are hidden from moderators and admins too.
spec fn is_hidden(db: State, user: User?, secret: Secret) -> Bool {
  member = user else return true
  match secret {
    :lowest_price(id, _) => db.lowest_prices.row(id)?.owner != member.id
    :sale(id, _) =>
      db.sales.row(id)?.owner != member.id and access.partner_of(db, member, id) is none
    :contact(owner_id, _) => owner_id != member.id
      and every id: Text { access.partner_of(db, member, id) != owner_id }
  }
}

fn change_secret(edit db: State, secret: Secret) {
  match secret {
    :lowest_price(id, other) => if db.lowest_prices.get(id) is some(row) {
      db.lowest_prices.put(id, Private(row.owner, other))
    }
    :sale(id, other) => if db.sales.get(id) is some(row) {
      db.sales.put(id, Private(row.owner, other))
    }
    :contact(id, other) => if db.contacts.get(id) is some(row) {
      db.contacts.put(id, Private(row.owner, other))
    }
  }
}

pub fn listing_hides_secrets(
  edit db: State,
  user: User?,
  now: Now,
  id: Text,
  secret: Secret,
) -> ProofOnly<Bool> fails nothing {
  proved require is_hidden(db, user, secret)
  claim result

  first = outcome(() => listings.get(user, db, now, id))
  change_secret(edit db, secret)
  prove if user is some(member) {
    db.count_bought_that_day(member.id, now) == (old db).count_bought_that_day(member.id, now)
  }

  second = outcome(() => listings.get(user, db, now, id))
  proof_only(identical(first, second))
}

// The board is the same for everyone, so no secret at all may affect it.
pub fn board_hides_secrets(edit db: State, search: board.Search, secret: Secret) -> ProofOnly<Bool>
    fails nothing {
  claim result

  first = outcome(() => board.browse(db, search))
  change_secret(edit db, secret)
  second = outcome(() => board.browse(db, search))
  proof_only(identical(first, second))
}

pub fn my_offers_hide_secrets(edit db: State, user: User, secret: Secret) -> ProofOnly<Bool>
    fails nothing {
  proved require is_hidden(db, user, secret)
  claim result

  first = outcome(() => activity.my_offers(user, db))
  change_secret(edit db, secret)
  prove identical(activity.ids_offered_on(old db, user), activity.ids_offered_on(db, user))
  prove every id: Text {
    identical(activity.attempt_on(old db, user, id), activity.attempt_on(db, user, id))
  }

  second = outcome(() => activity.my_offers(user, db))
  proof_only(identical(first, second))
}

pub fn my_listings_hide_secrets(edit db: State, user: User, secret: Secret) -> ProofOnly<Bool>
    fails nothing {
  proved require is_hidden(db, user, secret)
  claim result

  first = outcome(() => activity.my_listings(user, db))
  change_secret(edit db, secret)
  second = outcome(() => activity.my_listings(user, db))
  proof_only(identical(first, second))
}

pub fn edit_form_hides_secrets(
  edit db: State,
  user: User,
  id: Text,
  secret: Secret,
) -> ProofOnly<Bool> fails nothing {
  proved require is_hidden(db, user, secret)
  claim result

  first = outcome(() => selling.terms_of(user, db, id))
  change_secret(edit db, secret)
  second = outcome(() => selling.terms_of(user, db, id))
  proof_only(identical(first, second))
}

// An offer that misses by a cent gets the same reply as one that misses by any other amount.
pub fn refusal_hides_the_gap(
  db: State,
  edit tx: Tx,
  user: User,
  seen: Seen<Item>,
  amount: Price,
  seller_id: Text,
  near: Price,
  far: Price,
) -> ProofOnly<Bool> fails nothing {
  claim result

  if near <= amount or far <= amount { return proof_only(true) }
  first =
    outcome(() => offer_against(Private(seller_id, near), copy db, edit tx, user, seen, amount))
  second =
    outcome(() => offer_against(Private(seller_id, far), copy db, edit tx, user, seen, amount))
  prove first is :replied(:refused) | :failed(_)
  prove second is :replied(:refused) | :failed(_)
  prove (first is :failed(_)) == (second is :failed(_))
  proof_only(identical(first, second))
}

// An offer that's sent back costs no try, so it's sent back in the same words whatever the lowest
// price is, and whether or not it reaches it.
pub fn sending_back_hides_the_lowest_price(
  db: State,
  edit tx: Tx,
  user: User,
  seen: Seen<Item>,
  amount: Price,
  seller_id: Text,
  lowest: Price,
  other: Price,
) -> ProofOnly<Bool> fails nothing {
  claim result

  first =
    outcome(() => offer_against(Private(seller_id, lowest), copy db, edit tx, user, seen, amount))
  second =
    outcome(() => offer_against(Private(seller_id, other), copy db, edit tx, user, seen, amount))
  proof_only((first is :replied(_) and second is :replied(_)) or identical(first, second))
}

fn offer_against(
  lowest: Private<Price>,
  take db: State,
  edit tx: Tx,
  user: User,
  seen: Seen<Item>,
  amount: Price,
) -> offers.Answer {
  // allow(lost-edit): It's a dry run, on a copy of the State.
  db.lowest_prices.put(seen.value.id, lowest)
  offers.make(user, edit db, edit tx, seen, amount)
}
