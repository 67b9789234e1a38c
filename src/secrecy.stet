// Proofs that a lowest price stays hidden. Nothing calls these functions. Each makes a call with
// one lowest price and again with another, and `stet prove` shows that the caller can't tell which.
import calls { Seen }
import server/backend { Tx, User }
import server/private_rows { Private }
import ../share/catalog { Item }
import ../share/pricing { Price }
import ./listings
import ./offers
import ./state { State }

// A failure could give a secret away too, so it's compared as well.
type Outcome<T, E> = replied(T) | failed(E)

fn outcome<T, E>(call: fn() -> T fails E) -> Outcome<T, E> {
  :replied(call() catch failure { return :failed(failure) })
}

// No listing's page depends on someone else's lowest price.
pub fn listing_hides_lowest_price(
  edit db: State,
  user: User?,
  viewed_id: Text,
  id: Text,
  other_lowest: Price,
) -> ProofOnly<Bool> fails nothing {
  claim result

  seller_id = db.lowest_prices.get(id)?.owner else return proof_only(true)
  if user?.id == seller_id { return proof_only(true) }

  first = outcome(() => listings.get(user, db, viewed_id))
  db.lowest_prices.put(id, Private(seller_id, other_lowest))
  second = outcome(() => listings.get(user, db, viewed_id))
  proof_only(identical(first, second))
}

// An offer that misses by a cent gets the same reply as one that misses by any other amount.
pub fn refusal_hides_the_gap(
  db: State,
  edit tx: Tx,
  user: User,
  seen: Seen<Item>,
  amount: Price,
  seller_id: Text,
  near: Price,
  far: Price,
) -> ProofOnly<Bool> fails nothing {
  claim result

  if near <= amount or far <= amount { return proof_only(true) }
  first =
    outcome(() => offer_against(Private(seller_id, near), copy db, edit tx, user, seen, amount))
  second =
    outcome(() => offer_against(Private(seller_id, far), copy db, edit tx, user, seen, amount))
  prove first is :replied(:refused) | :failed(_)
  prove second is :replied(:refused) | :failed(_)
  prove (first is :failed(_)) == (second is :failed(_))
  proof_only(identical(first, second))
}

fn offer_against(
  lowest: Private<Price>,
  take db: State,
  edit tx: Tx,
  user: User,
  seen: Seen<Item>,
  amount: Price,
) -> offers.Answer {
  // allow(lost-edit): It's a dry run, on a copy of the State.
  db.lowest_prices.put(seen.value.id, lowest)
  offers.make(user, edit db, edit tx, seen, amount)
}
