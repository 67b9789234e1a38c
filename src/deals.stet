// A sale, as one of its two people sees it.
import server/backend { User }
import ../share/pricing { Price }
import ./access
import ./account
import ./state { State }

// The other person in a sale.
pub data Partner { name: Text, email: Text, phone: Text, note: Text }

pub data Deal {
  is_buyer: Bool,
  lowest: Price,
  offer: Price,
  price: Price,
  sold_at: Moment,
  partner: Partner,
}

// Returns none unless the user bought or sold this listing's item.
pub fn find(db: State, user: User, id: Str) -> Deal? {
  (sale, partner_id, contact) = try access.sale_and_partner(db, user, id)
  name = account.name_of(db, partner_id)
  Deal {
    is_buyer: db.buyer_of(id) == user.id,
    lowest: sale.lowest,
    offer: sale.offer,
    price: sale.price,
    sold_at: sale.sold_at,
    partner: Partner { name, email: contact.email, phone: contact.phone, note: contact.note },
  }
}
