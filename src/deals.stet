// A sale, as one of its two people sees it.
import server/backend { User }
import ../share/pricing { Price }
import ./access
import ./account
import ./state { State }

// The other person in a sale.
pub data Partner { name: Text, email: Text, phone: Text, note: Text }

pub data Deal {
  buyer_id: Text,  // Nobody buys from a listing twice, so this tells its deals apart.
  is_buyer: Bool,
  is_handed_over: Bool,
  lowest: Price,
  offer: Price,
  price: Price,
  sold_at: Moment,
  partner: Partner,
}

// Returns none unless the user bought or sold this listing's item.
pub fn find(db: State, user: User, id: Str) -> Deal? {
  claim is_right_deal(db, user, id, result)

  (sale, partner_id, contact) = try access.sale_and_partner(db, user, id)
  name = account.name_of(db, partner_id)
  buyer_id = try db.buyer_of(id)
  Deal {
    buyer_id,
    is_buyer: buyer_id == user.id,
    is_handed_over: sale.is_handed_over,
    lowest: sale.lowest,
    offer: sale.offer,
    price: sale.price,
    sold_at: sale.sold_at,
    partner: Partner { name, email: contact.email, phone: contact.phone, note: contact.note },
  }
}

// What a reply has to say about a listing's sale. The buyer and the seller get the saved figures
// and each other's details, and anyone else gets none.
pub spec fn is_right_deal(db: State, user: User, id: Str, shown: Deal?) -> Bool {
  partner_id = access.partner_of(db, user, id) else return shown is none
  deal = shown else return not access.has_contact(db, partner_id)
  state.held_in(db.sales.row(id)) is some(sale)
    and (deal.lowest, deal.offer, deal.price) == (sale.lowest, sale.offer, sale.price)
    and deal.is_handed_over == sale.is_handed_over
    and db.sales.row(id)?.owner == deal.buyer_id
    and deal.is_buyer == (db.sales.row(id)?.owner == user.id)
    and state.held_in(db.contacts.row(partner_id)) is some(contact)
    and deal.partner.name == (db.names.row(partner_id) else "")
    and deal.partner.email == contact.email
    and deal.partner.phone == contact.phone
    and deal.partner.note == contact.note
}
