// The ways that a deal ends. Each call names the deal by its listing and its buyer, so one from a
// screen that's out of date can't end a later deal.
import server/backend { User }
import server/private_rows { Private }
import ./access
import ./rows { Sale }
import ./state { State }

export mutation hand_over(user: User, edit db: State, id: Text, buyer_id: Text) {
  sale = access.sale_to_hand_over(db, user, id, buyer_id)
  db.sales.put(id, Private(buyer_id, Sale { ..sale, is_handed_over: true }))
}
