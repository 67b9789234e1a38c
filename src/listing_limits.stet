// How much a member may list. share/catalog.stet has the figures, and the reason for each.
import calls
import server/backend { User }
import ../share/catalog { max_for_sale, max_listed_a_day }
import ./state { State }

pub fn check_room_on_board(db: State, seller_id: Str) {
  if db.count_for_sale(seller_id) >= max_for_sale {
    fail calls.invalid(
      "A member can have up to {max_for_sale.with_commas()} items for sale at once."
    )
  }
}

pub fn check_may_list_today(db: State, user: User, now: Moment) {
  if db.count_listed_that_day(user.id, now) >= max_listed_a_day {
    fail calls.invalid("You can list up to {max_listed_a_day} items a day.")
  }
}
