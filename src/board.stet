// The public board of what's for sale.
import server/backend { User }
import ../share/catalog { Details }
import ./state { State }

export query browse(_user: User, db: State) -> List<Details> {
  db.listings.all_by(it => it.open).reversed().map(row => row.value().details)
}
