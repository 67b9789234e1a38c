// The public board of what's for sale. Nothing here reads a lowest price, an offer or a sale.
import text_search
import ../share/catalog { Category, Details, Item }
import ../share/pricing { Price }
import ./paging { Page }
import ./state { State }

pub table Order | label: Str {
  newest        | "Newest first"
  cheapest      | "Price: low to high"
  dearest       | "Price: high to low"
}

pub data Search {
  words: Text = "",
  category: Category? = none,
  order: Order = :newest,
  page: Int = 1,
}

pub data Card { item: Item, listed_at: Moment }

// Enough of a listing to put it in order.
data Match { id: Text, asking: Price }

const page_size = 24

// Anyone can search, so a very long search mustn't be able to keep the server busy.
const max_search_bytes = 200

export query browse(db: State, search: Search) -> Page<Card> by anyone {
  claim succeeds and every card in result.cards { is_for_sale(db, card.item) }

  var found = matches(db, search)
  match search.order {
    :newest => {}
    :cheapest => found.sort_by(it => it.asking.units)
    :dearest => found.sort_by(it => -it.asking.units)
  }

  paging.page_of(found, search.page, page_size, it => card_for(db, it.id))
}

fn card_for(db: State, id: Str) -> Card {
  listing = db.listings.get(id) else panic("it has just been found")
  Card { item: listing.item(id), listed_at: listing.listed_at }
}

spec fn is_for_sale(db: State, item: Item) -> Bool {
  db.listings.row(item.id) is some(listing)
    and listing.is_for_sale()
    and item == listing.item(item.id)
}

// The newest come first.
fn matches(db: State, search: Search) -> List<Match> {
  claim every it in result { db.listings.row(it.id)?.is_for_sale() == true }

  words = text_search.fold(search.words.first_bytes(max_search_bytes))
  var found = List<Match>()
  for row in db.listings.all_by(it => it.for_sale).reversed() {
    listing = row.value()
    is_in_category = search.category is none or search.category == listing.details.category
    if is_in_category and mentions_all(listing.details, words) {
      found.push(Match { id: row.key(), asking: listing.details.asking })
    }
  }

  found
}

fn mentions_all(details: Details, folded_words: Str) -> Bool {
  if folded_words.is_blank() { return true }
  text = text_search.fold("{details.title} {details.description} {details.area}")
  folded_words.words().all(word => text.contains(word))
}
