// The public board of what's for sale. Nothing here reads a lowest price, an offer or a sale.
import text_search
import ../share/catalog { Category, Details, Item }
import ./state { State }

pub table Order | label: Str {
  newest        | "Newest first"
  cheapest      | "Price: low to high"
  dearest       | "Price: high to low"
}

pub data Search {
  words: Text = "",
  category: Category? = none,
  order: Order = :newest,
  page: Int = 1,
}

pub data Card { item: Item, listed_at: Moment }

// `total` counts the matches on all the pages.
pub data Results { cards: List<Card>, total: Size, page: Size, page_count: Size }

const page_size = 24

// Anyone can search, so a very long search mustn't be able to keep the server busy.
const max_search_bytes = 200

export query browse(db: State, search: Search) -> Results by anyone {
  claim succeeds and every card in result.cards { is_for_sale(db, card.item) }

  var found = matching_cards(db, search)
  match search.order {
    :newest => {}
    :cheapest => found.sort_by(card => card.item.details.asking.units)
    :dearest => found.sort_by(card => -card.item.details.asking.units)
  }

  page_count = max(1, found.size.ceil_div(page_size))
  page = search.page.clamp(1, page_count)
  cards = found[(page - 1) * page_size..min(page * page_size, found.size)]
  Results { cards, total: found.size, page, page_count }
}

spec fn is_for_sale(db: State, item: Item) -> Bool {
  db.listings.row(item.id) is some(listing) and listing.is_open() and item == listing.item(item.id)
}

// The newest come first.
fn matching_cards(db: State, search: Search) -> List<Card> {
  claim every card in result { is_for_sale(db, card.item) }

  words = text_search.fold(search.words.first_bytes(max_search_bytes))
  var cards = List<Card>()
  for row in db.listings.all_by(it => it.open).reversed() {
    listing = row.value()
    is_in_category = search.category is none or search.category == listing.details.category
    if is_in_category and mentions_all(listing.details, words) {
      cards.push(Card { item: listing.item(row.key()), listed_at: listing.listed_at })
    }
  }

  cards
}

fn mentions_all(details: Details, folded_words: Str) -> Bool {
  if folded_words.is_blank() { return true }
  text = text_search.fold("{details.title} {details.description} {details.area}")
  folded_words.words().all(word => text.contains(word))
}
