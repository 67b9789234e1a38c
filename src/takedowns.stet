// The moderators' list of what has been taken down, which they can search and sort.
import text_search
import extra/data_table { Query, ServerPage }
import server/backend { Staff }
import ../share/catalog { Item }
import ./access
import ./account
import ./moderation { TakedownNotice }
import ./state { State }

pub data TakenDown { item: Item, seller_name: Text, moderator_name: Text, notice: TakedownNotice }

// Listings stay down for good, so this keeps only a short key for each until it has found the page.
pub fn search(db: State, staff: Staff, query: Query) -> ServerPage<TakenDown> {
  (words, order) = (query.search_words(), query.order("-notice.at"))
  var found = List<(Text, Text)>()
  for id in db.listings.all_by(it => it.taken_down).keys() {
    row = row_for(db, staff, id)
    if row.mentions_all(words) { found.push((row.sort_key(order.field), id)) }
  }

  found.sort_by(((key, _)) => key[..])
  if order.is_descending { found.reverse() }
  page = query.page_of(found)
  ServerPage {
    rows: page.rows.map(((_, id)) => row_for(db, staff, id)),
    total: page.total,
    query: page.query,
  }
}

fn row_for(db: State, staff: Staff, id: Str) -> TakenDown {
  listing = access.listing_to_moderate(db, staff, id)
  takedown = listing.takedown else panic("it's in the index of takedowns")
  TakenDown {
    item: listing.item(id),
    seller_name: account.name_of(db, listing.seller_id),
    moderator_name: account.name_of(db, takedown.moderator_id),
    notice: moderation.notice_for(id, listing) else never,
  }
}

fn TakenDown.mentions_all(self, folded_words: [Text]) -> Bool {
  if folded_words.is_empty() { return true }
  text = text_search.fold("{@item.details.title} {@seller_name} {@notice.reason} {@moderator_name}")
  folded_words.all(word => text.contains(word))
}

// Rows with equal keys stay in the order that they were taken down.
fn TakenDown.sort_key(self, column: Str) -> Text {
  text: Str = match column {
    "title" => @item.details.title
    "seller" => @seller_name
    "notice.reason" => @notice.reason
    "moderator" => @moderator_name
    else => ""
  }

  text_search.fold(text.first_bytes(80))
}
