// A list that other people can add to is sent a page at a time, and only that page's rows are
// copied.

// `total` counts the cards on all the pages.
pub data Page<T: Owned> { cards: List<T>, total: Size, page: Size, page_count: Size }

// If there's no page with that number, this gives the nearest one.
pub fn page_of<K, T: Owned, E>(
  keys: [K],
  number: Int,
  size: Size,
  to_card: fn(K) -> T fails E,
) -> Page<T> {
  require size > 0

  page_count = max(1, keys.size.ceil_div(size))
  page = number.clamp(1, page_count)
  cards = keys[(page - 1) * size..min(page * size, keys.size)].map(key => to_card(key))
  Page { cards, total: keys.size, page, page_count }
}
