// The board of what's for sale. The search is kept in the address, so it can be shared.
import icons { Icon }
import extra/data_table/pagination { Pagination }
import widgets/relative_time { RelativeTime }
import ../../share/catalog { Category }
import ../../src/account
import ../../src/board { Card, Order, Search }
import ./layout { Layout }
import ./meeting { Meeting }
import ./parts { category_icon, Cover, dollars }

view BoardScreen(
  edit words: Text = "",
  edit category: Category? = none,
  edit order: Order = :newest,
  edit page: Int = 1,
) at "/" in Layout {
  live me = await Server.account.me()
  live found = await Server.board.browse(Search {
    words: @words,
    category: @category,
    order: @order,
    page: @page,
  })

  if @me is none { <Introduction/> } else { <h1>"What would you pay?"</h1> }
  <div class="search" role="search">
    <input
      type="search"
      aria-label="Search"
      placeholder="Search the board"
      value={edit @words}
      on.input={@page = 1}
    />
    <select aria-label="Order" value={edit @order} on.change={@page = 1}>
      for choice in Order.all { <option value={choice.name}>{choice.label}</option> }
    </select>
  </div>
  <Categories chosen={@category} on.choose={(@category, @page) = (value, 1)}/>

  if @found.total > 0 {
    <p id="item-count" class="muted" role="status" tabindex="-1">
      "{@found.total.with_noun("item", "items")} for sale"
    </p>
    <ul class="cards">
      for card in @found.cards key card.item.id { <ItemCard card={card}/> }
    </ul>
  } else if @words.is_blank() and @category is none {
    <p class="empty">"Nothing is for sale yet."</p>
  } else {
    <div class="empty">
      <p>"Nothing for sale matches that."</p>
      <button on.click={(@words, @category, @page) = ("", none, 1)}>"Show everything"</button>
    </div>
  }
  if @found.page_count > 1 {
    <Pagination
      page={@found.page}
      page_count={@found.page_count}
      on.change={
        @page = value
        Window.focus("item-count")
      }
    />
  }
}

view Introduction() {
  <div class="introduction sunrise">
    <div class="stack">
      <h1>"Skip the haggling. Split the difference."</h1>
      <p>
        "Every seller here has a hidden lowest price. You get three tries to reach it. When you do, the item is yours, for halfway between their figure and yours."
      </p>
    </div>
    <div class="card stack">
      <p class="muted">"Say a bike is listed at $120…"</p>
      <Meeting lowest={80} price={90} offer={100}/>
    </div>
  </div>
}

view Categories(chosen: Category?, on.choose: Category?) {
  <div class="categories" role="group" aria-label="Categories">
    <button class="small" aria-pressed={chosen is none} on.click={on.choose(none)}>"All"</button>
    for category in Category.all {
      <button class="small" aria-pressed={chosen == category} on.click={on.choose(category)}>
        <Icon name={category_icon(category)}/>
        {category.label}
      </button>
    }
  </div>
}

view ItemCard(card: Card) {
  live details = card.item.details

  <li>
    <a href="/listings/{card.item.id}">
      <Cover item={card.item}/>
      <h2>{@details.title}</h2>
      <p><strong>{dollars(@details.asking)}</strong> <small>" asking"</small></p>
      <small>"{@details.area} · " <RelativeTime at={card.listed_at} is_past={true}/></small>
    </a>
  </li>
}
