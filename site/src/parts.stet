// Small pieces and wordings that several screens share.
import icons { Icon }
import locale
import ../../share/catalog { Category, Item }
import ../../share/pricing { max_tries, Usd }
import ../../src/deals { Deal }
import ../../src/rows { Status }

// Leaves out the cents if there are none.
pub fn dollars(amount: Usd) -> Text {
  locale.money(amount, "USD", decimals: if amount.units % 100 == 0 { 0 } else { 2 })
}

pub fn tries_left(used: Int) -> Text {
  left = max_tries - used
  if left <= 0 { "no tries left" } else { "{left.with_noun("try", "tries")} left" }
}

pub table category_icon(category: Category) -> icons.Drawing {
  :furniture   => icons.armchair
  :home        => icons.lamp
  :electronics => icons.laptop
  :sports      => icons.bike
  :music       => icons.guitar
  :clothing    => icons.shirt
  :kids        => icons.baby
  :books       => icons.book_open
  :tools       => icons.hammer
  :other       => icons.package
}

// The picture that stands for an item.
pub view Cover(item: Item) {
  <div class="cover cover-{item.details.category.name}">
    match item.photo_ids.first() {
      some(photo_id) => <img src="/photos/{item.id}/{photo_id}" alt="" loading="lazy"/>
      none => <Icon name={category_icon(item.details.category)}/>
    }
  </div>
}

// An input and its label. If what's typed is refused, Stet puts the reason after the label, inside
// the div.
pub view Field(label: Str, ...input) {<div><label>{label} <input .../></label></div>}

pub view PriceField(label: Str, hint: Str, ...input) {
  <div>
    <label>
      {label}
      <span class="input">
        <span>"$"</span>
        <input aria-label={label} inputmode="decimal" autocomplete="off" required .../>
      </span>
      <small>{hint}</small>
    </label>
  </div>
}

pub table status_label(status: Status) -> Str {
  :on_sale    => "For sale"
  :withdrawn  => "Withdrawn"
  :sold       => "Sold"
  :taken_down => "Taken down"
}

pub view StatusBadge(status: Status) {
  <span
    class="badge"
    class.primary={status is :on_sale}
    class.success={status is :sold}
    class.danger={status is :taken_down}
  >
    {status_label(status)}
  </span>
}

pub fn deal_label(deal: Deal) -> Text {
  if deal.is_handed_over { "Handed over" } else { "Open" }
}

// An item as a table's first cell shows it.
pub view ItemLink(item: Item) {
  <a class="item-link" href="/listings/{item.id}">
    <Cover item={item}/>
    <span>{item.details.title}</span>
  </a>
}
