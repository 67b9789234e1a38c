// All that a member has listed, and what it has earned them.
import fields
import extra/data_table { column, DataTable }
import widgets/relative_time { RelativeTime }
import ../../share/catalog { Item }
import ../../share/pricing { Usd }
import ../../src/activity { OwnListing }
import ../../src/rows { Status }
import ./layout { Layout }
import ./mark_down_button { MarkDownButton }
import ./parts { deal_label, dollars, ItemLink, status_label, StatusBadge }
import ./price_columns { price_column, price_text, ShownPrice }

view MyListingsScreen() at "/selling" in Layout {
  live listings = await Server.activity.my_listings()
  live for_sale_count = @listings.count(it => it.status is :on_sale)
  live sales = @listings.filter_map(listing => copy listing.deal)

  <title>"My listings"</title>
  <header>
    <h1>"My listings"</h1>
    <MarkDownButton has_items_for_sale={@for_sale_count > 0}/>
  </header>
  if @listings.is_empty() {
    <div class="empty">
      <p>"You haven't listed anything yet."</p>
      <a class="button primary" href="/sell">"Sell an item"</a>
    </div>
  } else {
    <dl class="stats">
      <div><dt>"For sale"</dt><dd>"{@for_sale_count}"</dd></div>
      <div><dt>"Sold"</dt><dd>"{@sales.size}"</dd></div>
      <div><dt>"Earned"</dt><dd>{dollars(@sales.sum(it => Usd(it.price)))}</dd></div>
      <div>
        <dt>"Above your lowest"</dt><dd>{dollars(@sales.sum(it => it.price - it.lowest))}</dd>
      </div>
    </dl>
    <ListingsTable rows={@listings.map(listing => Row(listing))}/>
  }
}

// The search reads only these fields, so a cell that rewords one has its text here too.
data Row {
  item: Item,
  title: Text,
  status: Status,
  status_text: Text,
  asking: ShownPrice,
  lowest: ShownPrice,
  refused: Int,
  price: ShownPrice?,
  buyer: Text?,
  deal: Text?,
  listed_at: Moment,
}

Row is fields.Fields

fn Row.new(listing: OwnListing) -> Row {
  Row {
    item: listing.item,
    title: listing.item.details.title,
    status: listing.status,
    status_text: status_label(listing.status),
    asking: ShownPrice(listing.item.details.asking),
    lowest: ShownPrice(listing.facts.lowest),
    refused: listing.facts.refused_count,
    price: listing.deal.map(deal => ShownPrice(deal.price)),
    buyer: listing.deal?.partner.name,
    deal: listing.deal.map(deal => deal_label(deal)),
    listed_at: listing.listed_at,
  }
}

view ListingsTable(rows: List<Row>) {
  live columns = [
    column("title", "Item", cell_class: "wrap"),
    column("status", "Status", also_shows: ["status_text"]),
    price_column("asking", "Asking"),
    price_column("lowest", "Lowest"),
    column("refused", "Refused"),
    price_column("price", "Sold for"),
    column("buyer", "Buyer"),
    column("deal", "Deal"),
    column("listed_at", "Listed"),
  ]
  live table = data_table.table(rows, row => row.item.id, @columns, default_sort: "-listed_at")

  <DataTable table={@table} label="Your listings">
    view cell(row, field) {
      match field {
        "title" => <ItemLink item={row.item}/>
        "status" => <StatusBadge status={row.status}/>
        "price.amount" => if row.price is some(price) { <strong>{price.text}</strong> }
        "listed_at" => <RelativeTime at={row.listed_at} is_past={true}/>
        else => "{price_text(row, field) else @table.cell_text(row, field)}"
      }
    }
  </DataTable>
}
