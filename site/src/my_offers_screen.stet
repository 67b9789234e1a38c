// Each item that a member has tried for, and how that ended.
import fields
import extra/data_table { column, DataTable }
import widgets/relative_time { RelativeTime }
import ../../share/catalog { Item }
import ../../share/pricing { max_tries, Usd }
import ../../src/activity { Attempt }
import ./layout { Layout }
import ./parts { deal_label, dollars, ItemLink, tries_left }
import ./price_columns { price_column, price_text, ShownPrice }

view MyOffersScreen() at "/offers" in Layout {
  live attempts = await Server.activity.my_offers()
  live purchases = @attempts.filter_map(attempt => copy attempt.deal)

  <title>"My offers"</title>
  <h1>"My offers"</h1>
  if @attempts.is_empty() {
    <div class="empty">
      <p>"You haven't made an offer yet."</p>
      <a class="button primary" href="/">"See what's for sale"</a>
    </div>
  } else {
    <dl class="stats">
      <div><dt>"Still in play"</dt><dd>"{@attempts.count(is_in_play)}"</dd></div>
      <div><dt>"Bought"</dt><dd>"{@purchases.size}"</dd></div>
      <div><dt>"Spent"</dt><dd>{dollars(@purchases.sum(it => Usd(it.price)))}</dd></div>
      <div>
        <dt>"Below your offers"</dt><dd>{dollars(@purchases.sum(it => it.offer - it.price))}</dd>
      </div>
    </dl>
    <OffersTable rows={@attempts.map(attempt => Row(attempt))}/>
  }
}

fn is_in_play(attempt: Attempt) -> Bool {
  attempt.status is :on_sale and attempt.tries_used < max_tries and not attempt.is_called_off
}

fn outcome_of(attempt: Attempt) -> Text {
  if attempt.is_called_off { return "Called off" }
  match attempt.status {
    :on_sale => "Refused, {tries_left(attempt.tries_used)}"
    :sold if attempt.deal is not none => "Bought"
    :sold => "Sold to someone else"
    :withdrawn => "Withdrawn"
    :taken_down if attempt.deal is not none => "Bought, then taken down"
    :taken_down => "Taken down"
  }
}

// The search reads only these fields, so a cell that rewords one has its text here too.
data Row {
  item: Item,
  title: Text,
  outcome: Text,
  is_in_play: Bool,
  asking: ShownPrice,
  offer: ShownPrice,
  price: ShownPrice?,
  deal: Text?,
  offered_at: Moment,
}

Row is fields.Fields

fn Row.new(attempt: Attempt) -> Row {
  Row {
    item: attempt.item,
    title: attempt.item.details.title,
    outcome: outcome_of(attempt),
    is_in_play: is_in_play(attempt),
    asking: ShownPrice(attempt.item.details.asking),
    offer: ShownPrice(attempt.last_offer),
    price: attempt.deal.map(deal => ShownPrice(deal.price)),
    deal: attempt.deal.map(deal => deal_label(deal)),
    offered_at: attempt.last_offer_at,
  }
}

view OffersTable(rows: List<Row>) {
  live columns = [
    column("title", "Item", cell_class: "wrap"),
    column("outcome", "Outcome"),
    price_column("asking", "Asking"),
    price_column("offer", "Last offer"),
    price_column("price", "Bought for"),
    column("deal", "Deal"),
    column("offered_at", "Offered"),
  ]
  live table = data_table.table(rows, row => row.item.id, @columns, default_sort: "-offered_at")

  <DataTable table={@table} label="Your offers">
    view cell(row, field) {
      match field {
        "title" => <ItemLink item={row.item}/>
        "outcome" => <span
          class="badge"
          class.success={row.price is not none}
          class.warning={row.is_in_play}
        >
          {row.outcome}
        </span>
        "price.amount" => if row.price is some(price) { <strong>{price.text}</strong> }
        "offered_at" => <RelativeTime at={row.offered_at} is_past={true}/>
        else => "{price_text(row, field) else @table.cell_text(row, field)}"
      }
    }
  </DataTable>
}
