// The reports that are waiting for a moderator, and the listings that have been taken down.
import calls
import fields
import extra/data_table { column, DataTable, Query, ServerPage }
import extra/data_table/pagination { Pagination }
import widgets/relative_time { RelativeTime }
import widgets/tabs
import ../../share/catalog { Item }
import ../../src/moderation { TakedownNotice }
import ../../src/reports { Reported }
import ../../src/takedowns { TakenDown }
import ./layout { Layout }
import ./moderation_buttons { PutBackButton, TakeDownButton }
import ./parts { ItemLink }

type Section = reported | taken_down

view ModerationScreen(
  edit show: Section = :reported,
  edit reports_page: Int = 1,
  edit search: Text = "",
  edit sort: Text = "",
  edit page: Int = 1,
  edit page_size: Int = 25,
) at "/moderation" in Layout {
  live waiting = await Server.reports.waiting(@reports_page)

  // An awaited call is made before the view exists, so it can't read `@query` and builds its own.
  // The two have to match, or the table would never stop loading.
  live query = Query { search: @search, sort: @sort, page: @page, page_size: @page_size }
  live taken_down = await Server.reports.taken_down(Query {
    search: @search,
    sort: @sort,
    page: @page,
    page_size: @page_size,
  })

  <title>"Moderation"</title>
  <h1 id="moderation-top" tabindex="-1">"Moderation"</h1>
  <tabs.Tabs
    id="moderation"
    aria-label="Listings"
    items={Section.all}
    selected={@show}
    on.select={@show = value}
  >
    view label(section) {
      match section {
        :reported => "Reported ({@waiting.total})"
        :taken_down => "Taken down ({@taken_down.total})"
      }
    }
  </tabs.Tabs>
  <tabs.Panel id="moderation" class="stack">
    if @show is :taken_down {
      <TakenDownTable
        found={@taken_down}
        query={@query}
        on.query={
          (@search, @sort, @page, @page_size) =
            (value.search, value.sort, value.page, value.page_size)
        }
      />
    } else if @waiting.total == 0 {
      <p class="empty">
        "No reports are waiting. You can take down any listing from its own page."
      </p>
    } else {
      for reported in @waiting.cards key reported.item.id { <ReportedCard reported={reported}/> }
      if @waiting.page_count > 1 {
        <Pagination
          page={@waiting.page}
          page_count={@waiting.page_count}
          on.change={
            @reports_page = value
            Window.focus("moderation-top")
          }
        />
      }
    }
  </tabs.Panel>
}

view ReportedCard(reported: Reported) {
  live decision = calls.deciding_on(reported)

  <div class="card stack">
    <div class="row">
      <ItemLink item={reported.item}/>
      <span class="muted">"listed by {reported.seller_name}"</span>
      <div class="row end">
        <button
          class="small ghost"
          aria-label="Dismiss the reports of {reported.item.details.title}"
          on.click={await Server.reports.dismiss(@decision.seen)}
        >
          "Dismiss"
        </button>
        <TakeDownButton item={reported.item}/>
      </div>
    </div>
    <ul class="list">
      for i, complaint in reported.complaints key i {
        <li>
          <div>
            <q>{complaint.reason}</q>
            <small>
              "{complaint.reporter_name} · " <RelativeTime at={complaint.at} is_past={true}/>
            </small>
          </div>
        </li>
      }
    </ul>
  </div>
}

data Row { item: Item, title: Text, seller: Text, moderator: Text, notice: TakedownNotice }

Row is fields.Fields

fn Row.new(listing: TakenDown) -> Row {
  Row {
    item: listing.item,
    title: listing.item.details.title,
    seller: listing.seller_name,
    moderator: listing.moderator_name,
    notice: listing.notice,
  }
}

view TakenDownTable(found: ServerPage<TakenDown>, query: Query, on.query: Query) {
  live rows = found.rows.map(listing => Row(listing))
  live columns = [
    column("title", "Item", cell_class: "wrap"),
    column("seller", "Seller"),
    column("notice.reason", "Reason", cell_class: "wrap"),
    column("moderator", "By"),
    column("notice.at", "When"),
    data_table.actions_column("Actions", width: 130),
  ]
  live table = data_table.table(
    @rows,
    row => row.item.id,
    @columns,
    query,
    default_sort: "-notice.at",
    server_total: found.total,
    is_loading: found.query != query,
    on.query: on.query(value),
  )

  <DataTable table={@table} label="Listings that are down" empty="Nothing has been taken down.">
    view cell(row, field) {
      match field {
        "title" => <ItemLink item={row.item}/>
        "notice.at" => <RelativeTime at={row.notice.at} is_past={true}/>
        "actions" => <PutBackButton title={row.title} notice={row.notice}/>
        else => "{@table.cell_text(row, field)}"
      }
    }
  </DataTable>
}
