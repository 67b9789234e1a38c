// One listing, beside a panel that depends on who is looking.
import avatar { Avatar }
import icons { Icon }
import widgets/relative_time { RelativeTime }
import ../../src/listings { ListingPage }
import ./call_off_records { CallOffRecords }
import ./deal_buttons { DealButtons }
import ./deal_panel { DealPanel }
import ./gallery { Gallery }
import ./layout { Layout }
import ./moderation_buttons { PutBackButton, ReportButton, TakeDownButton }
import ./offer_panel { FormerBuyerPanel, OfferPanel, VisitorPanel }
import ./parts { dollars, StatusBadge }
import ./photo_editor { PhotoEditor }
import ./seller_panel { may_change, SellerPanel }

view ListingScreen(id: Text) at "/listings/{id}" in Layout {
  live page = await Server.listings.get(id)
  live details = @page.item.details

  <title>{@details.title}</title>
  if @page.takedown is some(notice) {
    <div class="alert danger">
      <div><strong>"A moderator took this listing down."</strong><p>{notice.reason}</p></div>
    </div>
  }
  <div class="listing">
    <div class="pictures"><Gallery item={@page.item}/></div>
    <div class="terms stack">
      <h1>{@details.title}</h1>
      <p class="asking row">
        <strong>{dollars(@details.asking)}</strong>
        <span class="muted">"asking"</span>
        if @page.status is not :on_sale { <StatusBadge status={@page.status}/> }
      </p>
      match @page.viewer {
        :visitor => if @page.status is :on_sale { <VisitorPanel/> }
        :seller(facts) => <SellerPanel page={@page} facts={facts}/>
        :buyer(obstacle) => <OfferPanel page={@page} obstacle={obstacle}/>
        :former_buyer(obstacle) => <FormerBuyerPanel page={@page} obstacle={obstacle}/>
        :in_deal(deal) => <DealPanel deal={deal}/>
      }
      <DealButtons id={id} deal={if @page.viewer is :in_deal(deal) { deal } else { none }}/>
      <CallOffRecords records={@page.call_offs}/>
      if may_change(@page) { <PhotoEditor item={@page.item}/> }
    </div>
    <About page={@page}/>
  </div>
}

view About(page: ListingPage) {
  live details = page.item.details

  <div class="about stack">
    <p class="row">
      <a class="badge" href="/?category={@details.category.name}">{@details.category.label}</a>
      <span class="badge">"Condition: {@details.condition.label}"</span>
      <span class="badge"><Icon name={icons.map_pin}/>{@details.area}</span>
    </p>
    if not @details.description.is_blank() { <p class="description">{@details.description}</p> }
    <p class="row muted">
      <Avatar name={page.seller_name}/>
      <span>
        "Listed by {page.seller_name} · " <RelativeTime at={page.listed_at} is_past={true}/>
      </span>
    </p>
    <div class="row">
      if page.may_moderate {
        if page.takedown is some(notice) { <PutBackButton title={@details.title} notice={notice}/> }
        if page.may_take_down { <TakeDownButton item={page.item}/> }
      } else if page.may_report {
        <ReportButton item={page.item}/>
      }
    </div>
  </div>
}
