// What a seller sees beside their own listing.
import icons { Icon }
import ../../src/listings { ListingPage, SellerFacts }
import ../../src/selling
import ./parts { dollars }

pub fn may_change(page: ListingPage) -> Bool {
  page.viewer is :seller(_) and page.status is :on_sale | :withdrawn
}

pub view SellerPanel(page: ListingPage, facts: SellerFacts) {
  live id = page.item.id
  live is_withdrawn = page.status is :withdrawn

  <div class="card stack">
    <h2>"Your listing"</h2>
    <dl class="stats">
      <div><dt>"Lowest price"</dt><dd>{dollars(facts.lowest)}</dd></div>
      <div><dt>"Offers refused"</dt><dd>"{facts.refused_count}"</dd></div>
    </dl>
    <p class="aside"><Icon name={icons.lock}/>"Only you can see these figures."</p>
    if not page.call_offs.is_empty() {
      who = if page.call_offs.size == 1 { "The" } else { "Each" }
      <p class="alert warning">
        "{who} former buyer knows what your lowest price was when they bought it."
      </p>
    }
    if may_change(page) {
      <div class="row">
        <a class="button primary" href="/listings/{@id}/edit">"Edit"</a>
        <button on.click={await Server.selling.set_withdrawn(@id, not @is_withdrawn)}>
          if @is_withdrawn { "Put it back on sale" } else { "Withdraw" }
        </button>
      </div>
    }
  </div>
}
