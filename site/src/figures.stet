// The three figures of a sale, side by side.
import ../../share/pricing { Usd }
import ./parts { dollars }

pub view Figures(lowest: Usd, price: Usd, offer: Usd) {
  <dl>
    <div><dt>"Seller's lowest"</dt><dd>{dollars(lowest)}</dd></div>
    <div class="middle"><dt>"Sale price"</dt><dd>{dollars(price)}</dd></div>
    <div><dt>"Buyer's offer"</dt><dd>{dollars(offer)}</dd></div>
  </dl>
}
