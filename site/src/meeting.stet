// A drawing of how two figures met in the middle.
import icons { Icon }
import ../../share/pricing { Usd }
import ./parts { dollars }

pub view Meeting(lowest: Usd, price: Usd, offer: Usd) {
  <div class="meeting">
    <div class="track"><span><Icon name={icons.handshake}/></span></div>
    <dl>
      <div><dt>"Seller's lowest"</dt><dd>{dollars(lowest)}</dd></div>
      <div class="middle"><dt>"Sale price"</dt><dd>{dollars(price)}</dd></div>
      <div><dt>"Buyer's offer"</dt><dd>{dollars(offer)}</dd></div>
    </dl>
  </div>
}
