// A drawing of how two figures met in the middle.
import icons { Icon }
import ../../share/pricing { Usd }
import ./figures { Figures }

pub view Meeting(lowest: Usd, price: Usd, offer: Usd) {
  <div class="meeting">
    <div class="track"><span><Icon name={icons.handshake}/></span></div>
    <Figures lowest={lowest} price={price} offer={offer}/>
  </div>
}
