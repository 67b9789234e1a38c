// Where a buyer spends their three tries.
import calls
import widgets/dialog
import ../../share/pricing { max_tries, Price }
import ../../src/listings { ListingPage }
import ../../src/offers
import ./parts { dollars, PriceField, tries_left }
import ./sign_in { SignInButton }

const how_it_works = "If your offer reaches the seller's hidden lowest price, the item is yours, for halfway between the two."

pub view VisitorPanel() {
  <div class="card stack">
    <h2>"Name your price"</h2>
    <p>{how_it_works}</p>
    <Tries refused={[]} has_next={false}/>
    <SignInButton class="primary">"Sign in to make an offer"</SignInButton>
  </div>
}

// This leaves out their tries, since the last of those wasn't refused.
pub view FormerBuyerPanel(page: ListingPage, obstacle: Str) {
  <div class="card stack">
    <h2>{obstacle}</h2>
    <a href="/?category={page.item.details.category.name}">"See more like this"</a>
  </div>
}

// `obstacle` says why this buyer can't offer, if they can't.
pub view OfferPanel(page: ListingPage, obstacle: Text?) {
  live decision = calls.deciding_on(page.item)

  // Returns false if the buyer thinks better of it.
  fn send(amount: Price) -> Bool {
    page.item.check_offer(amount)
    question = "Offer {dollars(amount)} for {page.item.details.title}?"
    detail = what_is_at_stake(amount, page.my_offers)
    if not await dialog.confirm(question, detail: detail, accept: "Send offer") { return false }
    _ = await Server.offers.make(@decision.seen, amount)
    true
  }

  <div class="card stack">
    <h2>{obstacle else "Name your price"}</h2>
    if obstacle is none { <p>{how_it_works}</p> }
    if obstacle is none or not page.my_offers.is_empty() {
      <Tries refused={page.my_offers} has_next={obstacle is none}/>
    }
    <div class="answer" role="status">
      if page.status is :on_sale and page.my_offers.last() is some(amount) {
        <p class="alert warning">
          "Your offer of {dollars(amount)} was refused. You have {tries_left(page.my_offers.size)}."
        </p>
      }
    </div>
    if obstacle is none {
      <form on.submit={if await send(form) { form.reset() }}>
        <PriceField
          label="Your offer"
          name="amount"
          hint="You never pay more than you offer. The asking price is sure to buy it."
        />
        <button class="primary">"Make an offer"</button>
      </form>
    } else {
      <a href="/?category={page.item.details.category.name}">"See more like this"</a>
    }
  </div>
}

fn what_is_at_stake(amount: Price, refused: [Price]) -> Text {
  var text = "If that's enough, you buy it at once, for {dollars(amount)} or less. If not, you'll have {tries_left(refused.size + 1)}."
  if refused.max() is some(highest) and amount <= highest {
    text.add(
      " Your {dollars(highest)} was refused, so this will be too, unless the seller has come down."
    )
  }

  text
}

// Every refusal looks the same, however close it came.
view Tries(refused: List<Price>, has_next: Bool) {
  <ol class="tries" aria-label="Your tries">
    for i in 0..max_tries {
      <li
        class.spent={i < refused.size}
        aria-current={if has_next and i == refused.size { "step" }}
      >
        <small>"Try {i + 1}"</small>
        if refused.get(i) is some(amount) { <s>{dollars(amount)}</s> } else { <b>"?"</b> }
      </li>
    }
  </ol>
}
