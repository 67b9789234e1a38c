// What the buyer and the seller both see once they've met in the middle.
import avatar { Avatar }
import icons { Icon }
import locale
import ../../src/deals { Deal, Partner }
import ./meeting { Meeting }
import ./parts { deal_label, dollars }

pub view DealPanel(deal: Deal) {
  live verb = if deal.is_buyer { "bought" } else { "sold" }

  <div class="card stack sunrise">
    <hgroup role="alert">
      <h2>"It's a deal! You {@verb} it for {dollars(deal.price)}."</h2>
      <p class="row">
        <span>{locale.date_time(deal.sold_at)}</span>
        <span class="badge" class.success={deal.is_handed_over}>{deal_label(deal)}</span>
      </p>
    </hgroup>
    <Meeting lowest={deal.lowest} price={deal.price} offer={deal.offer}/>
    <p>{what_was_gained(deal)}</p>
  </div>
  <PartnerCard partner={deal.partner} is_handed_over={deal.is_handed_over}/>
}

fn what_was_gained(deal: Deal) -> Text {
  if deal.is_buyer and deal.price < deal.offer {
    "That's {dollars(deal.offer - deal.price)} less than you offered."
  } else if not deal.is_buyer and deal.price > deal.lowest {
    "That's {dollars(deal.price - deal.lowest)} more than your lowest price."
  } else {
    "That's just the figure that you named."
  }
}

view PartnerCard(partner: Partner, is_handed_over: Bool) {
  <div class="card stack">
    <h2>
      if is_handed_over { "Contact details" } else { "Arrange the payment and pickup" }
    </h2>
    <ul class="partner">
      <li><Avatar name={partner.name}/><strong>{partner.name}</strong></li>
      <li><Icon name={icons.mail}/><a href="mailto:{partner.email}">{partner.email}</a></li>
      if not partner.phone.is_blank() {
        <li><Icon name={icons.phone}/><a href="tel:{partner.phone}">{partner.phone}</a></li>
      }
      if not partner.note.is_blank() {
        <li><Icon name={icons.message_circle}/><span>{partner.note}</span></li>
      }
    </ul>
    <p class="aside">
      <Icon name={icons.lock}/>
      <span>
        "Only the two of you see this sale. They have "
        <a href="/account">"your contact details"</a>
        " too."
      </span>
    </p>
  </div>
}
