// The buttons that end a deal. Each acts on the deal that was shown when it was pressed, even if the
// screen moves on to another while the person is confirming.
import icons { Icon }
import widgets/dialog
import widgets/toasts
import ../../src/deals { Deal }
import ../../src/endings

pub view DealButtons(id: Text, deal: Deal?) {
  fn hand_over(take shown: Deal) {
    question = "Have you handed it over to {shown.partner.name}?"
    detail = "The deal is then final, and neither of you can call it off."
    if await dialog.confirm(question, detail: detail, accept: "Yes, it's handed over") {
      await Server.endings.hand_over(id, shown.buyer_id)
      toasts.show("It's marked as handed over.", kind: :success)
    }
  }

  if deal is some(shown) and not shown.is_handed_over {
    <div class="row">
      if not shown.is_buyer {
        <button class="primary" on.click={await hand_over(shown)}>
          <Icon name={icons.check}/>"Mark as handed over"
        </button>
      }
    </div>
  }
}
