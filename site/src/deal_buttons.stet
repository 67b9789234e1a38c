// The buttons that end a deal. Each acts on the deal that was shown when it was pressed. Its dialog
// stays if the screen moves on meanwhile, so that the server can say that the deal has ended.
import icons { Icon }
import widgets/dialog
import widgets/toasts
import ../../src/deals { Deal }
import ../../src/endings
import ./reason_dialog { ReasonDialog }

pub view DealButtons(id: Text, deal: Deal?) {
  var handing_over: Deal? = none
  var calling_off: Deal? = none

  if deal is some(shown) and not shown.is_handed_over {
    <div class="row">
      if not shown.is_buyer {
        <button class="primary" on.click={@handing_over = shown}>
          <Icon name={icons.check}/>"Mark as handed over"
        </button>
      }
      <button on.click={@calling_off = shown}><Icon name={icons.x}/>"Call off the deal"</button>
    </div>
  }
  if @handing_over is some(asked) {
    <HandoverDialog id={id} deal={asked} on.close={@handing_over = none}/>
  }
  if @calling_off is some(asked) {
    <CallOffDialog id={id} deal={asked} on.close={@calling_off = none}/>
  }
}

view HandoverDialog(id: Text, deal: Deal, on.close) {
  live question = "Have you handed it over to {deal.partner.name}?"

  <dialog.Dialog aria-label={@question} on.close={on.close()}>
    <form
      on.submit={
        await Server.endings.hand_over(id, deal.buyer_id)
        toasts.show("It's marked as handed over.", kind: :success)
        await on.close()
      }
    >
      <h2>{@question}</h2>
      <p>"The deal is then final, and neither of you can call it off."</p>
      <footer>
        <button type="button" on.click={on.close()}>"Cancel"</button>
        <button class="primary">"Yes, it's handed over"</button>
      </footer>
    </form>
  </dialog.Dialog>
}

view CallOffDialog(id: Text, deal: Deal, on.close) {
  live buyer = if deal.is_buyer { "you" } else { "they" }

  <ReasonDialog
    question="Call off your deal with {deal.partner.name}?"
    hint="They'll see this. The listing will be withdrawn, and {@buyer} can never offer on it again."
    accept="Call it off"
    on.send={
      await Server.endings.call_off(id, deal.buyer_id, value)
      toasts.show("The deal is called off.", kind: :success)
    }
    on.close={await on.close()}
  />
}
