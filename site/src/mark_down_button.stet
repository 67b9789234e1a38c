// Asks for a percentage, and takes it off all that the member has for sale. The dialog stays if the
// last item sells meanwhile, so that they're still told what happened.
import calls
import icons { Icon }
import widgets/dialog
import widgets/toasts
import ../../share/pricing { Percent }
import ../../src/markdowns

pub view MarkDownButton(has_items_for_sale: Bool) {
  var is_asking = false

  if has_items_for_sale {
    <button on.click={@is_asking = true}><Icon name={icons.percent}/>"Mark down"</button>
  }
  if @is_asking { <MarkDownDialog on.close={@is_asking = false}/> }
}

const question = "Mark down all that you have for sale?"

view MarkDownDialog(on.close) {
  fn send(percent: Text) {
    count = await Server.markdowns.mark_down(read_percent(percent))
    toasts.show("Marked down {count.with_noun("item")}.", kind: :success)
    await on.close()
  }

  <dialog.Dialog aria-label={question} on.close={on.close()}>
    <form on.submit={await send(form)}>
      <h2>{question}</h2>
      <p>"Buyers will see the new prices at once. Your lowest prices stay as they are."</p>
      <div>
        <label>
          "Percentage off"
          <span class="input">
            <input
              name="percent"
              aria-label="Percentage off"
              inputmode="numeric"
              autocomplete="off"
              autofocus
            />
            <span>"%"</span>
          </span>
          <small>"From 1 to 50. Each new price is rounded down to a whole cent."</small>
        </label>
      </div>
      <footer>
        <button type="button" on.click={on.close()}>"Cancel"</button>
        <button class="primary">"Mark them down"</button>
      </footer>
    </form>
  </dialog.Dialog>
}

// The form could read a Percent itself, but would use its own words for a blank or a fraction.
fn read_percent(typed: Str) -> Percent {
  if typed.trim().to_int() is some(number) and Percent.of(number) is some(percent) {
    return percent
  }

  fail calls.invalid("Enter a whole number from 1 to 50.", field: "percent")
}
