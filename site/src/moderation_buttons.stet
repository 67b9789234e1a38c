// The buttons that act on a listing which may not belong on the board.
import calls
import icons { Icon }
import widgets/toasts
import ../../share/catalog { Item }
import ../../src/moderation { TakedownNotice }
import ../../src/reports
import ./reason_dialog { ReasonDialog }

pub view ReportButton(item: Item) {
  var is_asking = false

  <button class="small ghost" on.click={@is_asking = true}>
    <Icon name={icons.flag}/>"Report"
  </button>
  if @is_asking {
    <ReasonDialog
      question="What's wrong with this listing?"
      hint="Only moderators will see this."
      accept="Send report"
      on.send={
        await Server.reports.send(item.id, value)
        toasts.show("Thank you. A moderator will take a look.", kind: :success)
      }
      on.close={@is_asking = false}
    />
  }
}

pub view TakeDownButton(item: Item) {
  var is_asking = false

  <button class="small" aria-label="Take down {item.details.title}" on.click={@is_asking = true}>
    <Icon name={icons.ban}/>
    "Take down"
  </button>
  if @is_asking {
    <ReasonDialog
      question="Take down {item.details.title}?"
      hint="The seller will see this, and so will any buyer or former buyer."
      accept="Take it down"
      on.send={await Server.moderation.take_down(item.id, value)}
      on.close={@is_asking = false}
    />
  }
}

pub view PutBackButton(title: Str, notice: TakedownNotice) {
  live decision = calls.deciding_on(notice)

  <button
    class="small"
    aria-label="Put back {title}"
    on.click={await Server.moderation.put_back(@decision.seen)}
  >
    <Icon name={icons.undo_2}/>
    "Put back"
  </button>
}
