// Asks why, before something is done.
import widgets/dialog
import ../../src/rows { Reason }

pub view ReasonDialog(question: Str, hint: Str, accept: Str, on.send: Reason, on.close) {
  fn send(reason: Reason) {
    await on.send(reason)
    await on.close()
  }

  <dialog.Dialog aria-label={question} on.close={on.close()}>
    <form on.submit={await send(form)}>
      <h2>{question}</h2>
      <label>
        "Reason"
        <textarea name="reason" aria-label="Reason" required autofocus></textarea>
        <small>{hint}</small>
      </label>
      <footer>
        <button type="button" on.click={on.close()}>"Cancel"</button>
        <button class="danger">{accept}</button>
      </footer>
    </form>
  </dialog.Dialog>
}
