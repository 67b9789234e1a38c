// A user's own account.
import editing { Draft }
import widgets/toasts
import ../../src/account
import ../../src/contacts { MyContact }
import ./layout { Layout }
import ./parts { Field }

view AccountScreen() at "/account" in Layout {
  live name = await Server.account.my_name()
  live contact = await Server.contacts.mine()

  <title>"Your account"</title>
  <h1>{@name}</h1>
  <div class="two-panes">
    <ContactForm contact={@contact}/>
    <PasswordForm/>
  </div>
}

view ContactForm(contact: MyContact) {
  var draft = Draft.of(contact.extras)

  <form
    class="card"
    edits={edit @draft}
    key="contact"
    on.submit={
      await Server.contacts.update(form)
      toasts.show("Your contact details have been saved.", kind: :success)
    }
  >
    <hgroup>
      <h2>"Contact details"</h2>
      <p>"These are shown to people you've sold to or bought from."</p>
    </hgroup>
    <Field label="Email" value={contact.email} readonly/>
    <Field
      label="Phone"
      type="tel"
      autocomplete="tel"
      placeholder="Optional"
      value={edit @draft.phone}
    />
    <Field label="Note" placeholder="Such as when to call" value={edit @draft.note}/>
    <button class="primary">"Save"</button>
  </form>
}

view PasswordForm() {
  var is_changed = false

  <form
    class="card"
    on.submit={
      @is_changed = false
      await Server.account.change_password(form)
      form.reset()
      @is_changed = true
    }
  >
    <h2>"Password"</h2>
    <Field
      label="Current password"
      name="old_password"
      type="password"
      required
      autocomplete="current-password"
    />
    <Field
      label="New password"
      name="new_password"
      type="password"
      required
      autocomplete="new-password"
    />
    <button>"Change password"</button>
    <p role="status">
      if @is_changed { "Your password has been changed." }
    </p>
  </form>
}
