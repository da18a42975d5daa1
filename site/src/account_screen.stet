// A user's own account.
import ../../src/account
import ../../src/notices
import ./layout { Field, Narrow }

view AccountScreen() at "/account" in Narrow {
  live is_organizer = await Server.account.is_organizer()
  live wants_mail = await Server.notices.are_wanted()
  var is_changed = false

  <title>"Your account"</title>
  <header>
    <h1>"Your account"</h1>
    if @is_organizer { <a class="button" href="/people">"People"</a> }
  </header>
  <div class="card">
    <label>
      <input
        type="checkbox"
        role="switch"
        checked={@wants_mail}
        on.change={await Server.notices.set_wanted(checked)}
      />
      "Email me about my games and challenges"
    </label>
  </div>
  <form
    class="card"
    on.submit={
      @is_changed = false
      await Server.account.change_password(form)
      form.reset()
      @is_changed = true
    }
  >
    <Field
      label="Current password"
      name="old_password"
      type="password"
      required
      autocomplete="current-password"
    />
    <Field
      label="New password"
      name="new_password"
      type="password"
      required
      autocomplete="new-password"
    />
    <button class="primary">"Change password"</button>
    <p role="status">
      if @is_changed { "Your password has been changed." }
    </p>
  </form>
}
