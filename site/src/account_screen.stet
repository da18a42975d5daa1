// A user's own account.
import editing { Draft }
import ../../src/account { UserName }
import ../../src/leave
import ../../src/notices
import ./layout { Field, Narrow }
import ./leave_card { LeaveCard }

view AccountScreen() at "/account" in Narrow {
  live is_organizer = await Server.account.is_organizer()
  live wants_mail = await Server.notices.are_wanted()
  live name = await Server.account.my_name()
  live own_leave = await Server.leave.mine()

  <title>"Your account"</title>
  <header>
    <h1>"Your account"</h1>
    if @is_organizer { <a class="button" href="/people">"People"</a> }
  </header>
  <LeaveCard own={@own_leave}/>
  <NameForm name={@name}/>
  <div class="card">
    <label>
      <input
        type="checkbox"
        role="switch"
        checked={@wants_mail}
        on.change={await Server.notices.set_wanted(checked)}
      />
      "Email me about my games and challenges"
    </label>
  </div>
  <PasswordForm/>
}

view NameForm(name: UserName) {
  var draft = Draft.of(name)

  <form class="card" edits={edit @draft} key={1} on.submit={await Server.account.rename(form)}>
    <Field label="Your name in the club" value={edit @draft} required/>
    <button>"Change name"</button>
  </form>
}

view PasswordForm() {
  var is_changed = false

  <form
    class="card"
    on.submit={
      @is_changed = false
      await Server.account.change_password(form)
      form.reset()
      @is_changed = true
    }
  >
    <Field
      label="Current password"
      name="old_password"
      type="password"
      required
      autocomplete="current-password"
    />
    <Field
      label="New password"
      name="new_password"
      type="password"
      required
      autocomplete="new-password"
    />
    <button class="primary">"Change password"</button>
    <p role="status">
      if @is_changed { "Your password has been changed." }
    </p>
  </form>
}
