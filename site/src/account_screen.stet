// A user's own account.
import editing { Draft }
import widgets/toasts
import ../../src/account { UserName }
import ./layout { Field, HomeLayout }

view AccountScreen() at "/account" in HomeLayout {
  live name = await Server.account.my_name()
  live is_staff = await Server.account.is_staff()

  <title>"Your account"</title>
  <div class="stack lone-card">
    <div class="row">
      <h1>"Your account"</h1>
      if @is_staff { <a class="end" href="/people">"People"</a> }
    </div>
    <NameForm name={@name}/>
    <PasswordForm/>
  </div>
}

view NameForm(name: UserName) {
  var draft = Draft.of(name)

  <form
    class="card one-line"
    edits={edit @draft}
    key="name"
    on.submit={
      await Server.account.rename(form)
      toasts.show("Your name is saved.", kind: :success)
    }
  >
    <Field label="The name that your friends see" value={edit @draft} required/>
    <button>"Save"</button>
  </form>
}

view PasswordForm() {
  var is_changed = false

  <form
    class="card"
    on.submit={
      @is_changed = false
      await Server.account.change_password(form)
      form.reset()
      @is_changed = true
    }
  >
    <Field
      label="Current password"
      name="old_password"
      type="password"
      required
      autocomplete="current-password"
    />
    <Field
      label="New password"
      name="new_password"
      type="password"
      required
      autocomplete="new-password"
    />
    <button class="primary">"Change password"</button>
    <p role="status">
      if @is_changed { "Your password has been changed." }
    </p>
  </form>
}
