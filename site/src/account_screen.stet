// A user's own account.
import editing { Draft }
import widgets/toasts
import ./layout { Field, Shell }
import ../../src/account

view AccountScreen() at "/account" in Shell {
  live me = await Server.account.me()

  <title>"Your account"</title>
  <header>
    <hgroup>
      <h1>"Your account"</h1><p>"You're signed in as the garden's {@me.role.name}."</p>
    </hgroup>
    <button on.click={Server.sign_out("/")}>"Sign out"</button>
  </header>
  <div class="columns">
    <NameForm name={@me.name}/>
    <PasswordForm/>
  </div>
}

view NameForm(name: account.Name) {
  var draft = Draft.of(name)

  <form
    class="card"
    edits={edit @draft}
    key={0}
    on.submit={
      await Server.account.rename(form)
      toasts.show("Your name has been saved.", kind: :success)
    }
  >
    <Field label="Your name" value={edit @draft} required autocomplete="name"/>
    <p class="muted">"Everyone in the garden sees this beside the work that you record."</p>
    <footer><button>"Save name"</button></footer>
  </form>
}

view PasswordForm() {
  <form
    class="card"
    on.submit={
      await Server.account.change_password(form)
      form.reset()
      toasts.show("Your password has been changed.", kind: :success)
    }
  >
    <Field
      label="Current password"
      name="old_password"
      type="password"
      required
      autocomplete="current-password"
    />
    <Field
      label="New password"
      name="new_password"
      type="password"
      required
      autocomplete="new-password"
    />
    <footer><button>"Change password"</button></footer>
  </form>
}
