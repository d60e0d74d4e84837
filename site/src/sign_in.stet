// Signing in, which loads the page afresh at the same address.
import ./bonsai { EmblemTree }
import ./layout { Field }
import ../../src/account

pub view SignInForm() {
  live has_owner = Server.account.has_owner()

  <div class="card stack sign-in">
    <EmblemTree/>
    <hgroup>
      <h1>"Let the Tree Rest"</h1>
      <p>"The right season, and time to recover."</p>
    </hgroup>
    if @has_owner == false {
      <p class="alert warning">
        "This garden has no owner yet. Start the server with ADMIN_EMAIL and ADMIN_PASSWORD set, and sign in with those."
      </p>
    }
    <form on.submit={await Server.account.sign_in(form)}>
      <Field label="Email" name="email" type="email" required autocomplete="username"/>
      <Field
        label="Password"
        name="password"
        type="password"
        required
        autocomplete="current-password"
      />
      <button class="primary">"Sign in"</button>
      // This loads a new page, so that SignInAgain doesn't stay over it.
      <a href="/forgot-password" rel="external">"Forgot your password?"</a>
    </form>
    <small class="muted">"New here? Ask the garden's owner to invite you."</small>
  </div>
}

// For a session that ends while a screen is open. The same member signs in with no reload.
pub view SignInAgain() {
  // Escape does nothing, since there's no screen to go back to.
  <dialog aria-label="Sign in again" class="sign-in-again" on.cancel={}>
    <SignInForm/>

    // This follows the form so that it doesn't get the focus, where a typed space would press it.
    <div class="row">
      <p>"Your session has ended."</p>
      <button class="end" on.click={Nav.reload()}>"Start again"</button>
    </div>
  </dialog>
}
