// The frames that go around the screens, and the parts that many of them share.
import avatar { Avatar }
import icons { Icon }
import router
import widgets/dialog
import widgets/toasts
import ./sign_in { SignInAgain }
import ../../src/account
import ../../src/inbox

// Goes around every screen.
view Layout(children: view()) {
  <title>"Let the Tree Rest"</title>
  if Server.session_ended { <SignInAgain/> }

  // An invisible screen keeps its typing and its scroll position.
  <div class.signed-out={Server.session_ended}>children()</div>
  <dialog.ConfirmDialog/>
  <toasts.ToastList/>

  // The last title wins, and the screen's may be private.
  if Server.session_ended { <title>"Sign in again"</title> }
}

// Goes around the screens that need no account.
pub view Porch(children: view()) in Layout { <main class="flow narrow porch">children()</main> }

// Goes around the screens that do.
pub view Shell(children: view()) in Layout {
  live me = await Server.account.me()
  live to_act_on = await Server.inbox.count()

  // Someone else's entry can begin a rest at any moment, so every screen follows changes.
  task live { await Server.follow_changes() }

  <div class="shell">
    <header>
      <a class="brand" href="/" aria-label="Let the Tree Rest">
        <span class="seal"><Icon name={icons.sprout}/></span>
        <span class="name">"Let the Tree Rest"</span>
      </a>
      <nav>
        <Tab to="/" section="trees" icon={icons.trees}>"Garden"</Tab>
        <Tab to="/schedule" section="schedule" icon={icons.calendar_days}>"Schedule"</Tab>
        <Tab to="/journal" section="journal" icon={icons.notebook_text}>"Journal"</Tab>
        <Tab to="/approvals" section="approvals" icon={icons.stamp} count={@to_act_on}>
          "Approvals"
        </Tab>
        <Tab to="/jobs" section="jobs" icon={icons.scissors}>"Jobs"</Tab>
      </nav>
      <div class="row">
        if @me.is_owner {
          <a class="button ghost icon" href="/people" aria-label="People">
            <Icon name={icons.users}/>
          </a>
        }
        <a class="me" href="/account" aria-label="Your account">
          <Avatar name={@me.name}/>
          <span class="wide-only">{@me.name}</span>
        </a>
      </div>
    </header>
    <main class="flow">children()</main>
  </div>
}

// `section` is how the addresses of the tab's screens begin. The first screen is about the trees.
view Tab(to: Href, section: Str, icon: icons.Drawing, count: Int = 0, children: view()) {
  <a href={to} aria-current={if (router.segments().first() else "trees") == section { "page" }}>
    <span class="tab-icon">
      <Icon name={icon}/> if count > 0 { <span class="count">{count}</span> }
    </span>
    children()
  </a>
}

// An input and its label. If what's typed is refused, Stet puts the reason after the label, inside
// the div.
pub view Field(label: Str, ...input) {<div><label>{label} <input .../></label></div>}
