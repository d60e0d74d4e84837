// The page. Each screen is a view with an address. To add one, write it in a file of its own and
// import that file here.
import calls { CallError }
import site
import ../../src/recording
import ./layout { Porch }
import ./account_screen
import ./approvals_screen
import ./garden_screen
import ./jobs_screen
import ./journal_screen
import ./people_screen
import ./reset_screens
import ./schedule_screen
import ./sign_in { SignInForm }
import ./ticking_off
import ./tree_screen

// Done's message only comes once the server has saved that job on that tree.
claim before ticking_off.tell_recorded(tick) {
  Server.recording.record_today(tree_id: tick.tree_id, job_id: tick.job_id) returned _
}

// The page's settings, which an ordinary app leaves as they are.
const config = site.Config {}

// This takes a screen's place if there's no such address, or if a query that the screen awaits is
// refused.
view ErrorPage(error: CallError) at else in Porch {
  // If a session has just ended, the layout is already offering a sign-in.
  if error.kind is :signed_out and not Server.session_ended {
    <main class="welcome"><SignInForm/></main>
  } else {
    <h1>{error.message}</h1>
    <a href="/">"Back to the garden"</a>
  }
}
