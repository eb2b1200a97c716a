// The page. Each screen is a view with an address. Its file has to be imported here.
import calls { CallError }
import drafts
import site
import ./layout { Layout }
import ./account_screen
import ./block_editor
import ./blocks_screen
import ./capacity_screen
import ./people_screen
import ./plan_screen
import ./proposal_screen
import ./reset_screens
import ./varieties_screen
import ./variety_editor
import ./welcome { Welcome }

// The page's settings, which an ordinary app leaves as they are.
const config = site.Config {}

// This takes a screen's place if there's no such address, or if a query that the screen awaits is
// refused.
view ErrorPage(error: CallError) at else in Layout {
  // If a session has just ended, the layout is already offering a sign-in.
  if error.kind is :signed_out and not Server.session_ended {
    <Welcome/>
  } else {
    <main class="flow narrow">
      <h1>{error.message}</h1>
      <drafts.UnsavedDrafts/>
      <a href="/">"Go to the plan"</a>
    </main>
  }
}
