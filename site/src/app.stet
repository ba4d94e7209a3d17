// The page. Each screen is a view with an address. To add one, write it in a file of its own and
// import that file here.
import calls { CallError }
import drafts
import site
import ../../src/prints
import ./layout { Layout }
import ./account_screen
import ./day_screen
import ./field_sheet
import ./home_screen
import ./joining
import ./people_screen
import ./reset_screens
import ./review_panel
import ./shift_screen
import ./trackway_screen
import ./welcome { Welcome }

// The page may suggest a join, but only the button that offers one sends it.
claim never uses prints.join except [joining.JoinButton]
claim never uses prints.confirm except [review_panel.ConfirmButton]

// The page's settings, which an ordinary app leaves as they are.
const config = site.Config {}

// This takes a screen's place if there's no such address, or if a query that the screen awaits is
// refused.
view ErrorPage(error: CallError) at else in Layout {
  // If a session has just ended, the layout is already offering a sign-in.
  if error.kind is :signed_out and not Server.session_ended {
    <Welcome/>
  } else {
    <main class="flow narrow">
      <h1>{error.message}</h1>
      // The lines that were typed for a trackway that has since been removed.
      <drafts.UnsavedDrafts/>
      <a href="/">"Go to the trackways"</a>
    </main>
  }
}
