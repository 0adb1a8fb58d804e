// The page. Each screen is a view with an address, in one of the files that's imported here.
import calls { CallError }
import site
import widgets/dialog
import ../../src/maximums
import ./layout { Layout }
import ./account_screen
import ./browse_screen
import ./draft_screen
import ./listing_form
import ./my_bids_screen
import ./people_screen
import ./reset_screens
import ./sale_screen
import ./selling_screen
import ./welcome { Welcome }

// A cell that isn't saved yet is private, and a workshop's computer may be shared.
const config = site.Config { erase_unsent_at_sign_out: true }

// Removing a maximum can cost its buyer a winning bid, so no screen does it unasked.
claim before Server.maximums.remove(_, _) { dialog.confirm returned true }

// This takes a screen's place if there's no such address, or if a query that the screen awaits is
// refused.
view ErrorPage(error: CallError) at else in Layout {
  // If a session has just ended, the layout is already offering a sign-in.
  if error.kind is :signed_out and not Server.session_ended {
    <Welcome/>
  } else {
    <main class="flow narrow">
      <h1>{error.message}</h1>
      <a href="/">"See what's for sale"</a>
    </main>
  }
}
