// The page. Each screen is a view with an address. To add one, write it in a file of its own and
// import that file here.
import calls { CallError }
import drafts
import site
import ../../src/arranging
import ../../src/blocks
import ./frame { Frame }
import ./account_screen
import ./block_screens
import ./blocks_screen
import ./fabrics_screen
import ./people_screen
import ./plan_screens
import ./quilt_screen
import ./quilts_screen
import ./reset_screens
import ./saving
import ./sheet_screen
import ./waiting { Waiting }
import ./welcome { Welcome }

// So that no screen accepts a clash in the member's name. The first of these asks about any new
// one, the second accepts none, and the third only brings back those that were marked.
claim never uses arranging.arrange except [saving.save_layout, saving.take_out, saving.put_back]
claim never uses blocks.update except [saving.save_correction]

// The page's settings, which an ordinary app leaves as they are.
const config = site.Config {}

// This takes a screen's place if there's no such address, or if a query that the screen awaits is
// refused.
view ErrorPage(error: CallError) at else in Frame {
  // If a session has just ended, the frame is already offering a sign-in.
  if error.kind is :signed_out and not Server.session_ended {
    <Welcome/>
  } else {
    <main class="flow narrow doorway">
      if error.code == "waiting" {
        <Waiting/>
      } else {
        <h1>{error.message}</h1>
        <a href="/">"Go to the quilts"</a>
        // A note that was being written on a quilt that has been deleted.
        <drafts.UnsavedDrafts/>
      }
    </main>
  }
}
