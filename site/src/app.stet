// The page: its screens, where each role lands first, and what's shown when a screen is refused.
import calls { CallError }
import router
import site
import ../../src/account
import ./account_screen
import ./block_screen
import ./blocks_screen
import ./consignment_screen
import ./consignments_screen
import ./holds_screen
import ./layout { Layout, Porch, Shell }
import ./pallet_form
import ./pallet_screen
import ./pallets_screen
import ./people_screen
import ./reset_screens
import ./sign_in { SignInForm }
import ./statement_screen
import ./waits_screen

const config = site.Config {}

view Home() at "/" in Shell {
  live me = await Server.account.me()

  task open_first_screen {
    if @me.may.has(:pack) { router.replace("/holds") } else { router.replace("/blocks") }
  }
}

// This takes a screen's place if there's no such address, or if a query that the screen awaits is
// refused.
view ErrorPage(error: CallError) at else in Layout {
  <Porch>
    // If a session has just ended, the layout is already offering a sign-in.
    if error.kind is :signed_out and not Server.session_ended {
      <SignInForm/>
    } else {
      <div class="card stack">
        <h1>{error.message}</h1>
        <a href="/">"Back to the board"</a>
      </div>
    }
  </Porch>
}
