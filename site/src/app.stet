// The page. Each screen is a view with an address, in one of the files that's imported here.
import calls { CallError }
import router
import site
import ../../src/account
import ./layout { Layout, Porch, Shell }
import ./account_screen
import ./attention_screen
import ./board_screen
import ./child_screen
import ./children_screen
import ./daily_screen
import ./new_note_screen
import ./note_screen
import ./people_screen
import ./reset_screens
import ./school_screen
import ./sign_in { SignInForm }

const config = site.Config {}

// Sends each person on to the screen that they need most.
view Home() at "/" in Shell {
  live me = await Server.account.me()

  task go_on {
    if @me.is_staff { router.replace("/follow-up") } else { router.replace("/today") }
  }
}

// This takes a screen's place if there's no such address, or if a query that the screen awaits is
// refused.
view ErrorPage(error: CallError) at else in Layout {
  // If a session has just ended, the layout is already offering a sign-in.
  if error.kind is :signed_out and not Server.session_ended {
    <Porch><SignInForm/></Porch>
  } else {
    <div class="stack porch">
      <h1>{error.message}</h1>
      <a href="/">"Back to the start"</a>
    </div>
  }
}
