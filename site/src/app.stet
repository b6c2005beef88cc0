// The page. Each screen is a view with an address. To add one, write it in a file of its own and
// import that file here.
import calls { CallError }
import drafts
import ./layout { Layout, Lobby }
import ./account_screen
import ./advice_screen
import ./club_screen
import ./habit_screen
import ./habits_screen
import ./meeting_screen
import ./newcomers { WaitingRoom }
import ./people_screen
import ./reset_screens
import ./sign_in { SignInForm }
import ./talk_screen
import ./talks_screen

// This takes a screen's place if there's no such address, or if a query that the screen awaits is
// refused.
view ErrorPage(error: CallError) at else in Layout {
  // If a session has just ended, the layout is already offering a sign-in.
  if error.kind is :signed_out and not Server.session_ended {
    <Lobby>
      <p class="tagline">
        "Choose three speaking habits to break. Your listeners will tell you when they're gone."
      </p>
      <SignInForm/>
    </Lobby>
  } else if error.code == "newcomer" {
    <WaitingRoom/>
  } else {
    <div class="card stack notice-card">
      <h1>{error.message}</h1>
      <drafts.UnsavedDrafts/>
      <a href="/">"Go to the meeting"</a>
    </div>
  }
}
