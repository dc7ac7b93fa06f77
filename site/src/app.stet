// The page. Each screen is a view with an address, in one of the files that's imported here.
import calls { CallError }
import site
import ./layout { Door, Layout }
import ./account_screen
import ./day_screen
import ./hospitals_screen
import ./my_loads_screen
import ./people_screen
import ./reset_screens
import ./sign_in { SignInForm }
import ./time_zone_screen

const config = site.Config {}

// This takes a screen's place if there's no such address, or if a query that the screen awaits is
// refused.
view ErrorPage(error: CallError) at else in Layout {
  <Door>
    // If a session has just ended, the layout is already offering a sign-in.
    if error.kind is :signed_out and not Server.session_ended {
      <SignInForm/>
    } else if error.code == "no_hospital" {
      <WaitingRoom message={error.message}/>
    } else {
      <h1>{error.message}</h1>
      <a href="/">"Go to today's order"</a>
    }
  </Door>
}

view WaitingRoom(message: Str) {
  // The screen that was refused comes back as soon as they have a hospital.
  task live { await Server.follow_changes() }

  <div class="card stack">
    <h1>"You're nearly in"</h1>
    <p>{message}</p>
    <p class="muted">"The washing order will open here as soon as they have."</p>
    <button on.click={Server.sign_out("/")}>"Sign out"</button>
  </div>
}
