// The page. Each screen is a view with an address, in one of the files that's imported here.
import calls { CallError }
import messages
import site
import ./account_screen
import ./doorway { Doorway }
import ./families_screen
import ./family_screen
import ./home_screen
import ./layout { Layout }
import ./people_screen
import ./request_screen
import ./requests_screen
import ./reset_screens
import ./sign_in { SignInForm }
import ./trip_screen
import ./trips_screen

const config = site.Config {}

table Say | text: Literal? {
  go_home | `Go to the first page`
}

Say is translated

// This takes a screen's place if there's no such address, or if a query that the screen awaits is
// refused.
view ErrorPage(error: CallError) at else in Layout {
  // If a session has just ended, the layout is already offering a sign-in.
  if error.kind is :signed_out and not Server.session_ended {
    <Doorway><SignInForm/></Doorway>
  } else {
    <Doorway>
      <div class="card stack sign-in">
        <h2>{error.message}</h2>
        <a href="/">{say(:go_home)}</a>
      </div>
    </Doorway>
  }
}
