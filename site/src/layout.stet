// What goes around the screens.
import avatar { Avatar }
import drafts
import icons { Icon }
import messages
import router
import widgets/dialog
import widgets/toasts
import ../../src/account
import ./language { LanguageLink }
import ./sign_in { SignInAgain }

table Say       | text: Literal? {
  app_name      | `Papers for the Next Trip`
  sign_in_again | `Sign in again`
  trips         | `Trips`
  your_account  | `Your account`
  desk          | `Desk`
  families      | `Families`
  requests      | `Requests`
  your_requests | `Your requests`
}

Say is translated

// Goes around every screen, including the sign-in form.
pub view Layout(children: view()) {
  <title>{say(:app_name)}</title>
  if Server.session_ended { <SignInAgain/> }

  // An invisible screen keeps its typing and its scroll position.
  <div class.signed-out={Server.session_ended}>children()</div>

  // The last title wins, and the screen's may be private.
  if Server.session_ended { <title>{say(:sign_in_again)}</title> }
}

// Goes around the screens that need an account.
pub view Shell(children: view()) in Layout {
  live name = await Server.account.my_name()
  live is_teacher = await Server.account.is_teacher()

  task live { await Server.follow_changes() }

  <div class="shell">
    <header>
      <a class="brand" href="/"><Icon name={icons.mountain_snow}/>{say(:app_name)}</a>
      if @is_teacher { <TeacherNav/> } else { <ParentNav/> }
      <a class="account-link" href="/account" aria-label={say(:your_account)}>
        <Avatar name={@name}/>
        <span class="wide-only">{@name}</span>
      </a>
    </header>
    <main class="flow">
      children()
      <drafts.UnsavedDrafts/>
      <div class="language screen-only"><LanguageLink/></div>
    </main>
  </div>
  <dialog.ConfirmDialog/>
  <toasts.ToastList/>
}

view TeacherNav() {
  live section = router.segments().first() else ""

  <nav>
    <a href="/" aria-current={if @section == "" { "page" }}>
      <Icon name={icons.lamp_desk}/>{say(:desk)}
    </a>
    <a href="/requests" aria-current={if @section == "requests" { "page" }}>
      <Icon name={icons.files}/>{say(:requests)}
    </a>
    <a href="/trips" aria-current={if @section == "trips" { "page" }}>
      <Icon name={icons.bus}/>{say(:trips)}
    </a>
    <a href="/families" aria-current={if @section is "families" | "people" { "page" }}>
      <Icon name={icons.users}/>{say(:families)}
    </a>
  </nav>
}

view ParentNav() {
  <nav>
    <a href="/" aria-current={if router.segments().is_empty() { "page" }}>
      <Icon name={icons.files}/>{say(:your_requests)}
    </a>
  </nav>
}
