// What the screens share.
import icons { Icon }
import router
import widgets/dialog
import widgets/toasts
import ../../src/account
import ./sign_in { SignInAgain }

pub view Layout(children: view()) {
  <title>"High Jump Card"</title>
  if Server.session_ended { <SignInAgain/> }

  // An invisible screen keeps its typing and its scroll position.
  <div class.signed-out={Server.session_ended}>children()</div>
  <dialog.ConfirmDialog/>
  <toasts.ToastList/>

  // The last title wins, and the screen's may be private.
  if Server.session_ended { <title>"Sign in again"</title> }
}

// Goes around every screen, and keeps it up to date with what other people do.
pub view Frame(children: view()) in Layout {
  live profile = await Server.account.profile()
  live section = router.segments().first() else "competitions"

  task live { await Server.follow_changes() }

  <div class="shell">
    <header>
      <a class="brand" href="/"><Icon name={icons.chevrons_up}/>"High Jump Card"</a>
      if @profile is some(profile) { <Navigation profile={profile} section={@section}/> }
      <div class="row">
        if @profile is not none {
          <button class="ghost" on.click={Server.sign_out("/")}>"Sign out"</button>
        } else if router.segments() is ["competitions", id, ..] {
          <a class="button" href="/sign-in?competition={id}">"Sign in or join"</a>
        } else if @section != "sign-in" {
          <a class="button" href="/sign-in">"Sign in or join"</a>
        }
      </div>
    </header>
    children()
  </div>
}

// A visitor has only the competitions to go to, so they get no navigation.
view Navigation(profile: account.Profile, section: Str) {
  <nav>
    <a href="/" aria-current={if section is "competitions" | "new" { "page" }}>
      <Icon name={icons.trophy}/>"Competitions"
    </a>
    if profile.is_official {
      <a href="/people" aria-current={if section == "people" { "page" }}>
        <Icon name={icons.users}/>"People"
      </a>
    }
    <a href="/account" aria-current={if section == "account" { "page" }}>
      <Icon name={icons.circle_user}/>{profile.name}
    </a>
  </nav>
}

// For a screen that has no need to draw its own <main>.
pub view Shell(children: view()) in Frame { <main class="flow">children()</main> }

// An input and its label. If what's typed is refused, Stet puts the reason after the label, inside
// the div.
pub view Field(label: Str, ...input) {<div><label>{label} <input .../></label></div>}
