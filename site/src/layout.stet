// The frame around every screen.
import avatar { Avatar }
import icons { Icon }
import router
import widgets/dialog
import widgets/menus
import widgets/toasts
import ../../src/account { Me }
import ../../src/reports
import ./sign_in { SignInAgain, SignInButton }

pub view Layout(children: view()) {
  live me = await Server.account.me()

  task live { await Server.follow_changes() }

  <title>"Meet in the Middle"</title>
  if Server.session_ended { <SignInAgain/> }

  // An invisible screen keeps its typing and its scroll position.
  <div class="shell" class.signed-out={Server.session_ended}>
    <header>
      <a class="brand" href="/"><img src="/logo.svg" alt=""/>"Meet in the Middle"</a>
      <nav>
        <a href="/" aria-current={current("")}><Icon name={icons.layout_grid}/>"Board"</a>
        <a href="/sell" aria-current={current("sell")}><Icon name={icons.circle_plus}/>"Sell"</a>
        if @me is not none {
          <a href="/selling" aria-current={current("selling")}>
            <Icon name={icons.tag}/>"My listings"
          </a>
          <a href="/offers" aria-current={current("offers")}>
            <Icon name={icons.hand_coins}/>"My offers"
          </a>
        }
        if @me is some(me) and me.role is not :member { <ModerationLink/> }
      </nav>
      <div class="row">
        if @me is some(me) {
          <AccountMenu me={me}/>
        } else {
          <SignInButton>"Sign in or join"</SignInButton>
        }
      </div>
    </header>
    <main class="flow">children()</main>
  </div>
  <dialog.ConfirmDialog/>
  <toasts.ToastList/>

  // The last title wins, and the screen's may be private.
  if Server.session_ended { <title>"Sign in again"</title> }
}

// The `aria-current` for a link to the addresses that begin with `section`.
fn current(section: Str) -> Literal? {
  if (router.segments().first() else "") == section { "page" } else { none }
}

view ModerationLink() {
  live waiting = Server.reports.waiting_count()

  <a href="/moderation" aria-current={current("moderation")}>
    <Icon name={icons.shield}/>
    "Moderation"
    if @waiting is some(count) and count > 0 { <span class="badge danger">"{count}"</span> }
  </a>
}

view AccountMenu(me: Me) {
  <menus.Menu aria-label="Account menu" class="ghost">
    view label() {
      <Avatar name={me.name}/>
      <Icon name={icons.chevron_down}/>
    }
    <menus.MenuLink href="/account">"Your account"</menus.MenuLink>
    if me.role is not :member { <menus.MenuLink href="/people">"People"</menus.MenuLink> }
    <menus.MenuItem on.click={Server.sign_out("/")}>"Sign out"</menus.MenuItem>
  </menus.Menu>
}
