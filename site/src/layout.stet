// The frames that go around the screens.
import avatar { Avatar }
import icons { Icon }
import router
import widgets/dialog
import widgets/menus
import widgets/toasts
import widgets/tooltips
import ../../src/account
import ./sign_in { SignInAgain }

// Goes around every screen.
pub view Layout(children: view()) {
  <title>"Today's Grown-Up"</title>
  if Server.session_ended { <SignInAgain/> }

  // An invisible screen keeps its typing and its scroll position.
  <div class.signed-out={Server.session_ended}>children()</div>

  // The last title wins, and the screen's may be private.
  if Server.session_ended { <title>"Sign in again"</title> }
}

// The app's name, above a form that a visitor can use.
pub view Porch(children: view()) {
  <main class="stack porch">
    <p class="wordmark"><Icon name={icons.backpack}/>"Messages for Today's Grown-Up"</p>
    children()
  </main>
}

pub view VisitorLayout(children: view()) in Layout { <Porch>children()</Porch> }

// Goes around the screens that need an account.
pub view Shell(children: view()) in Layout {
  live me = await Server.account.me()

  task live { await Server.follow_changes() }

  // Nothing is saved at midnight, so a screen that's left open wouldn't hear that the day changed.
  task follow_the_date {
    loop {
      await sleep(5m)
      Server.refresh()
    }
  }

  <div class="shell">
    <header>
      <a class="brand" href="/"><Icon name={icons.backpack}/>{@me.school}</a>
      if @me.is_staff { <StaffLinks me={@me}/> }
      <AccountMenu me={@me}/>
    </header>
    <main class="flow">
      if @me.should_set_zone {
        <p class="alert warning">
          <span>
            "Days go by UTC until you say where the school is. "
            <a href="/school">"Set the time zone"</a>
          </span>
        </p>
      }
      children()
    </main>
  </div>
  <dialog.ConfirmDialog/>
  <toasts.ToastList/>
  <tooltips.Tooltips/>
}

view StaffLinks(me: account.Me) {
  <nav>
    <NavLink to="follow-up" icon={icons.flag} label="Follow up"/>
    <NavLink to="notes" icon={icons.sticky_note} label="Notes"/>
    <NavLink to="children" icon={icons.calendar_days} label="Children"/>
    if me.is_office { <NavLink to="people" icon={icons.users} label="People"/> }
    if me.has_children { <NavLink to="today" icon={icons.house} label="My family"/> }
  </nav>
}

view NavLink(to: Str, icon: icons.Drawing, label: Str) {
  <a href="/{to}" aria-current={if router.segments().first() == to { "page" }}>
    <Icon name={icon}/>
    {label}
  </a>
}

view AccountMenu(me: account.Me) {
  <div class="row end">
    <menus.Menu class="ghost" aria-label="Account menu">
      view label() {
        <Avatar name={me.name}/>
        <span class="wide-only">{me.name}</span>
      }
      <menus.MenuLink href="/account">"Your account"</menus.MenuLink>
      if me.is_office {
        <menus.MenuLink href="/school">"School settings"</menus.MenuLink>
      }
      <menus.MenuItem on.click={Server.sign_out("/")}>"Sign out"</menus.MenuItem>
    </menus.Menu>
  </div>
}
