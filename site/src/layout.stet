// What the screens share.
import avatar { Avatar }
import icons { Icon }
import router
import widgets/dialog
import widgets/menus
import widgets/toasts
import widgets/tooltips
import ../../src/account
import ./sign_in { SignInAgain }

// Goes around every screen.
pub view Layout(children: view()) {
  <title>"Loads Through the Tunnel"</title>
  if Server.session_ended { <SignInAgain/> }

  // An invisible screen keeps its typing and its scroll position.
  <div class.signed-out={Server.session_ended}>children()</div>
  <dialog.ConfirmDialog/>
  <toasts.ToastList/>
  <tooltips.Tooltips/>

  // The last title wins, and the screen's may be private.
  if Server.session_ended { <title>"Sign in again"</title> }
}

// Goes around the screens that need an account.
pub view Shell(children: view()) in Layout {
  live me = await Server.account.me()
  live section = router.segments().first() else ""

  task live { await Server.follow_changes() }

  // Forecasts move with the clock, even when nobody changes anything.
  task follow_clock {
    loop {
      await sleep(20s)
      Server.refresh()
    }
  }

  <div class="shell">
    <header>
      <a class="brand" href="/"><Icon name={icons.washing_machine}/>"Loads Through the Tunnel"</a>
      <nav>
        <a href="/" aria-current={if @section == "" { "page" }}>
          <Icon name={icons.list_ordered}/>
          "Order"
        </a>
        if @me.has_hospital {
          <a href="/my-loads" aria-current={if @section == "my-loads" { "page" }}>
            <Icon name={icons.truck}/>
            "My loads"
          </a>
        }
        <a href="/hospitals" aria-current={if @section == "hospitals" { "page" }}>
          <Icon name={icons.hospital}/>
          "Hospitals"
        </a>
        if @me.is_lead {
          <a href="/people" aria-current={if @section == "people" { "page" }}>
            <Icon name={icons.users}/>
            "People"
          </a>
        }
      </nav>
      <div class="row"><AccountMenu name={@me.name} is_lead={@me.is_lead}/></div>
    </header>
    <main class="flow">children()</main>
  </div>
}

view AccountMenu(name: Str, is_lead: Bool) {
  <menus.Menu class="ghost" aria-label="Your account">
    view label() {
      <Avatar name={name}/>
      <span class="wide-only">{name}</span>
    }
    if is_lead {
      <menus.MenuLink href="/time-zone">"Time zone"</menus.MenuLink>
    }
    <menus.MenuLink href="/account">"Change password"</menus.MenuLink>
    <menus.MenuItem on.click={Server.sign_out("/")}>"Sign out"</menus.MenuItem>
  </menus.Menu>
}

// Goes around the screens that a visitor can open.
pub view Entrance(children: view()) in Layout { <Door>children()</Door> }

// Says what the app is, beside whatever stands between someone and the washing order.
pub view Door(children: view()) {
  <main class="door">
    <div class="stack pitch">
      <Icon name={icons.washing_machine}/>
      <p class="name">"Loads Through the Tunnel"</p>
      <p class="muted">
        "The laundry's washing order. See when each load will be ready, what's stalling the washer, and which swap gets the linen onto its truck."
      </p>
    </div>
    <div class="stack">children()</div>
  </main>
}

// An input and its label. If what's typed is refused, Stet puts the reason after the label, inside
// the div.
pub view Field(label: Str, ...input) {<div><label>{label} <input .../></label></div>}
