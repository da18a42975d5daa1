// What the screens share.
import avatar { Avatar }
import icons { Icon }
import router
import widgets/dialog
import widgets/toasts
import widgets/tooltips
import ../../src/account
import ./sign_in { SignInAgain }

// Goes around every screen.
view Layout(children: view()) {
  <title>"Board Games by Post"</title>
  if Server.session_ended { <SignInAgain/> }

  // An invisible screen keeps its typing and its scroll position.
  <div class="airmail" class.signed-out={Server.session_ended}>children()</div>

  // The last title wins, and the screen's may be private.
  if Server.session_ended { <title>"Sign in again"</title> }
}

// Goes around the screens that a visitor can see.
pub view Porch(children: view()) in Layout {
  <main class="flow narrow">children()</main>
}

// Goes around the screens that need an account.
pub view Club(children: view()) in Layout {
  live name = await Server.account.my_name()

  task live { await Server.follow_changes() }

  <div class="shell">
    <header>
      <a class="brand" href="/"><Icon name={icons.mailbox}/>"Board Games by Post"</a>
      <nav>
        <NavLink href="/" icon={icons.inbox} label="Desk"/>
        <NavLink href="/library" icon={icons.library_big} label="Library"/>
        <NavLink href="/archive" icon={icons.archive} label="Archive"/>
        <NavLink href="/standings" icon={icons.trophy} label="Standings"/>
      </nav>
      <div class="row">
        <a class="account" href="/account" aria-label="Your account">
          <Avatar name={@name}/>
          <span class="wide-only">{@name}</span>
        </a>
        <button
          class="ghost icon"
          aria-label="Sign out"
          data-tip="Sign out"
          on.click={Server.sign_out("/")}
        >
          <Icon name={icons.log_out}/>
        </button>
      </div>
    </header>
    <main class="flow">children()</main>
  </div>
  <dialog.ConfirmDialog/>
  <toasts.ToastList/>
  <tooltips.Tooltips/>
}

view NavLink(href: Href, icon: icons.Drawing, label: Str) {
  is_current = "/{router.segments().first() else ""}" == "{href}"

  <a href={href} aria-current={if is_current { "page" }}>
    <Icon name={icon}/>{label}
  </a>
}

// Goes around a member's screen that is mostly a form.
pub view Narrow(children: view()) in Club {
  <div class="stack narrow-screen">children()</div>
}

// An input and its label. If what's typed is refused, Stet puts the reason after the label, inside
// the div.
pub view Field(label: Str, ...input) {<div><label>{label} <input .../></label></div>}
