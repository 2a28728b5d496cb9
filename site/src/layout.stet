// What the screens share.
import avatar { Avatar }
import icons { Icon }
import router
import widgets/dialog
import widgets/toasts
import widgets/tooltips
import ../../src/account
import ../../src/news
import ../../src/requests
import ./sign_in { SignInAgain }

// Goes around every screen, including those for visitors.
pub view Layout(children: view()) {
  <title>"Turnout"</title>
  if Server.session_ended { <SignInAgain/> }

  // An invisible screen keeps its typing and its scroll position.
  <div class.signed-out={Server.session_ended}>children()</div>

  // The last title wins, and the screen's may be private.
  if Server.session_ended { <title>"Sign in again"</title> }
}

pub view NarrowPage(children: view()) in Layout { <main class="flow narrow">children()</main> }

// Goes around the screens that need an account.
pub view Shell(children: view()) in Layout {
  live me = await Server.account.me()
  live open = await Server.requests.list()
  live items = await Server.news.mine()
  live waiting = @open.count(request => request.part is :helper) + @items.size

  // Shows what everyone else has booked meanwhile.
  task live { await Server.follow_changes() }

  <div class="shell">
    <header>
      <a class="brand" href="/"><Icon name={icons.fence}/>"Turnout"</a>
      <nav>
        <Section href="/" path="" icon={icons.calendar_days}>"Calendar"</Section>
        <Section href="/inbox" path="inbox" icon={icons.inbox}>
          "Inbox"
          if @waiting > 0 { <span class="count">"{@waiting}"</span> }
        </Section>
        <Section href="/horses" path="horses" icon={icons.chess_knight}>"Horses"</Section>
        <Section href="/paddocks" path="paddocks" icon={icons.trees}>"Paddocks"</Section>
        if @me.is_manager {
          <Section href="/people" path="people" icon={icons.users}>"People"</Section>
        }
      </nav>
      <a class="row account-link" href="/account" aria-label="Your account">
        <Avatar name={@me.name}/>
        <span class="wide-only">{@me.name}</span>
      </a>
    </header>
    <main class="flow">children()</main>
  </div>
  <dialog.ConfirmDialog/>
  <toasts.ToastList/>
  <tooltips.Tooltips/>
}

// A link in the bar, which is the current one while the address begins with `path`.
view Section(path: Str, icon: icons.Drawing, children: view(), ...a) {
  <a aria-current={if (router.segments().first() else "") == path { "page" }} ...>
    <Icon name={icon}/>
    children()
  </a>
}

// An input and its label. If what's typed is refused, Stet puts the reason after the label, inside
// the div.
pub view Field(label: Str, ...input) {<div><label>{label} <input .../></label></div>}
