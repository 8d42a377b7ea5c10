// The frames that go around the screens.
import avatar { Avatar }
import icons { Icon }
import router
import widgets/dialog
import widgets/toasts
import ../../src/account
import ./sign_in { SignInAgain }

// Goes around every screen.
pub view Layout(children: view()) {
  <title>"Your Hull Is Still Here"</title>
  if Server.session_ended { <SignInAgain/> }

  // An invisible screen keeps its typing and its scroll position.
  <div class.signed-out={Server.session_ended}>children()</div>

  // The last title wins, and the screen's may be private.
  if Server.session_ended { <title>"Sign in again"</title> }
}

// Goes around the screens that need no account.
pub view Lobby(children: view()) in Layout { <Entrance>children()</Entrance> }

pub view Entrance(children: view()) {
  <main class="flow narrow lobby">
    <hgroup>
      <Icon name={icons.ship}/>
      <p class="lobby-name">"Your Hull Is Still Here"</p>
      <p>"The towing tank's client book"</p>
    </hgroup>
    children()
  </main>
}

// Goes around the screens that need an account.
pub view Shell(children: view()) in Layout {
  live me = await Server.account.me()

  // Shows what colleagues have done meanwhile.
  task live { await Server.follow_changes() }

  <div class="shell side">
    <header>
      <a class="brand" href="/"><Icon name={icons.ship}/>"Your Hull Is Still Here"</a>
      <nav>
        <NavLink href="/"><Icon name={icons.phone}/>"Call list"</NavLink>
        <NavLink href="/workshop"><Icon name={icons.hammer}/>"Workshop"</NavLink>
        <NavLink href="/shelves"><Icon name={icons.warehouse}/>"Shelves"</NavLink>
        <NavLink href="/models"><Icon name={icons.sailboat}/>"Models"</NavLink>
        <NavLink href="/clients"><Icon name={icons.book_user}/>"Clients"</NavLink>
        if @me.role is :admin {
          <NavLink href="/people"><Icon name={icons.users}/>"People"</NavLink>
        }
      </nav>
      <div class="row whoami">
        <a href="/account" aria-label="Your account">
          <Avatar name={@me.name}/>
          <span class="wide-only">{@me.name}<small>{@me.role.title}</small></span>
        </a>
        <button class="ghost icon" aria-label="Sign out" on.click={Server.sign_out("/")}>
          <Icon name={icons.log_out}/>
        </button>
      </div>
    </header>
    <main class="flow">children()</main>
  </div>
  <dialog.ConfirmDialog/>
  <toasts.ToastList/>
}

view NavLink(href: Href, children: view()) {
  live is_current = "/{router.segments().first() else ""}" == "{href}"

  <a href={href} aria-current={if @is_current { "page" }}>
    children()
  </a>
}
