// What the screens share.
import avatar { Avatar }
import icons { Icon }
import router
import widgets/dialog
import widgets/toasts
import widgets/tooltips
import ../../src/account
import ./sign_in { SignInAgain }

// Goes around every screen.
pub view Layout(children: view()) {
  <title>"The County Picnic Blanket"</title>
  if Server.session_ended { <SignInAgain/> }

  // An invisible screen keeps its typing and its scroll position.
  <div class.signed-out={Server.session_ended}>
    children()
    <dialog.ConfirmDialog/>
    <toasts.ToastList/>
    <tooltips.Tooltips popup_class="click-through"/>
  </div>

  // The last title wins, and the screen's may be private.
  if Server.session_ended { <title>"Sign in again"</title> }
}

// Goes around the screens that need an account.
pub view Shell(children: view()) in Layout {
  live name = await Server.account.my_name()

  task live { await Server.follow_changes() }

  <div class="shell">
    <header>
      <Brand/>
      <nav>
        <a href="/" aria-current={current_if("")}><Icon name={icons.sandwich}/>"Picnics"</a>
        <a href="/results" aria-current={current_if("results")}>
          <Icon name={icons.trophy}/>"Results"
        </a>
        <a href="/rules" aria-current={current_if("rules")}>
          <Icon name={icons.book_open}/>"How to play"
        </a>
      </nav>
      <div class="row">
        <a href="/account" class="button ghost" aria-label="Your account"><Avatar name={@name}/></a>
        <button class="ghost" on.click={Server.sign_out("/")}>"Sign out"</button>
      </div>
    </header>
    children()
  </div>
}

fn current_if(section: Str) -> Literal? {
  if (router.segments().first() else "") == section { "page" } else { none }
}

// Goes around the screens about accounts.
pub view Narrow(children: view()) in Layout { <main class="flow narrow">children()</main> }

view Brand() {
  <a class="brand" href="/"><img src="/icon.svg" alt="" width="24" height="24"/>"County Picnic"</a>
}

// An input and its label. If what's typed is refused, Stet puts the reason after the label, inside
// the div.
pub view Field(label: Str, ...input) {<div><label>{label} <input .../></label></div>}
