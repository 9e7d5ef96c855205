// What the screens share.
import avatar { Avatar }
import drafts
import icons { Icon }
import router
import widgets/dialog
import widgets/toasts
import ../../src/account
import ../../src/decisions
import ./sign_in { SignInAgain }

// Goes around every screen, including the sign-in form.
pub view Layout(children: view()) {
  <title>"The Clapping Book"</title>
  if Server.session_ended { <SignInAgain/> }

  // An invisible screen keeps its typing and its scroll position.
  <div class.signed-out={Server.session_ended}>children()</div>

  // The last title wins, and the screen's may be private.
  if Server.session_ended { <title>"Sign in again"</title> }
}

// Goes around a short form that needs no account.
pub view Narrow(children: view()) in Layout { <main class="flow narrow">children()</main> }

// Goes around the screens that need an account.
pub view Shell(children: view()) in Layout {
  live name = await Server.account.my_name()
  live is_staff = await Server.account.is_staff()

  // Shows what the rest of the troupe has done meanwhile.
  task live { await Server.follow_changes() }

  <div class="shell">
    <header>
      <a class="brand" href="/">
        <img src="/mark.svg" alt="" width="28" height="28"/>"The Clapping Book"
      </a>
      <nav>
        <a href="/" aria-current={current_if_in(["", "patterns", "new"])}>
          <Icon name={icons.book_open}/>
          "Book"
        </a>
        <a href="/matches" aria-current={current_if_in(["matches"])}>
          <Icon name={icons.link_2}/>
          <span>
            "Matches"
            if @is_staff { <WaitingBadge/> }
          </span>
        </a>
        <a href="/together" aria-current={current_if_in(["together"])}>
          <Icon name={icons.blend}/>
          "Together"
        </a>
        if @is_staff {
          <a href="/people" aria-current={current_if_in(["people"])}>
            <Icon name={icons.users}/>
            "People"
          </a>
        }
      </nav>
      <a class="row me" href="/account" aria-label="Your account">
        <Avatar name={@name}/>
        <span class="wide-only">{@name}</span>
      </a>
    </header>
    <main class="flow">children() <drafts.UnsavedDrafts/></main>
  </div>
  <dialog.ConfirmDialog/>
  <toasts.ToastList class="messages"/>
}

// This isn't awaited, so that every screen still opens if the book can't be searched.
view WaitingBadge() {
  live waiting_count = Server.decisions.waiting_count()

  if @waiting_count is some(count) and count > 0 {
    " "
    <span class="badge warning">"{count}"<span class="sr-only">" waiting"</span></span>
  }
}

// A link's `aria-current`, given the first segments of the addresses that it stands for.
fn current_if_in(segments: [Str]) -> Literal? {
  if segments.has(router.segments().first() else "") { "page" } else { none }
}

// An input and its label. If what's typed is refused, Stet puts the reason after the label, inside
// the div.
pub view Field(label: Str, ...input) {<div><label>{label} <input .../></label></div>}
