// What the screens share.
import drafts
import icons { Icon }
import router
import widgets/dialog
import widgets/toasts
import ../../src/account
import ./sign_in { SignInAgain }

view Layout(children: view()) {
  <title>"The Poetry Chair"</title>
  if Server.session_ended { <SignInAgain/> }

  // An invisible screen keeps its typing and its scroll position.
  <div class.signed-out={Server.session_ended}>children()</div>
  <dialog.ConfirmDialog/>
  <toasts.ToastList/>

  // The last title wins, and the screen's may be private.
  if Server.session_ended { <title>"Sign in again"</title> }
}

// Goes around every screen.
pub view Shell(children: view()) in Layout {
  live me = await Server.account.me()

  // Shows what other people have done meanwhile.
  task live { await Server.follow_changes() }

  <div class="shell">
    <header>
      <a class="brand" href="/"><Icon name={icons.armchair}/>"The Poetry Chair"</a>
      if @me is some(me) { <Sections is_secretary={me.is_secretary}/> }
      <div class="row end">
        if @me is some(me) {
          <span class="muted wide-only">{me.name}</span>
          <button class="ghost" on.click={Server.sign_out("/")}>"Sign out"</button>
        } else if not is_at("sign-in") {
          <a class="button" href="/sign-in">"Sign in"</a>
        }
      </div>
    </header>
    <main class="flow">
      children()
      <drafts.UnsavedDrafts/>
    </main>
  </div>
}

view Sections(is_secretary: Bool) {
  <nav>
    <a href="/" aria-current={if not is_at("people") and not is_at("account") { "page" }}>
      <Icon name={icons.scroll_text}/>
      "Competitions"
    </a>
    if is_secretary {
      <a href="/people" aria-current={if is_at("people") { "page" }}>
        <Icon name={icons.users}/>"People"
      </a>
    }
    <a href="/account" aria-current={if is_at("account") { "page" }}>
      <Icon name={icons.circle_user}/>"Account"
    </a>
  </nav>
}

fn is_at(section: Str) -> Bool { router.segments().first() == section }

// An input and its label. If what's typed is refused, Stet puts the reason after the label, inside
// the div.
pub view Field(label: Str, hint: Str = "", ...input) {
  <div>
    <label>
      {label}
      <input aria-label={label} .../>
      if not hint.is_empty() { <small>{hint}</small> }
    </label>
  </div>
}

pub view TextArea(label: Str, hint: Str = "", ...textarea) {
  <div>
    <label>
      {label}
      <textarea aria-label={label} ...></textarea>
      if not hint.is_empty() { <small>{hint}</small> }
    </label>
  </div>
}
