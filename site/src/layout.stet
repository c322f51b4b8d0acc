// What the screens share.
import locale
import messages { translate }
import router
import ./sign_in { SignInAgain }

// Goes around every screen.
pub view Layout(children: view()) {
  <title>{translate("The Keeper's Handover")}</title>
  if Server.session_ended { <SignInAgain/> }

  // An invisible screen keeps its typing and its scroll position.
  <div class.signed-out={Server.session_ended}>children()</div>

  // The last title wins, and the screen's may be private.
  if Server.session_ended { <title>{translate("Sign in again")}</title> }
}

// Goes around the screens that need no account.
pub view VisitorLayout(children: view()) in Layout { <Welcome>children()</Welcome> }

pub view Welcome(children: view()) {
  <div class="welcome">
    <header class="stack">
      <img src="/crossing.svg" alt="" width="560" height="260"/>
      <p class="app-name">{translate("The Keeper's Handover")}</p>
      <p class="muted">
        {translate(
          "Two keepers check the hut at every change of shift, so each fault is dated and nobody is blamed for one that they inherited."
        )}
      </p>
      <div><LanguageLink/></div>
    </header>
    <main class="stack">children()</main>
  </div>
}

// Each language is named in its own words, for someone who can't read the other.
pub view LanguageLink() {
  if locale.language() == "ar" {
    <a href={this_screen_in("en")} lang="en">"English"</a>
  } else {
    <a href={this_screen_in("ar")} lang="ar">"العربية"</a>
  }
}

// The rest of the address stays, since it may have a mailed code or a page of the book.
fn this_screen_in(language: Str) -> Href {
  fragment = router.fragment()
  to: Href = if fragment.is_empty() { "?lang={language}" } else { "?lang={language}#{fragment}" }
  router.with_current_query(to)
}

// An input and its label. If what's typed is refused, Stet puts the reason after the label, inside
// the div.
pub view Field(label: Str, ...input) {<div><label>{label} <input .../></label></div>}

// For a form that edits just a name. Its input is tied to the whole draft, so it takes a fieldset
// to tell Stet where the server's reason for refusing "name" goes.
pub view NameField(...input) {
  <fieldset name="name"><Field label={translate("Name")} dir="auto" .../></fieldset>
}
