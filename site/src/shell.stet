// The frame around every screen that needs an account.
import icons { Icon }
import messages { translate }
import router
import widgets/dialog
import widgets/toasts
import widgets/tooltips
import ../../src/account
import ./layout { LanguageLink, Layout }

pub view Shell(children: view()) in Layout {
  live name = await Server.account.my_name()
  live is_inspector = await Server.account.is_inspector()
  live section = router.segments().first() else ""

  // Shows what other people have done meanwhile, such as the other keeper saving their list.
  task live { await Server.follow_changes() }

  <div class="shell">
    <header>
      <a class="brand" href="/">
        <Icon name={icons.train_track}/>
        {translate("The Keeper's Handover")}
      </a>
      <nav>
        <a href="/" aria-current={if @section is "" | "crossings" { "page" }}>
          <Icon name={icons.signpost}/>
          {translate("Crossings")}
        </a>
        if @is_inspector {
          <a href="/people" aria-current={if @section == "people" { "page" }}>
            <Icon name={icons.users}/>
            {translate("People")}
          </a>
        }
        <a href="/account" aria-current={if @section == "account" { "page" }}>
          <Icon name={icons.circle_user}/>
          <span class="own-name">{@name}</span>
        </a>
      </nav>
      <div class="row">
        <LanguageLink/>
        <button class="ghost" aria-label={translate("Sign out")} on.click={Server.sign_out("/")}>
          <Icon name={icons.log_out} class="arrow"/>
          <span class="wide-only">{translate("Sign out")}</span>
        </button>
      </div>
    </header>
    <main class="flow">children()</main>
  </div>
  <dialog.ConfirmDialog/>
  <toasts.ToastList/>
  <tooltips.Tooltips/>
}
