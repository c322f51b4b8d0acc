// The first screen. A keeper sees the crossings that they're posted to, and an inspector sees all.
import icons { Icon }
import messages { translate }
import router
import ../../src/account
import ../../src/crossings { Hut }
import ../../src/setup
import ./form_dialog { FormButtons, FormDialog }
import ./layout { Field }
import ./shell { Shell }

view HomeScreen() at "/" in Shell {
  live huts = await Server.crossings.list()
  live is_inspector = await Server.account.is_inspector()
  var is_adding = false

  <title>{translate("Crossings")}</title>
  <header>
    <h1>{translate("Crossings")}</h1>
    if @is_inspector {
      <button class.primary={@huts.is_empty()} on.click={@is_adding = true}>
        <Icon name={icons.plus}/>
        {translate("Add a crossing")}
      </button>
    }
  </header>
  if @huts.is_empty() {
    <NoCrossings is_inspector={@is_inspector}/>
  } else {
    <ul class="crossing-cards">
      for hut in @huts {
        <li class="card crossing-card">
          <h3><a href="/crossings/{hut.id}">{hut.sign.name}</a></h3>
        </li>
      }
    </ul>
  }
  if @is_adding { <NewCrossingDialog on.close={@is_adding = false}/> }
}

view NoCrossings(is_inspector: Bool) {
  <div class="empty">
    <Icon name={icons.train_track}/>
    if is_inspector {
      <h2>{translate("No crossing has a book yet.")}</h2>
      <p>{translate("Add a crossing, post its keepers, and put one of them on duty.")}</p>
    } else {
      <h2>{translate("You aren't posted to a crossing yet.")}</h2>
      <p>{translate("Ask your inspector to post you. Your crossing will then appear here.")}</p>
    }
  </div>
}

view NewCrossingDialog(on.close) {
  <FormDialog title={translate("Add a crossing")} on.close={on.close()}>
    <form
      on.submit={
        id = await Server.setup.open_crossing(form)
        router.push("/crossings/{id}/setup")
      }
    >
      <Field label={translate("Name")} name="name" required autofocus/>
      <Field label={translate("Line and kilometre")} name="place"/>
      <FormButtons label={translate("Open its book")} on.cancel={on.close()}/>
    </form>
  </FormDialog>
}
