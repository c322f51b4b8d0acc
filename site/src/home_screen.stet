// The first screen. A keeper sees the crossings that they're posted to, and an inspector sees all.
import icons { Icon }
import messages { translate }
import router
import ../../src/account
import ../../src/crossings { Overview }
import ../../src/setup
import ./crossing_card { CrossingCard }
import ./fault_parts { shifts_text }
import ./fault_table { FaultTable, Problem }
import ./form_dialog { FormButtons, FormDialog }
import ./layout { Field }
import ./shell { Shell }

view HomeScreen() at "/" in Shell {
  live overviews = await Server.crossings.list()
  live is_inspector = await Server.account.is_inspector()
  live open_faults = waiting_at(@overviews)
  var is_adding = false

  <title>{translate("Crossings")}</title>
  <header>
    <h1>{translate("Crossings")}</h1>
    if @is_inspector {
      <button class.primary={@overviews.is_empty()} on.click={@is_adding = true}>
        <Icon name={icons.plus}/>
        {translate("Add a crossing")}
      </button>
    }
  </header>
  if @overviews.is_empty() {
    <NoCrossings is_inspector={@is_inspector}/>
  } else {
    if @is_inspector { <Totals faults={@open_faults}/> }
    <ul class="tiles crossing-cards">
      for overview in @overviews { <CrossingCard overview={overview}/> }
    </ul>
    <section class="stack">
      <h2>{translate("Waiting for repair")}</h2>
      if @open_faults.is_empty() {
        <p class="empty">{translate("No fault is open.")}</p>
      } else {
        <FaultTable
          problems={@open_faults}
          filter_by={:crossing}
          label={translate("Waiting for repair")}
          has_toolbar={@is_inspector}
        />
      }
    </section>
  }
  if @is_adding { <NewCrossingDialog on.close={@is_adding = false}/> }
}

// Items with open notices come first, and in each group the longest wait does.
fn waiting_at(overviews: [Overview]) -> List<Problem> {
  problems = overviews.flat_map(overview => {
    overview.standings
      .filter(it => it.is_waiting)
      .map(it => Problem.of_waiting(overview.sign.name, it))
  })

  problems.sorted_by(problem => {
    if problem.notices.first() is some(notice) {
      (0, notice.raised.ms())
    } else {
      (1, -(problem.fault?.shifts else 0))
    }
  })
}

view Totals(faults: List<Problem>) {
  live disputed = faults.count(it => it.fault?.line.verdict == :disputed)

  <dl class="stats">
    <div><dt>{translate("Open faults")}</dt><dd>"{faults.size}"</dd></div>
    <div><dt>{translate("In dispute")}</dt><dd>"{@disputed}"</dd></div>
    if faults.filter_map(it => it.fault?.shifts).max() is some(longest) {
      <div><dt>{translate("Longest wait")}</dt><dd>{shifts_text(longest)}</dd></div>
    }
  </dl>
}

view NoCrossings(is_inspector: Bool) {
  <div class="empty">
    <Icon name={icons.train_track}/>
    if is_inspector {
      <h2>{translate("No crossing has a book yet.")}</h2>
      <p>{translate("Add a crossing, post its keepers, and put one of them on duty.")}</p>
    } else {
      <h2>{translate("You aren't posted to a crossing yet.")}</h2>
      <p>{translate("Ask your inspector to post you. Your crossing will then appear here.")}</p>
    }
  </div>
}

view NewCrossingDialog(on.close) {
  <FormDialog title={translate("Add a crossing")} on.close={on.close()}>
    <form
      on.submit={
        id = await Server.setup.open_crossing(form)
        router.push("/crossings/{id}/setup")
      }
    >
      <Field label={translate("Name")} name="name" required autofocus/>
      <Field label={translate("Line and kilometre")} name="place"/>
      <FormButtons label={translate("Open its book")} on.cancel={on.close()}/>
    </form>
  </FormDialog>
}
