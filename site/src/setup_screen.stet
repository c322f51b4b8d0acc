// Where an inspector sets up a crossing.
import editing { Draft }
import messages { translate }
import widgets/dialog
import widgets/toasts
import ../../src/crossings { Hut }
import ../../src/equipment { Item, Kind }
import ../../src/handovers
import ../../src/people
import ../../src/roster
import ../../src/setup
import ./crossing_layout { CrossingLayout }
import ./items { Picture, item_name, kind_name }
import ./layout { Field }
import ./roster_card { RosterCard }

table Say              | text: Literal? {
  withdraw(item: Text) | `Withdraw {item}`
}

Say is translated

view SetupScreen(id: Text) at "/crossings/{id}/setup" in CrossingLayout {
  live hut = await Server.crossings.get(id)
  live posted = await Server.roster.get(id)
  live everyone = await Server.people.list()
  live status = await Server.handovers.status(id)

  if @status.needs_other_inspector {
    <p class="alert warning">
      {translate("You're part of this shift, so another inspector has to make any change here.")}
    </p>
  }
  <fieldset class="columns" disabled={@status.needs_other_inspector}>
    <div class="stack roomy">
      <RosterCard id={id} posted={@posted} everyone={@everyone}/>
      <SignForm hut={@hut}/>
    </div>
    <section class="card stack">
      <h2>{translate("Equipment")}</h2>
      <ul class="list small-pictures">
        for item in @hut.items { <ItemRow id={id} item={item}/> }
      </ul>
      <NewItemForm id={id}/>
    </section>
  </fieldset>
}

view SignForm(hut: Hut) {
  var draft = Draft.of(hut.sign)

  <form
    class="card"
    edits={edit @draft}
    key={hut.id}
    on.submit={
      await Server.setup.change_sign(hut.id, form)
      toasts.show(translate("Saved."), kind: :success)
    }
  >
    <h2>{translate("Name and place")}</h2>
    <Field label={translate("Name")} value={edit @draft.name} required/>
    <Field label={translate("Line and kilometre")} value={edit @draft.place}/>
    <button>{translate("Save")}</button>
  </form>
}

view ItemRow(id: Text, item: Item) {
  live title = say(:withdraw(item_name(item)))

  action withdraw() {
    skip if running

    detail = translate(
      "Keepers will stop checking it, and any fault that it has will end. Its past stays in the book."
    )
    if await dialog.confirm(
      @title,
      detail: detail,
      accept: translate("Withdraw it"),
      is_destructive: true,
    ) {
      await Server.setup.withdraw_item(id, item.id)
    }
  }

  <li>
    <Picture kind={item.kind}/>
    <div>{item_name(item)}</div>
    <button class="ghost small" aria-label={@title} on.click={withdraw()}>
      {translate("Withdraw")}
    </button>
  </li>
}

view NewItemForm(id: Text) {
  <form
    on.submit={
      await Server.setup.add_item(id, form)
      form.reset()
    }
  >
    <div class="field-pair">
      <label>
        {translate("Kind")}
        <select name="kind">
          for kind in Kind.all { <option value={kind}>{kind_name(kind)}</option> }
        </select>
      </label>
      <Field label={translate("Label")} name="label" placeholder={translate("north gate")}/>
    </div>
    <button>{translate("Add the item")}</button>
  </form>
}
