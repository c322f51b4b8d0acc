// The inspector's button for recording a repair, or for taking one back.
import icons { Icon }
import messages { translate }
import widgets/dialog
import widgets/toasts
import ../../src/faults { Fault }
import ../../src/repairs
import ./form_dialog { FormButtons, FormDialog }
import ./items { item_name }
import ./layout { Field }

table Say               | text: Literal? {
  record(item: Text)    | `Record a repair: {item}`
  take_back(item: Text) | `Take back the repair: {item}`
}

Say is translated

pub view RepairButton(fault: Fault) {
  // This is the fault as it was when the dialog opened, so the server can tell if it has moved on.
  var chosen: Fault? = none

  action take_back(seen: Fault, repair_id: Text) {
    skip if running

    is_sure = await dialog.confirm(
      say(:take_back(item_name(seen.item))),
      detail: translate("The book will be as if this repair had never been recorded."),
      accept: translate("Take it back"),
    )
    if is_sure { await Server.repairs.take_back(seen.latest, repair_id) }
  }

  if fault.may_change_repair {
    if fault.repair is some(repair) {
      <button
        class="ghost small"
        aria-label={say(:take_back(item_name(fault.item)))}
        on.click={take_back(fault, repair.id)}
      >
        <Icon name={icons.undo_2}/>
        {translate("Take back")}
      </button>
    } else {
      <button
        class="small"
        aria-label={say(:record(item_name(fault.item)))}
        on.click={@chosen = fault}
      >
        <Icon name={icons.wrench}/>
        {translate("Record a repair")}
      </button>
    }
  } else if fault.needs_other_inspector {
    <small class="muted other-inspector">
      if fault.repair is none {
        {translate("Another inspector has to record its repair.")}
      } else {
        {translate("Only another inspector can take this back.")}
      }
    </small>
  } else if fault.outcome == :open and fault.why_not is some(reason) {
    <small class="muted" data-tip={translate(reason)}>{translate("Handover under way")}</small>
  }
  if @chosen is some(chosen) { <RepairDialog fault={chosen} on.close={@chosen = none}/> }
}

view RepairDialog(fault: Fault, on.close) {
  <FormDialog title={say(:record(item_name(fault.item)))} on.close={on.close()}>
    <form
      on.submit={
        await Server.repairs.record(fault.latest, none, form)
        toasts.show(translate("The repair is in the book."), kind: :success)
        on.close()
      }
    >
      <fieldset>
        <legend>{translate("What was done?")}</legend>
        <label>
          <input type="radio" name="remedy" value="repaired" required/>
          {translate("It was repaired")}
        </label>
        <label>
          <input type="radio" name="remedy" value="replaced" required/>
          {translate("It was replaced")}
        </label>
      </fieldset>
      <Field label={translate("Note (optional)")} name="note" autocomplete="off"/>
      if fault.outcome == :open {
        <p class="alert warning">
          {translate(
            "Record this only if the item works now. If the next handover finds a fault in it, that will be new, and dated to the present shift."
          )}
        </p>
      }
      <FormButtons label={translate("Record it")} on.cancel={on.close()}/>
    </form>
  </FormDialog>
}
