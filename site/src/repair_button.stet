// The inspector's buttons for recording a repair, and for taking one back.
import icons { Icon }
import messages { translate }
import widgets/dialog
import widgets/toasts
import ../../src/crossings { Standing }
import ../../src/equipment { Item }
import ../../src/repairs { ItemInShift, Permission }
import ./form_dialog { FormButtons, FormDialog }
import ./items { item_name }
import ./layout { Field }
import ./phrases { Phrase }

table Say               | text: Literal? {
  record(item: Text)    | `Record a repair: {item}`
  take_back(item: Text) | `Take back the repair: {item}`
}

Say is translated

// What a repair would be of. One that's noted late isn't of anything that's waiting.
pub data RepairJob { item: Item, target: ItemInShift, previous_id: Text? = none, is_waiting: Bool }

pub fn repair_job(standing: Standing) -> RepairJob {
  Standing { item, target, repair, is_waiting, .. } = standing
  RepairJob { item, target, previous_id: repair?.id, is_waiting }
}

// What's said in place of each button, if anything.
pub fn why_no_repair(permission: Permission) -> Phrase {
  match permission {
    :needs_other_inspector =>
      other_inspector(translate("Another inspector has to record its repair."))
    :handover_under_way(advice) =>
      :small("muted", translate("Handover under way"), translate(advice))
    :given | :denied => :blank
  }
}

pub fn why_no_take_back(permission: Permission) -> Phrase {
  match permission {
    :needs_other_inspector =>
      other_inspector(translate("Only another inspector can take this back."))
    :given | :handover_under_way(_) | :denied => :blank
  }
}

fn other_inspector(take sentence: Text) -> Phrase {
  :small("muted other-inspector", sentence, none)
}

pub view RepairButton(job: RepairJob, permission: Permission) {
  // This is the job as it was when the dialog opened, so the server can tell if it has moved on.
  var chosen: RepairJob? = none

  if permission == :given {
    <button class="small" aria-label={say(:record(item_name(job.item)))} on.click={@chosen = job}>
      <Icon name={icons.wrench}/>
      {translate("Record a repair")}
    </button>
  }
  if @chosen is some(chosen) { <RepairDialog job={chosen} on.close={@chosen = none}/> }
}

pub view TakeBackButton(item: Item, target: ItemInShift, repair_id: Text, permission: Permission) {
  live title = say(:take_back(item_name(item)))

  action take_back(seen: ItemInShift, seen_id: Text) {
    skip if running

    is_sure = await dialog.confirm(
      @title,
      detail: translate("The book will be as if this repair had never been recorded."),
      accept: translate("Take it back"),
    )
    if is_sure { await Server.repairs.take_back(seen, seen_id) }
  }

  if permission == :given {
    <button class="ghost small" aria-label={@title} on.click={take_back(target, repair_id)}>
      <Icon name={icons.undo_2}/>
      {translate("Take back")}
    </button>
  }
}

view RepairDialog(job: RepairJob, on.close) {
  <FormDialog title={say(:record(item_name(job.item)))} on.close={on.close()}>
    <form
      on.submit={
        await Server.repairs.record(job.target, job.previous_id, form)
        toasts.show(translate("The repair is in the book."), kind: :success)
        on.close()
      }
    >
      <fieldset>
        <legend>{translate("What was done?")}</legend>
        <label>
          <input type="radio" name="remedy" value="repaired" required/>
          {translate("It was repaired")}
        </label>
        <label>
          <input type="radio" name="remedy" value="replaced" required/>
          {translate("It was replaced")}
        </label>
      </fieldset>
      <Field label={translate("Note (optional)")} name="note" autocomplete="off"/>
      if job.is_waiting {
        <p class="alert warning">
          {translate(
            "Record this only if the item works now. If the next handover finds a fault in it, that will be new, and dated to the present shift."
          )}
        </p>
      }
      <FormButtons label={translate("Record it")} on.cancel={on.close()}/>
    </form>
  </FormDialog>
}
