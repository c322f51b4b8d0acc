// How the keeper on duty raises a notice, and cancels one.
import icons { Icon }
import messages { translate }
import widgets/dialog
import widgets/toasts
import ../../src/crossings { Standing }
import ../../src/handovers { Status }
import ../../src/notices { ShownNotice }
import ../../src/sorting { Condition }
import ./conditions { condition_phrase }
import ./form_dialog { FormButtons, FormDialog }
import ./items { Picture, item_name }
import ./layout { Field }
import ./phrases { PhraseText }
import ./times { day_and_time }

table Say                        | text: Literal? {
  cancel(item: Text, time: Text) | `Cancel the notice: {item}, {time}`
}

Say is translated

// The dialog stays if a handover begins, so that the keeper is told why their notice is refused.
pub view RaiseButton(id: Text, status: Status, standings: List<Standing>) {
  var is_raising = false

  if status.may_raise_notice {
    <button class="raise" on.click={@is_raising = true}>
      <Icon name={icons.bell}/>
      {translate("Report a fault")}
    </button>
  }
  if @is_raising {
    <RaiseDialog id={id} standings={standings} on.close={@is_raising = false}/>
  }
}

view RaiseDialog(id: Text, standings: List<Standing>, on.close) {
  <FormDialog title={translate("Report a fault")} on.close={on.close()}>
    // allow(unchecked-edit): this adds a notice, and its values only name the choices.
    <form
      on.submit={
        await Server.notices.raise(id, form)
        toasts.show(translate("The notice is in the book."), kind: :success)
        on.close()
      }
    >
      <fieldset>
        <legend>{translate("Which item?")}</legend>
        <div class="pairs small-pictures">
          for standing in standings key standing.item.id {
            <label class="choice item">
              <input type="radio" name="item_id" value="{standing.item.id}" required/>
              <Picture kind={standing.item.kind}/>
              {item_name(standing.item)}
            </label>
          }
        </div>
      </fieldset>
      <fieldset>
        <legend>{translate("What's wrong?")}</legend>
        <div class="pairs">
          for condition in Condition.all if condition != :good {
            <label class="choice is-{condition.name}">
              <input type="radio" name="condition" value={condition.name} required/>
              <PhraseText phrase={condition_phrase(condition)}/>
            </label>
          }
        </div>
      </fieldset>
      <Field label={translate("Note (optional)")} name="note" autocomplete="off"/>
      <FormButtons label={translate("Raise the notice")} on.cancel={on.close()}/>
    </form>
  </FormDialog>
}

pub view CancelButton(id: Text, notice: ShownNotice) {
  live title = say(:cancel(item_name(notice.item), day_and_time(notice.raised)))

  action cancel(seen: ShownNotice) {
    skip if running

    is_sure = await dialog.confirm(
      @title,
      detail: translate("It stays in the book as cancelled, and doesn't count as a repair."),
      accept: translate("Cancel it"),
      decline: translate("Keep it"),
    )
    if is_sure { await Server.notices.cancel(id, seen.shift, seen.number) }
  }

  <button aria-label={@title} on.click={cancel(notice)}>{translate("Cancel")}</button>
}
