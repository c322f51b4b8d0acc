// Says who has the hut, and offers the next step of a handover.
import avatar { Avatar }
import calls
import icons { Icon }
import messages { translate }
import router
import widgets/dialog
import ../../src/handovers { Progress, Side, Status }
import ./times { day_and_time }

table Say                             | text: Literal? {
  on_duty(name: Text)                 | `{name} is on duty`
  shift_began(shift: Int, time: Text) | `Shift {shift} began {time}`
  hand_over(name: Text)               | `Hand over to {name}`
  take_over(name: Text)               | `Take over from {name}`
  under_way(number: Int)              | `Handover {number} is under way`
}

Say is translated

pub view DutyPanel(id: Text, status: Status) {
  <div class="duty">
    if status.handover is some(progress) {
      <UnderWay id={id} status={status} progress={progress}/>
    } else if status.on_duty is some(name) {
      <OnDuty id={id} name={name} status={status}/>
    } else {
      <hgroup>
        <h3>{translate("Nobody is on duty yet")}</h3>
        <p>{translate("The inspector puts the first keeper on duty, under Set-up.")}</p>
      </hgroup>
    }
  </div>
}

view OnDuty(id: Text, name: Text, status: Status) {
  live decision = calls.deciding_on(status.duty)

  <hgroup>
    <h3>
      {if status.is_my_shift { translate("You're on duty") } else { say(:on_duty(name)) }}
    </h3>
    <p>{say(:shift_began(status.duty.shift, day_and_time(status.began)))}</p>
  </hgroup>
  if status.is_my_shift and status.may_begin_with.is_empty() {
    <p class="alert warning">{translate("Nobody can take over from you. Ask the inspector.")}</p>
  }
  for keeper in status.may_begin_with {
    <button
      class="primary"
      on.click={
        address: Href = "/crossings/{id}/handovers/{status.duty.shift}"
        await Server.handovers.begin(id, @decision.seen, keeper.id)
        router.push(address)
      }
    >
      {if status.is_my_shift { say(:hand_over(keeper.name)) } else { say(:take_over(name)) }}
    </button>
  }
}

view UnderWay(id: Text, status: Status, progress: Progress) {
  live number = status.duty.shift
  live my_side: Side? = [progress.outgoing, progress.incoming].first_where(side => side.is_me)

  <hgroup><h3>{say(:under_way(@number))}</h3></hgroup>
  <CallOffButton id={id} status={status} progress={progress}/>
  if @my_side is some(mine) {
    <a class="button primary" href="/crossings/{id}/handovers/{@number}">
      {if mine.has_saved { translate("See my list") } else { translate("Check the hut") }}
    </a>
  }
  <Sides progress={progress}/>
}

pub view Sides(progress: Progress) {
  <ul class="sides">
    <SideRow title={translate("Outgoing")} side={progress.outgoing}/>
    <SideRow title={translate("Incoming")} side={progress.incoming}/>
  </ul>
}

view SideRow(title: Str, side: Side) {
  <li>
    <Avatar name={side.bare_name}/>
    <div><strong>{side.name}</strong><small class="muted">{title}</small></div>
    if side.has_saved {
      <span class="badge success"><Icon name={icons.lock}/>{translate("List sealed")}</span>
    } else {
      <span class="badge">{translate("Still checking")}</span>
    }
  </li>
}

pub view CallOffButton(id: Text, status: Status, progress: Progress) {
  action call_off(handover_id: Text) {
    skip if running

    is_sure = await dialog.confirm(
      translate("Call off this handover?"),
      detail: translate(
        "Any list that has been saved is thrown away unread, and the same keeper stays on duty."
      ),
      accept: translate("Call it off"),
      decline: translate("Carry on"),
      is_destructive: true,
    )
    if is_sure { await Server.handovers.call_off(id, handover_id) }
  }

  if progress.may_call_off {
    <button class="ghost" on.click={call_off(progress.id)}>{translate("Call off")}</button>
  } else if status.needs_other_inspector {
    <small class="muted">{translate("Only another inspector can call this off.")}</small>
  }
}
