// How things stand in one hut: who has it, and the state of each item.
import messages { translate }
import ../../src/crossings { Check, Standing }
import ../../src/faults { Fault }
import ../../src/handovers
import ./crossing_layout { CrossingLayout }
import ./duty_panel { DutyPanel }
import ./fault_parts { open_fault, remedy_name, repair_phrase, shifts_text, symptom_phrase }
import ./items { Picture, item_name }
import ./notice_buttons { CancelButton, RaiseButton }
import ./notice_parts { notice_badge, notice_phrase }
import ./phrases { PhraseText }
import ./repair_button { RepairButton, TakeBackButton, repair_job, why_no_repair, why_no_take_back }
import ./verdicts { origin_phrase, verdict_badge, verdict_name }

table Say                                | text: Literal? {
  verdict_at(number: Int, verdict: Text) | `Handover {number}: {verdict}`
}

Say is translated

view HutScreen(id: Text) at "/crossings/{id}" in CrossingLayout {
  live status = await Server.handovers.status(id)
  live standings = await Server.crossings.standings(id)
  live problems_first = @standings.sorted_by(
    standing => (standing.notices.is_empty(), not standing.is_waiting, standing.repair is none)
  )

  <div class="card stack">
    <DutyPanel id={id} status={@status}/>
    <RaiseButton id={id} status={@status} standings={@standings}/>
  </div>
  <ul class="tiles">
    for standing in @problems_first key standing.item.id {
      <ItemTile id={id} standing={standing} may_cancel={@status.may_raise_notice}/>
    }
  </ul>
}

view ItemTile(id: Text, standing: Standing, may_cancel: Bool) {
  <li class="card item-tile">
    <div class="title">
      <Picture kind={standing.item.kind}/>
      <h3>{item_name(standing.item)}</h3>
      <div class="badges"><Badges standing={standing}/></div>
    </div>
    if open_fault(standing) is some(fault) { <FaultDetails fault={fault}/> }
    if standing.repair is some(repair) {
      <div class="mark">
        if standing.is_waiting {
          <strong class="mended">{remedy_name(repair.remedy)}</strong>
        }
        <PhraseText phrase={repair_phrase(repair)}/>
      </div>
      <TakeBackButton
        item={standing.item}
        target={standing.target}
        repair_id={repair.id}
        permission={standing.may_take_back}
      />
      <PhraseText phrase={why_no_take_back(standing.may_take_back)}/>
    }
    for notice in standing.notices key notice.number {
      <div class="open-notice is-noticed">
        <PhraseText phrase={notice_phrase(notice)}/>
        if may_cancel { <CancelButton id={id} notice={notice}/> }
      </div>
    }
    if standing.is_waiting {
      <RepairButton job={repair_job(standing)} permission={standing.may_record}/>
      <PhraseText phrase={why_no_repair(standing.may_record)}/>
    }
    if not standing.recent.is_empty() { <Sleepers id={id} checks={standing.recent}/> }
  </li>
}

view Badges(standing: Standing) {
  if not standing.notices.is_empty() { <PhraseText phrase={notice_badge()}/> }
  if open_fault(standing) is some(fault) {
    <PhraseText phrase={verdict_badge(fault.line.verdict)}/>
  }
  if standing.is_waiting { return }
  if standing.repair is some(repair) {
    <span class="badge primary">{remedy_name(repair.remedy)}</span>
  } else if standing.recent.is_empty() {
    <span class="badge">{translate("Not checked yet")}</span>
  } else {
    <PhraseText phrase={verdict_badge(:good)}/>
  }
}

view FaultDetails(fault: Fault) {
  <div class="summary">
    <PhraseText phrase={symptom_phrase(fault)}/>
    <strong class="lasted">{shifts_text(fault.shifts)}</strong>
  </div>
  <PhraseText phrase={origin_phrase(fault.origin)}/>
}

// The latest handovers, drawn as the sleepers of a track. Each leads to its page in the book.
view Sleepers(id: Text, checks: List<Check>) {
  <div class="history">
    <small class="muted">{translate("Latest handovers")}</small>
    <div class="track">
      for check in checks {
        title = say(:verdict_at(check.number, verdict_name(check.verdict)))
        <a
          class="is-{check.verdict.name}"
          href="/crossings/{id}/handovers/{check.number}"
          data-tip={title}
        >
          <span class="sr-only">{title}</span>
        </a>
      }
    </div>
  </div>
}
