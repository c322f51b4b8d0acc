// How things stand in one hut: who has it, and the state of each item.
import messages { translate }
import ../../src/crossings { Check, Standing }
import ../../src/faults { Fault }
import ../../src/handovers
import ./crossing_layout { CrossingLayout }
import ./duty_panel { DutyPanel }
import ./fault_parts { RepairText, Symptom, outcome_name, shifts_text }
import ./items { Picture, item_name }
import ./repair_button { RepairButton }
import ./verdicts { OriginText, VerdictBadge, verdict_name }

table Say                                | text: Literal? {
  verdict_at(number: Int, verdict: Text) | `Handover {number}: {verdict}`
}

Say is translated

view HutScreen(id: Text) at "/crossings/{id}" in CrossingLayout {
  live status = await Server.handovers.status(id)
  live standings = await Server.crossings.standings(id)
  live problems_first =
    @standings.sorted_by(standing => (standing.fault?.outcome != :open, standing.fault is none))

  <div class="card"><DutyPanel id={id} status={@status}/></div>
  <ul class="tiles">
    for standing in @problems_first key standing.item.id { <ItemTile id={id} standing={standing}/> }
  </ul>
}

view ItemTile(id: Text, standing: Standing) {
  <li class="card item-tile">
    <div class="title">
      <Picture kind={standing.item.kind}/>
      <h3>{item_name(standing.item)}</h3>
      match standing.fault {
        some(fault) if fault.outcome == :open => <VerdictBadge verdict={fault.line.verdict}/>
        some(fault) => <span class="badge primary">{outcome_name(fault.outcome)}</span>
        none if standing.recent.is_empty() => <span class="badge">
          {translate("Not checked yet")}
        </span>
        none => <VerdictBadge verdict={:good}/>
      }
    </div>
    if standing.fault is some(fault) { <FaultDetails fault={fault}/> }
    if not standing.recent.is_empty() { <Sleepers id={id} checks={standing.recent}/> }
  </li>
}

view FaultDetails(fault: Fault) {
  if fault.repair is some(repair) {
    <RepairText repair={repair}/>
  } else {
    <div class="summary">
      <Symptom fault={fault}/>
      <strong class="lasted">{shifts_text(fault.shifts)}</strong>
    </div>
    <OriginText origin={fault.origin}/>
  }
  <RepairButton fault={fault}/>
}

// The latest handovers, drawn as the sleepers of a track. Each leads to its page in the book.
view Sleepers(id: Text, checks: List<Check>) {
  <div class="history">
    <small class="muted">{translate("Latest handovers")}</small>
    <div class="track">
      for check in checks {
        title = say(:verdict_at(check.number, verdict_name(check.verdict)))
        <a
          class="is-{check.verdict.name}"
          href="/crossings/{id}/handovers/{check.number}"
          data-tip={title}
        >
          <span class="sr-only">{title}</span>
        </a>
      }
    </div>
  </div>
}
