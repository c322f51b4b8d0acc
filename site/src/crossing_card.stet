// One crossing at a glance.
import icons { Icon }
import messages { translate }
import ../../src/crossings { Overview, Standing }
import ./conditions { condition_name }
import ./duty_panel { DutyPanel }
import ./fault_parts { open_fault }
import ./items { Picture, item_name }
import ./notice_buttons { RaiseButton }
import ./verdicts { Stamp, verdict_name }

pub view CrossingCard(overview: Overview) {
  <li class="card crossing-card">
    <a class="nameboard" href="/crossings/{overview.id}">
      <div><h2>{overview.sign.name}</h2><small>{overview.sign.place}</small></div>
      <Icon name={icons.chevron_right} class="arrow"/>
    </a>
    <div class="stack contents">
      <ul class="shelf">
        for standing in overview.standings key standing.item.id { <ShelfItem standing={standing}/> }
      </ul>
      <DutyPanel id={overview.id} status={overview.status}/>
      <RaiseButton id={overview.id} status={overview.status} standings={overview.standings}/>
    </div>
  </li>
}

view ShelfItem(standing: Standing) {
  live name = item_name(standing.item)
  live problem = open_fault(standing)?.line.verdict
  live labels = [
    standing.notices.last()
      .map(notice => "{translate("Notice")} ({condition_name(notice.condition)})"),
    @problem.map(verdict => verdict_name(verdict)),
  ].filter_map(label => label)
  live title = if @labels.is_empty() { @name } else { "{@name}: {@labels.join(" · ")}" }

  <li data-tip={@title}>
    <Picture kind={standing.item.kind}/>
    if not standing.notices.is_empty() {
      <span class="stamp is-noticed"><Icon name={icons.bell}/></span>
    }
    if @problem is some(verdict) { <Stamp verdict={verdict}/> }
    <span class="sr-only">{@title}</span>
  </li>
}
