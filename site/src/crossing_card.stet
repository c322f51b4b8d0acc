// One crossing at a glance.
import icons { Icon }
import ../../src/crossings { Overview, Standing }
import ./duty_panel { DutyPanel }
import ./items { Picture, item_name }
import ./notice_buttons { RaiseButton }
import ./verdicts { Stamp, verdict_name }

pub view CrossingCard(overview: Overview) {
  <li class="card crossing-card">
    <a class="nameboard" href="/crossings/{overview.id}">
      <div><h2>{overview.sign.name}</h2><small>{overview.sign.place}</small></div>
      <Icon name={icons.chevron_right} class="arrow"/>
    </a>
    <div class="stack contents">
      <ul class="shelf">
        for standing in overview.standings key standing.item.id { <ShelfItem standing={standing}/> }
      </ul>
      <DutyPanel id={overview.id} status={overview.status}/>
      <RaiseButton id={overview.id} status={overview.status} standings={overview.standings}/>
    </div>
  </li>
}

view ShelfItem(standing: Standing) {
  live name = item_name(standing.item)
  live problem = if standing.fault?.outcome == :open { standing.fault?.line.verdict } else { none }
  live title = if @problem is some(verdict) { "{@name}: {verdict_name(verdict)}" } else { @name }

  <li data-tip={@title}>
    <Picture kind={standing.item.kind}/>
    if @problem is some(verdict) { <Stamp verdict={verdict}/> }
    <span class="sr-only">{@title}</span>
  </li>
}
