// A finished handover: the two lists side by side, with the problems sorted.
import messages { translate }
import ../../src/reports { Finding, Report }
import ../../src/sorting { Mark, Verdict }
import ./conditions { mark_phrase }
import ./items { Picture, item_name }
import ./notice_parts { notice_badge, notice_phrase }
import ./phrases { PhraseText }
import ./verdicts { Stamp, display_order, origin_phrase, verdict_name }

fn meaning(verdict: Verdict) -> Text {
  match verdict {
    :new =>
      translate("These were good or repaired, and went wrong during the shift that ended here.")
    :disputed =>
      translate("The two lists differ. These go to the inspector, and this shift isn't blamed.")
    :inherited =>
      translate("These weren't known to be good when this shift began, so it isn't blamed.")
    :good => translate("Both keepers found these in order.")
  }
}

pub view Comparison(report: Report) {
  <dl class="stats tally">
    for verdict in display_order {
      <div>
        <dt>{verdict_name(verdict)}</dt>
        <dd>"{report.findings.count(finding => finding.line.verdict == verdict)}"</dd>
      </div>
    }
  </dl>
  for verdict in display_order { <Group report={report} verdict={verdict}/> }
}

view Group(report: Report, verdict: Verdict) {
  live findings = report.findings.filter(finding => finding.line.verdict == verdict)

  if @findings.is_empty() { return }
  <section class="card group is-{verdict.name}">
    <header>
      <Stamp verdict={verdict}/>
      <hgroup><h2>{verdict_name(verdict)}</h2><p>{meaning(verdict)}</p></hgroup>
    </header>
    <ul class.small-pictures={verdict == :good}>
      for finding in @findings key finding.item.id {
        <FindingRow report={report} finding={finding}/>
      }
    </ul>
  </section>
}

view FindingRow(report: Report, finding: Finding) {
  live line = finding.line
  live open_notices = report.notices.filter(
    notice => notice.item.id == finding.item.id and notice.fate == :open_at_handover
  )
  live has_more_to_say = @line.verdict != :good
    or not @open_notices.is_empty()
    or not (@line.outgoing.note.is_blank() and @line.incoming.note.is_blank())

  <li class.detailed={@has_more_to_say}>
    <div class="item">
      <Picture kind={finding.item.kind}/>
      <div>
        <strong>{item_name(finding.item)}</strong>
        if finding.origin is some(origin) { <PhraseText phrase={origin_phrase(origin)}/> }
      </div>
    </div>
    if @has_more_to_say {
      <dl class="marks">
        <KeepersMark name={report.outgoing} mark={@line.outgoing}/>
        <KeepersMark name={report.incoming} mark={@line.incoming}/>
        for notice in @open_notices key notice.number {
          <div class="left-open">
            <dt><PhraseText phrase={notice_badge()}/></dt>
            <dd><PhraseText phrase={notice_phrase(notice)}/></dd>
          </div>
        }
      </dl>
    }
  </li>
}

view KeepersMark(name: Str, mark: Mark) {
  <div>
    <dt><small class="muted">{name}</small></dt>
    <dd><PhraseText phrase={mark_phrase(mark.condition, mark.note)}/></dd>
  </div>
}
