// A table of faults to sort, search and filter.
import fields
import messages { translate }
import extra/data_table { Column, column }
import ../../src/crossings { Standing }
import ../../src/faults { Fault }
import ../../src/notices { ShownNotice }
import ../../src/repairs { Permission }
import ./fault_parts {
  RepairText, Symptom, open_fault, outcome_name, repair_words, shifts_text, symptom_words,
}
import ./items { Picture, item_name }
import ./notice_parts { NoticeBadge, NoticeText, notice_words }
import ./repair_button {
  RepairButton, RepairJob, TakeBackButton, repair_job, why_no_repair, why_no_take_back,
}
import ./times { day_and_time }
import ./verdicts { OriginText, VerdictBadge, origin_lines, verdict_name }

table Say                   | text: Literal? {
  waiting_since(time: Text) | `Waiting since {time}`
}

Say is translated

// A fault in the book, an item's open notices, or both. The fields before `fault` are what the
// table sorts and searches, in the reader's language, so they have all the words that `Cell` shows.
pub data Row {
  item: Text,
  crossing: Text,
  outcome: Text,
  repair: Text,
  last_report: Text,
  shifts: Int?,
  lasted: Text,
  reported: Moment?,
  first_report: Text,
  why_no_button: Text?,
  fault: Fault?,
  notices: List<ShownNotice>,
  job: RepairJob,
  permission: Permission,
}

pub Row is fields.Fields

fn Row.new(
  crossing: Str,
  take fault: Fault?,
  notices: List<ShownNotice>,
  job: RepairJob,
  permission: Permission,
) -> Row {
  Row {
    item: item_name(job.item),
    crossing,
    outcome: outcome_name(fault?.outcome else :open),
    repair: fault?.repair.map(done => repair_words(done)) else "",
    last_report: last_report_words(fault, notices),
    shifts: fault?.shifts,
    lasted: if fault is some(found) { shifts_text(found.shifts) } else { translate("This shift") },
    reported: if fault is some(found) { found.origin.reported } else { notices.first()?.raised },
    first_report: first_report_words(fault, notices),
    why_no_button: if fault?.repair is none {
      why_no_repair(job, permission)
    } else {
      why_no_take_back(permission)
    },
    fault,
    notices,
    job,
    permission,
  }
}

fn last_report_words(fault: Fault?, notices: [ShownNotice]) -> Text {
  noticed = notices.last().map(notice => "{translate("Notice")} {notice_words(notice)}") else ""
  found = fault else return noticed
  "{noticed} {verdict_name(found.line.verdict)} {symptom_words(found)}"
}

fn first_report_words(fault: Fault?, notices: [ShownNotice]) -> Text {
  waiting = notices.first().map(notice => say(:waiting_since(day_and_time(notice.raised)))) else ""
  origin = fault?.origin else return waiting
  "{waiting} {day_and_time(origin.reported)} {origin_lines(origin).join(" ")}"
}

pub fn fault_row(fault: Fault) -> Row {
  job = RepairJob { item: fault.item, sighting: fault.latest, is_waiting: fault.outcome == :open }
  Row(fault.crossing, fault, [], job, fault.permission)
}

pub fn waiting_row(crossing: Str, standing: Standing) -> Row {
  Row(crossing, open_fault(standing), standing.notices, repair_job(standing), standing.permission)
}

fn row_id(row: Row) -> Text {
  "{row.job.sighting.crossing_id}/{row.job.item.id}/{row.fault?.origin.number else 0}"
}

// `filter_by` is a column for the crossing or the outcome, whichever differs between the rows.
pub view FaultTable(
  rows: List<Row>,
  filter_by: Column,
  label: Str,
  empty: Str = "",
  has_toolbar: Bool = true,
) {
  live columns = [
    column("item", translate("Item"), also_shows: ["why_no_button"]),
    filter_by,
    column("last_report", translate("Last report"), sortable: false, cell_class: "wrap"),
    column("shifts", translate("Lasted"), searchable: false, also_shows: ["lasted"]),
    column(
      "reported",
      translate("First reported"),
      cell_class: "wrap",
      searchable: false,
      also_shows: ["first_report"],
    ),
    data_table.actions_column(translate("Record a repair"), width: 170),
  ]
  live table = data_table.table(rows, row_id, @columns)

  if has_toolbar { <data_table.Toolbar table={@table}/> }
  <data_table.Table table={@table} label={label} empty={empty} class="small-pictures">
    view cell(row, field) { <Cell row={row} field={field}/> }
  </data_table.Table>
  if has_toolbar or @table.page_count > 1 { <data_table.Footer table={@table}/> }
}

view Cell(row: Row, field: Text) {
  live job = row.job
  live id = @job.sighting.crossing_id

  match field {
    "item" => <div class="item"><Picture kind={@job.item.kind}/><strong>{row.item}</strong></div>
    "crossing" => <a class="crossing" href="/crossings/{@id}">{row.crossing}</a>
    "outcome" => {
      <div>
        <span class="badge outcome" class.danger={@job.is_waiting}>{row.outcome}</span>
        if row.fault?.repair is some(repair) { <RepairText repair={repair}/> }
      </div>
    }
    "last_report" => {
      <div>
        if row.notices.last() is some(notice) {
          <div class="last-report"><NoticeBadge/><NoticeText notice={notice}/></div>
        }
        if row.fault is some(fault) {
          <div class="last-report">
            <VerdictBadge verdict={fault.line.verdict}/>
            <Symptom fault={fault}/>
          </div>
        }
      </div>
    }
    "shifts" => <strong class="lasted">{row.lasted}</strong>
    "reported" => {
      <div class="mark">
        if row.notices.first() is some(notice) {
          <span class="waiting">{say(:waiting_since(day_and_time(notice.raised)))}</span>
        }
        if row.fault?.origin is some(origin) {
          <a href="/crossings/{@id}/handovers/{origin.number}">{day_and_time(origin.reported)}</a>
          <OriginText origin={origin}/>
        }
      </div>
    }
    else => {
      if row.fault?.repair is some(repair) {
        <TakeBackButton
          item={@job.item}
          sighting={@job.sighting}
          repair_id={repair.id}
          permission={row.permission}
        />
      } else {
        <RepairButton job={@job} permission={row.permission}/>
      }
    }
  }
}
