// A table of faults to sort, search and filter.
import fields
import messages { translate }
import extra/data_table { Column, column }
import ../../src/crossings { Standing }
import ../../src/faults { Fault }
import ../../src/notices { ShownNotice }
import ../../src/repairs { Permission }
import ./fault_parts { RepairText, Symptom, open_fault, outcome_name, shifts_text }
import ./items { Picture, item_name }
import ./notice_parts { NoticeBadge, NoticeText }
import ./repair_button { RepairButton, RepairJob, TakeBackButton, repair_job }
import ./times { day_and_time }
import ./verdicts { OriginText, VerdictBadge, origin_lines }

table Say                   | text: Literal? {
  waiting_since(time: Text) | `Waiting since {time}`
}

Say is translated

// A fault in the book, an item's open notices, or both. The fields before `fault` are what the
// table sorts and searches, in the reader's language.
pub data Row {
  item: Text,
  crossing: Text,
  note: Text,
  shifts: Int?,
  reported: Moment?,
  origin: Text,
  outcome: Text,
  fault: Fault?,
  notices: List<ShownNotice> = [],
  job: RepairJob,
  permission: Permission,
}

pub Row is fields.Fields

pub fn fault_row(fault: Fault) -> Row {
  Row {
    item: item_name(fault.item),
    crossing: fault.crossing,
    note: fault.note,
    shifts: fault.shifts,
    reported: fault.origin.reported,
    origin: origin_lines(fault.origin).join(" "),
    outcome: outcome_name(fault.outcome),
    job: RepairJob { item: fault.item, sighting: fault.latest, is_waiting: fault.outcome == :open },
    permission: fault.permission,
    fault,
  }
}

pub fn waiting_row(crossing: Str, standing: Standing) -> Row {
  fault = open_fault(standing)
  notice = standing.notices.last()
  Row {
    item: item_name(standing.item),
    crossing,
    note: [notice?.note, notice?.keeper, fault?.note].filter_map(words => words).join(" "),
    shifts: fault?.shifts,
    reported: if fault is some(open) {
      open.origin.reported
    } else {
      standing.notices.first()?.raised
    },
    origin: fault.map(open => origin_lines(open.origin).join(" ")) else "",
    outcome: outcome_name(:open),
    fault,
    notices: standing.notices,
    job: repair_job(standing),
    permission: standing.permission,
  }
}

fn row_id(row: Row) -> Text {
  "{row.job.sighting.crossing_id}/{row.job.item.id}/{row.fault?.origin.number else 0}"
}

// `filter_by` is a column for the crossing or the outcome, whichever differs between the rows.
pub view FaultTable(
  rows: List<Row>,
  filter_by: Column,
  label: Str,
  empty: Str = "",
  has_toolbar: Bool = true,
) {
  live columns = [
    column("item", translate("Item")),
    filter_by,
    column("note", translate("Last report"), sortable: false, cell_class: "wrap"),
    column("shifts", translate("Lasted")),
    column("reported", translate("First reported"), cell_class: "wrap", also_shows: ["origin"]),
    data_table.actions_column(translate("Record a repair"), width: 170),
  ]
  live table = data_table.table(rows, row_id, @columns)

  if has_toolbar { <data_table.Toolbar table={@table}/> }
  <data_table.Table table={@table} label={label} empty={empty} class="small-pictures">
    view cell(row, field) { <Cell row={row} field={field}/> }
  </data_table.Table>
  if has_toolbar or @table.page_count > 1 { <data_table.Footer table={@table}/> }
}

view Cell(row: Row, field: Text) {
  live job = row.job
  live id = @job.sighting.crossing_id

  match field {
    "item" => <div class="item"><Picture kind={@job.item.kind}/><strong>{row.item}</strong></div>
    "crossing" => <a class="crossing" href="/crossings/{@id}">{row.crossing}</a>
    "outcome" => {
      <div>
        <span class="badge outcome" class.danger={@job.is_waiting}>{row.outcome}</span>
        if row.fault?.repair is some(repair) { <RepairText repair={repair}/> }
      </div>
    }
    "note" => {
      <div>
        if row.notices.last() is some(notice) {
          <div class="last-report"><NoticeBadge/><NoticeText notice={notice}/></div>
        }
        if row.fault is some(fault) {
          <div class="last-report">
            <VerdictBadge verdict={fault.line.verdict}/>
            <Symptom fault={fault}/>
          </div>
        }
      </div>
    }
    "shifts" => {
      <strong class="lasted">
        {if row.shifts is some(count) { shifts_text(count) } else { translate("This shift") }}
      </strong>
    }
    "reported" => {
      <div class="mark">
        if row.notices.first() is some(notice) {
          <span class="waiting">{say(:waiting_since(day_and_time(notice.raised)))}</span>
        }
        if row.fault?.origin is some(origin) {
          <a href="/crossings/{@id}/handovers/{origin.number}">{day_and_time(origin.reported)}</a>
          <OriginText origin={origin}/>
        }
      </div>
    }
    else => {
      if row.fault?.repair is some(repair) {
        <TakeBackButton
          item={@job.item}
          sighting={@job.sighting}
          repair_id={repair.id}
          permission={row.permission}
        />
      } else {
        <RepairButton job={@job} permission={row.permission}/>
      }
    }
  }
}
