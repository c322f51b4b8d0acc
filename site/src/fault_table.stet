// A table of faults to sort, search and filter.
import fields
import messages { translate }
import extra/data_table { Column, column }
import ../../src/faults { Fault }
import ./fault_parts { RepairText, Symptom, outcome_name, shifts_text }
import ./items { Picture, item_name }
import ./repair_button { RepairButton, RepairJob, TakeBackButton }
import ./times { day_and_time }
import ./verdicts { OriginText, VerdictBadge, origin_lines }

// What the table sorts and searches, in the reader's language.
data Row {
  item: Text,
  crossing: Text,
  note: Text,
  shifts: Int,
  reported: Moment,
  origin: Text,
  outcome: Text,
  fault: Fault,
}

Row is fields.Fields

fn Row.new(fault: Fault) -> Row {
  Row {
    item: item_name(fault.item),
    crossing: fault.crossing,
    note: fault.note,
    shifts: fault.shifts,
    reported: fault.origin.reported,
    origin: origin_lines(fault.origin).join(" "),
    outcome: outcome_name(fault.outcome),
    fault,
  }
}

fn row_id(row: Row) -> Text {
  "{row.fault.latest.crossing_id}/{row.fault.item.id}/{row.fault.origin.number}"
}

// `filter_by` is a column for the crossing or the outcome, whichever differs between the rows.
pub view FaultTable(
  list: List<Fault>,
  filter_by: Column,
  label: Str,
  empty: Str = "",
  has_toolbar: Bool = true,
) {
  live columns = [
    column("item", translate("Item")),
    filter_by,
    column("note", translate("Last report"), sortable: false, cell_class: "wrap"),
    column("shifts", translate("Lasted")),
    column("reported", translate("First reported"), cell_class: "wrap", also_shows: ["origin"]),
    data_table.actions_column(translate("Record a repair"), width: 170),
  ]
  live rows = list.map(fault => Row(fault))
  live table = data_table.table(@rows, row_id, @columns)

  if has_toolbar { <data_table.Toolbar table={@table}/> }
  <data_table.Table table={@table} label={label} empty={empty} class="small-pictures">
    view cell(row, field) { <Cell row={row} field={field}/> }
  </data_table.Table>
  if has_toolbar or @table.page_count > 1 { <data_table.Footer table={@table}/> }
}

view Cell(row: Row, field: Text) {
  live fault = row.fault
  live id = @fault.latest.crossing_id

  match field {
    "item" => <div class="item"><Picture kind={@fault.item.kind}/><strong>{row.item}</strong></div>
    "crossing" => <a class="crossing" href="/crossings/{@id}">{row.crossing}</a>
    "outcome" => {
      <div>
        <span class="badge outcome" class.danger={@fault.outcome == :open}>{row.outcome}</span>
        if @fault.repair is some(repair) { <RepairText repair={repair}/> }
      </div>
    }
    "note" => {
      <div class="last-report">
        <VerdictBadge verdict={@fault.line.verdict}/>
        <Symptom fault={@fault}/>
      </div>
    }
    "shifts" => <strong class="lasted">{shifts_text(row.shifts)}</strong>
    "reported" => {
      <div class="mark">
        <a href="/crossings/{@id}/handovers/{@fault.origin.number}">{day_and_time(row.reported)}</a>
        <OriginText origin={@fault.origin}/>
      </div>
    }
    else => {
      (item, sighting, permission) = (@fault.item, @fault.latest, @fault.permission)
      if @fault.repair is some(repair) {
        <TakeBackButton item={item} sighting={sighting} repair_id={repair.id} permission={permission}/>
      } else {
        job = RepairJob { item, sighting, is_waiting: @fault.outcome == :open }
        <RepairButton job={job} permission={permission}/>
      }
    }
  }
}
