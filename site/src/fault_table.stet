// A table of faults to sort, search and filter.
import fields
import messages { translate }
import extra/data_table { Column, column }
import ../../src/crossings { Standing }
import ../../src/faults { Fault }
import ../../src/notices { ShownNotice }
import ../../src/repairs { Permission }
import ./fault_parts { open_fault, outcome_name, repair_phrase, shifts_text, symptom_phrase }
import ./items { item_name }
import ./notice_parts { notice_badge, notice_phrase }
import ./phrases { Phrase, PhraseText }
import ./repair_button {
  RepairButton, RepairJob, TakeBackButton, repair_job, why_no_repair, why_no_take_back,
}
import ./times { day_and_time }
import ./verdicts { origin_phrase, verdict_badge }

table Say                   | text: Literal? {
  waiting_since(time: Text) | `Waiting since {time}`
}

Say is translated

// What one row is about: a fault in the book, an item's open notices, or both.
pub data Problem {
  crossing: Text,
  fault: Fault?,
  notices: List<ShownNotice>,
  job: RepairJob,
  may_record: Permission,
}

pub fn Problem.of_fault(fault: Fault) -> Problem {
  job = RepairJob { item: fault.item, target: fault.target, is_waiting: fault.outcome == :open }
  Problem { crossing: fault.crossing, fault, notices: [], job, may_record: fault.may_record }
}

pub fn Problem.of_waiting(crossing: Str, standing: Standing) -> Problem {
  Problem {
    crossing,
    fault: open_fault(standing),
    notices: standing.notices,
    job: repair_job(standing),
    may_record: standing.may_record,
  }
}

fn Problem.outcome_name(self) -> Text { outcome_name(@fault?.outcome else :open) }
fn Problem.crossing_id(self) -> Text { @job.target.crossing_id }

// ## The cells

type Heading = item | crossing | outcome | last_report | shifts | reported | actions

// This is all that a cell shows apart from a button, and all that a search finds in it.
fn cell_phrase(problem: Problem, heading: Heading) -> Phrase {
  Problem { crossing, fault, job, may_record, .. } = problem
  match heading {
    :item => :pictured("item", item_name(job.item), job.item.kind)
    :crossing => :link("crossing", crossing, "/crossings/{problem.crossing_id()}")
    :outcome => outcome_cell(problem)
    :last_report => last_report_cell(problem)
    :shifts =>
      :strong("lasted", fault.map(it => shifts_text(it.shifts)) else translate("This shift"))
    :reported => first_report_cell(problem)
    :actions if fault is some(mended) and mended.repair is not none =>
      why_no_take_back(mended.may_take_back)
    :actions => why_no_repair(may_record)
  }
}

fn outcome_cell(problem: Problem) -> Phrase {
  class: HtmlName = if problem.job.is_waiting { "badge outcome danger" } else { "badge outcome" }
  repair = problem.fault?.repair.map(done => repair_phrase(done)) else :blank
  :div(none, [:label(class, problem.outcome_name(), none), repair])
}

fn last_report_cell(problem: Problem) -> Phrase {
  var reports = List<Phrase>()
  if problem.notices.last() is some(notice) {
    reports.push(:div("last-report", [notice_badge(), notice_phrase(notice)]))
  }

  if problem.fault is some(fault) {
    reports.push(:div("last-report", [verdict_badge(fault.line.verdict), symptom_phrase(fault)]))
  }

  :div(none, reports)
}

fn first_report_cell(problem: Problem) -> Phrase {
  var lines = List<Phrase>()
  if problem.notices.first() is some(notice) {
    lines.push(:label("waiting", say(:waiting_since(day_and_time(notice.raised))), none))
  }

  if problem.fault?.origin is some(origin) {
    page: Href = "/crossings/{problem.crossing_id()}/handovers/{origin.number}"
    lines.push(:link(none, day_and_time(origin.reported), page))
    lines.push(origin_phrase(origin))
  }

  :div("mark", lines)
}

view Button(problem: Problem) {
  live job = problem.job

  if problem.fault is some(mended) and mended.repair is some(repair) {
    <TakeBackButton
      item={@job.item}
      target={@job.target}
      repair_id={repair.id}
      permission={mended.may_take_back}
    />
  } else {
    <RepairButton job={@job} permission={problem.may_record}/>
  }
}

// ## The table

// What a search reads. The table needs a field for each heading.
data Words {
  item: Text,
  crossing: Text,
  outcome: Text,
  last_report: Text,
  shifts: Text,
  reported: Text,
  actions: Text,
}

fn Words.new(problem: Problem) -> Words {
  Words {
    item: cell_phrase(problem, :item).text(),
    crossing: cell_phrase(problem, :crossing).text(),
    outcome: cell_phrase(problem, :outcome).text(),
    last_report: cell_phrase(problem, :last_report).text(),
    shifts: cell_phrase(problem, :shifts).text(),
    reported: cell_phrase(problem, :reported).text(),
    actions: cell_phrase(problem, :actions).text(),
  }
}

// A column sorts and filters by the field that has its heading's name.
data Row {
  problem: Problem,
  item: Text,
  crossing: Text,
  outcome: Text,
  shifts: Int?,
  reported: Moment?,
  words: Words,
}

Row is fields.Fields

fn Row.new(problem: Problem) -> Row {
  Problem { crossing, fault, notices, .. } = problem
  words = Words(problem)
  Row {
    problem,
    item: words.item,
    crossing,
    outcome: problem.outcome_name(),
    shifts: fault?.shifts,
    reported: if fault is some(found) { found.origin.reported } else { notices.first()?.raised },
    words,
  }
}

fn row_id(row: Row) -> Text {
  Problem { fault, job, .. } = row.problem
  "{row.problem.crossing_id()}/{job.item.id}/{fault?.origin.number else 0}"
}

fn column_for(heading: Heading) -> Column {
  shown = match heading {
    :item => column("item", translate("Item"))
    :crossing => column("crossing", translate("Crossing"), filter: true)
    :outcome => column("outcome", translate("Outcome"), filter: true, cell_class: "wrap")
    :last_report =>
      column("last_report", translate("Last report"), cell_class: "wrap", has_data: false)
    :shifts => column("shifts", translate("Lasted"))
    :reported => column("reported", translate("First reported"), cell_class: "wrap")
    :actions => data_table.actions_column(translate("Record a repair"), width: 170)
  }

  Column { ..shown, searchable: false, also_shows: ["words.{heading.name}"] }
}

// What differs between the rows, and so has a column and a filter.
pub type Filter = crossing | outcome

pub view FaultTable(
  problems: List<Problem>,
  filter_by: Filter,
  label: Str,
  empty: Str = "",
  has_toolbar: Bool = true,
) {
  live left_out: Heading = if filter_by == :crossing { :outcome } else { :crossing }
  live columns = Heading.all.filter(it => it != @left_out).map(heading => column_for(heading))
  live rows = problems.map(problem => Row(problem))
  live table = data_table.table(@rows, row_id, @columns)

  if has_toolbar { <data_table.Toolbar table={@table}/> }
  <data_table.Table table={@table} label={label} empty={empty} class="small-pictures">
    view cell(row, field) {
      heading = Heading.from_name(field) else panic("each column has a heading")
      <PhraseText phrase={cell_phrase(row.problem, heading)}/>
      if heading == :actions { <Button problem={row.problem}/> }
    }
  </data_table.Table>
  if has_toolbar or @table.page_count > 1 { <data_table.Footer table={@table}/> }
}
