// A crossing's book. Each handover is a row and each item a column, so a fault runs up the page.
import icons { Icon }
import messages { translate }
import extra/data_table { Column, Query, column }
import ../../src/equipment { Item }
import ../../src/reports { ItemResult, Summary }
import ./crossing_layout { CrossingLayout }
import ./fault_parts { remedy_name }
import ./items { Picture, item_name }
import ./times { day_and_time }
import ./verdicts { Stamp, display_order, verdict_name }

table Say               | text: Literal? {
  handover(number: Int) | `Handover {number}`
}

Say is translated

view BookScreen(
  id: Text,
  edit page: Int = 1,
  edit page_size: Int = 25,
) at "/crossings/{id}/book" in CrossingLayout {
  live found = await Server.reports.page(id, Query { page: @page, page_size: @page_size })
  live query = Query { page: @page, page_size: @page_size }
  live shown_items = items_in(@found.rows)
  live columns = [
    column("finished", translate("Handover"), sortable: false),
    column("outgoing", translate("Outgoing"), sortable: false, cell_class: "wide-only wrap"),
    column("incoming", translate("Incoming"), sortable: false, cell_class: "wide-only wrap"),
  ] + @shown_items.map(item => column("{item.id}", item_name(item), has_data: false))
  live table = data_table.table(
    @found.rows,
    report => "{report.number}",
    @columns,
    @query,
    server_total: @found.total,
    on.query: (@page, @page_size) = (value.page, value.page_size),
  )

  <Legend/>
  <data_table.Table
    table={@table}
    label={translate("Book")}
    empty={translate("The first handover will be written here.")}
    cards={false}
    class="book"
  >
    view header(_index, heading) { <Heading heading={heading} items={@shown_items}/> }
    view cell(report, field) { <Cell id={id} report={report} field={field}/> }
  </data_table.Table>
  <data_table.Footer table={@table}/>
}

// A withdrawn item has a column only on the pages where it was still checked.
fn items_in(page: [Summary]) -> List<Item> {
  results = page.flat_map(report => report.results)
  Map.of(results, found => (found.item.id, found.item)).values().sorted_by(item => item.id)
}

// A phone has room for an item's picture, so it names only those that have a label.
view Heading(heading: Column, items: List<Item>) {
  if items.first_where(item => "{item.id}" == heading.field) is some(item) {
    <th scope="col" aria-label={heading.label}>
      <div class="item-heading">
        <Picture kind={item.kind}/>
        <span class.wide-only={item.label.is_blank()}>{heading.label}</span>
      </div>
    </th>
  } else {
    <th scope="col" class={heading.cell_class}>{heading.label}</th>
  }
}

view Cell(id: Text, report: Summary, field: Text) {
  match field {
    "finished" => {
      <div class="mark">
        <a class="row-link" href="/crossings/{id}/handovers/{report.number}">
          {say(:handover(report.number))}
        </a>
        <small class="muted">{day_and_time(report.finished)}</small>
      </div>
    }
    "outgoing" => <span class="outgoing">{report.outgoing}</span>
    "incoming" => <span class="incoming">{report.incoming}</span>
    else => {
      if report.results.first_where(it => "{it.item.id}" == field) is some(finding) {
        <Entry finding={finding}/>
      }
    }
  }
}

view Entry(finding: ItemResult) {
  live name = item_name(finding.item)
  live verdict = verdict_name(finding.verdict)

  <span class="entry">
    <Stamp verdict={finding.verdict}/>
    <span class="sr-only">"{@name}: {@verdict}"</span>
    if finding.remedy is some(remedy) {
      <Icon name={icons.wrench}/>
      <span class="sr-only">"{@name}: {remedy_name(remedy)}"</span>
    }
  </span>
}

view Legend() {
  <div class="legend muted">
    for verdict in display_order {
      <span><Stamp verdict={verdict}/>{verdict_name(verdict)}</span>
    }
    <span><Icon name={icons.wrench}/>{translate("Then repaired or replaced")}</span>
  </div>
}
