// A table of notices, each with how it ended.
import fields
import messages { translate }
import extra/data_table { column }
import ../../src/notices { Fate, ShownNotice }
import ./conditions { MarkText, mark_words }
import ./fault_parts {
  RepairText, Signature, outcome_name, remedy_name, repair_words, signature_words,
}
import ./items { Picture, item_name }

// What the table sorts and searches, in the reader's language.
data Row {
  item: Text,
  shift: Int,
  mark: Text,
  raised: Moment,
  signature: Text,
  fate: Text,
  ending: Text,
  notice: ShownNotice,
}

Row is fields.Fields

fn Row.new(notice: ShownNotice) -> Row {
  Row {
    item: item_name(notice.item),
    shift: notice.shift,
    mark: mark_words(notice.condition, notice.note),
    raised: notice.raised,
    signature: signature_words(notice.keeper, notice.raised),
    fate: fate_name(notice.fate),
    ending: match notice.fate {
      :cancelled(keeper, at) => signature_words(keeper, at)
      :repaired(repair) => repair_words(repair)
      else => ""
    },
    notice,
  }
}

fn row_id(row: Row) -> Text { "{row.shift}/{row.notice.number}" }

fn fate_name(fate: Fate) -> Text {
  match fate {
    :open => outcome_name(:open)
    :cancelled(_, _) => translate("Cancelled")
    :repaired(repair) => remedy_name(repair.remedy)
    :withdrawn => outcome_name(:withdrawn)
    :open_at_handover => translate("Still open at the handover")
  }
}

pub view NoticeTable(list: List<ShownNotice>, title: Str, is_one_shift: Bool = false) {
  live columns = [
    column("item", translate("Item"), cell_class: "wrap"),
    column("shift", translate("Shift"), hidden: is_one_shift),
    column("mark", translate("Notice"), sortable: false, cell_class: "wrap"),
    column("raised", translate("Raised"), cell_class: "wrap", searchable: false, also_shows: [
      "signature",
    ]),
    column("fate", translate("How it ended"), filter: true, cell_class: "wrap", also_shows: [
      "ending",
    ]),
  ]
  live rows = list.map(notice => Row(notice))
  live table = data_table.table(@rows, row_id, @columns)

  if list.is_empty() { return }
  <section class="stack notices">
    <h2>{title}</h2>
    if not is_one_shift { <data_table.Toolbar table={@table}/> }
    <data_table.Table table={@table} label={title} class="small-pictures">
      view cell(row, field) { <Cell row={row} field={field}/> }
    </data_table.Table>
    if @table.page_count > 1 or not is_one_shift { <data_table.Footer table={@table}/> }
  </section>
}

view Cell(row: Row, field: Text) {
  live notice = row.notice

  match field {
    "item" => <div class="noticed">
      <Picture kind={@notice.item.kind}/><strong>{row.item}</strong>
    </div>
    "shift" => "{row.shift}"
    "mark" => <MarkText condition={@notice.condition} note={@notice.note}/>
    "raised" => <div class="mark"><Signature name={@notice.keeper} at={row.raised}/></div>
    else => {
      <div class="mark">
        <span class="badge fate" class.danger={@notice.fate == :open}>{row.fate}</span>
        match @notice.fate {
          :cancelled(keeper, at) => <Signature name={keeper} at={at}/>
          :repaired(repair) => <RepairText repair={repair}/>
          else => {}
        }
      </div>
    }
  }
}
