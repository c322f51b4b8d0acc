// A table of notices, each with how it ended.
import fields
import messages { translate }
import extra/data_table { Column, column }
import ../../src/notices { Fate, ShownNotice }
import ./conditions { mark_phrase }
import ./fault_parts { outcome_name, remedy_name, repair_phrase, signature }
import ./items { item_name }
import ./phrases { Phrase, PhraseText }

type Heading = item | shift | mark | raised | fate

// This is all that a cell shows, and all that a search finds in it.
fn cell_phrase(notice: ShownNotice, heading: Heading) -> Phrase {
  match heading {
    :item => :pictured("noticed", item_name(notice.item), notice.item.kind)
    :shift => :words("{notice.shift}")
    :mark => mark_phrase(notice.condition, notice.note)
    :raised => :div("mark", [signature(notice.keeper, notice.raised)])
    :fate => fate_cell(notice.fate)
  }
}

fn fate_cell(fate: Fate) -> Phrase {
  class: HtmlName = if fate == :open { "badge fate danger" } else { "badge fate" }
  ending: Phrase = match fate {
    :cancelled(keeper, at) => signature(keeper, at)
    :repaired(repair) => repair_phrase(repair)
    else => :blank
  }

  :div("mark", [:label(class, fate_name(fate), none), ending])
}

fn fate_name(fate: Fate) -> Text {
  match fate {
    :open => outcome_name(:open)
    :cancelled(_, _) => translate("Cancelled")
    :repaired(repair) => remedy_name(repair.remedy)
    :withdrawn => outcome_name(:withdrawn)
    :open_at_handover => translate("Still open at the handover")
  }
}

// What a search reads. The table needs a field for each heading.
data Words { item: Text, shift: Text, mark: Text, raised: Text, fate: Text }

fn Words.new(notice: ShownNotice) -> Words {
  Words {
    item: cell_phrase(notice, :item).text(),
    shift: cell_phrase(notice, :shift).text(),
    mark: cell_phrase(notice, :mark).text(),
    raised: cell_phrase(notice, :raised).text(),
    fate: cell_phrase(notice, :fate).text(),
  }
}

// A column sorts and filters by the field that has its heading's name.
data Row { notice: ShownNotice, item: Text, shift: Int, raised: Moment, fate: Text, words: Words }

Row is fields.Fields

fn Row.new(notice: ShownNotice) -> Row {
  words = Words(notice)
  Row {
    notice,
    item: words.item,
    shift: notice.shift,
    raised: notice.raised,
    fate: fate_name(notice.fate),
    words,
  }
}

fn row_id(row: Row) -> Text { "{row.shift}/{row.notice.number}" }

fn column_for(heading: Heading, is_one_shift: Bool) -> Column {
  shown = match heading {
    :item => column("item", translate("Item"), cell_class: "wrap")
    :shift => column("shift", translate("Shift"), hidden: is_one_shift)
    :mark => column("mark", translate("Notice"), cell_class: "wrap", has_data: false)
    :raised => column("raised", translate("Raised"), cell_class: "wrap")
    :fate => column("fate", translate("How it ended"), filter: true, cell_class: "wrap")
  }

  Column { ..shown, searchable: false, also_shows: ["words.{heading.name}"] }
}

pub view NoticeTable(list: List<ShownNotice>, title: Str, is_one_shift: Bool = false) {
  live columns = Heading.all.map(heading => column_for(heading, is_one_shift))
  live rows = list.map(notice => Row(notice))
  live table = data_table.table(@rows, row_id, @columns)

  if list.is_empty() { return }
  <section class="stack notices">
    <h2>{title}</h2>
    if not is_one_shift { <data_table.Toolbar table={@table}/> }
    <data_table.Table table={@table} label={title} class="small-pictures">
      view cell(row, field) {
        heading = Heading.from_name(field) else panic("each column has a heading")
        <PhraseText phrase={cell_phrase(row.notice, heading)}/>
      }
    </data_table.Table>
    if @table.page_count > 1 or not is_one_shift { <data_table.Footer table={@table}/> }
  </section>
}
