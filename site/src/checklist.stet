// A keeper's own list: the form, and what they've sealed.
import editing { Draft }
import icons { Icon }
import messages { translate }
import ../../src/equipment { Item }
import ../../src/lists { Checklist, Entry }
import ../../src/sorting { Condition }
import ./conditions { condition_name, condition_phrase, mark_phrase }
import ./items { Picture, item_name }
import ./phrases { PhraseText }

table Say                        | text: Literal? {
  marked(count: Int, total: Int) | `{count} of {total} marked`
  note_on(item: Text)            | `Note on {item}`
}

Say is translated

// What a keeper has entered over `saved`, which is blank unless they're correcting it.
data Unsaved { saved: Checklist, draft: Draft<List<Entry>> }

// By handover. These are only in memory, so they go when the page loads, as it does at a reload, at
// a sign-out, and when someone else signs in.
var unsaved_lists = Map<Text, Unsaved>()

// A first list is out of date once one has been sealed, as from another device.
fn left_unsaved(list: Checklist) -> Unsaved? {
  left = try @unsaved_lists.get(list.handover_id)
  if left.saved.is_saved == list.is_saved { left } else { none }
}

// Only what they changed goes back, so as not to undo a correction from another device.
fn put_back(edit draft: Draft<List<Entry>>, left: Unsaved) {
  for i, entry in left.draft {
    saved = left.saved.entries[i]
    if entry.condition.value() != saved.condition { draft[i].condition = entry.condition }
    if entry.note.text() != saved.note { draft[i].note = entry.note }
  }
}

pub view OwnList(id: Text, list: Checklist, items: List<Item>) {
  var is_correcting = list.is_saved and left_unsaved(list) is not none

  if list.is_saved and not @is_correcting {
    <SealedList list={list} items={items} on.correct={@is_correcting = true}/>
  } else {
    <ListForm id={id} list={list} items={items} on.close={@is_correcting = false}/>
  }
}

// Nothing starts out marked, so that each item has to be looked at. Neither Stet nor the browser
// may store any of it on the device, which the other keeper may pick up next.
view ListForm(id: Text, list: Checklist, items: List<Item>, on.close) {
  var left = left_unsaved(list)
  var draft =
    Draft.of(list.entries).preset((edit new) => if @left is some(left) { put_back(edit new, left) })
  live marked = @draft.count(entry => entry.condition.value() is not none)

  task remember {
    restart on @draft, list

    if @draft.value() == list.entries {
      @unsaved_lists.swap_remove(list.handover_id)
    } else {
      @unsaved_lists[list.handover_id] = Unsaved { saved: list, draft: @draft }
    }
  }

  fn close() {
    @unsaved_lists.swap_remove(list.handover_id)
    on.close()
  }

  <form
    autocomplete="off"
    data-never-store=""
    edits={edit @draft}
    key={list.handover_id}
    on.submit={
      await Server.lists.save(id, list.handover_id, form)
      close()
    }
  >
    <p class="muted">
      {translate(
        "Look at each item yourself. Nobody sees your list until both are saved, and then neither can be changed."
      )}
    </p>
    <div class="card checks">
      for i, item in items if i < @draft.size { <CheckRow item={item} entry={edit @draft[i]}/> }
    </div>
    <footer>
      <output>{say(:marked(@marked, @draft.size))}</output>
      if list.is_saved {
        <button type="button" on.click={close()}>{translate("Cancel")}</button>
      }
      <button class="primary"><Icon name={icons.lock}/>{translate("Save my list")}</button>
    </footer>
  </form>
}

// Arrow keys move among the radio buttons that share a name, so each item's have their own.
view CheckRow(item: Item, edit entry: Draft<Entry>) {
  live name = item_name(item)

  // A note that has been typed stays in view, since it will be saved.
  live has_note =
    @entry.condition.value() is some(:faulty | :missing) or not @entry.note.text().is_empty()

  <div class="check" role="radiogroup" aria-label={@name}>
    <div class="item"><Picture kind={item.kind}/><strong>{@name}</strong></div>
    <div class="choices">
      for condition in Condition.all {
        <label class="choice is-{condition.name}">
          <input
            type="radio"
            name="mark-{item.id}"
            aria-label="{@name}: {condition_name(condition)}"
            value={condition}
            checked={edit @entry.condition}
          />
          <PhraseText phrase={condition_phrase(condition)}/>
        </label>
      }
    </div>
    if @has_note {
      // Stet keeps other typing by itself, and would say that a note was lost, or quote it in the
      // next handover. It leaves a code's field alone.
      <div class="note">
        <input
          aria-label={say(:note_on(@name))}
          placeholder={translate("What did you find? (optional)")}
          autocomplete="one-time-code"
          value={edit @entry.note}
        />
      </div>
    }
  </div>
}

view SealedList(list: Checklist, items: List<Item>, on.correct) {
  <section class="card stack">
    <hgroup>
      <h2 tabindex="-1" autofocus>{translate("Your list is sealed")}</h2>
      <p>
        {translate(
          "Both lists will appear here as soon as the other keeper saves. Until then you can correct yours."
        )}
      </p>
    </hgroup>
    <ul class="list small-pictures sealed">
      for i, item in items {
        entry = list.entries.get(i) else continue
        condition = entry.condition else continue
        <li>
          <Picture kind={item.kind}/>
          <div>{item_name(item)}</div>
          <PhraseText phrase={mark_phrase(condition, entry.note)}/>
        </li>
      }
    </ul>
    <div><button on.click={on.correct()}>{translate("Correct my list")}</button></div>
  </section>
}
