// The rules for a crossing's sign, equipment and postings.
part of rules

pub fn keep_for_crossings(before: State, after: State, edit tx: Tx) {
  by_inspector = after.crossings.all_changes(before.crossings, (id, _, _) => {
    may_inspect(before, id, tx.user_id, is_inspector(tx))
  })

  kept_by_inspector = tx.keeps_rule("only an inspector sets up a crossing", by_inspector)
  proved require kept_by_inspector

  same_items = after.crossings.all_changes(before.crossings, (_, old_crossing, new_crossing) => {
    keeps_items(old_crossing, new_crossing)
  })

  kept_same_items = tx.keeps_rule("an item is never renamed, removed or brought back", same_items)
  proved require kept_same_items

  equipped = after.crossings.all_new_values(
    before.crossings,
    crossing => crossing.items,
    items => has_item_in_use(items),
  )
  kept_equipped = tx.keeps_rule("a hut keeps at least one item", equipped)
  proved require kept_equipped

  same_hut = after.crossings.all_changes(before.crossings, (id, old_crossing, new_crossing) => {
    leaves_handovers_hut(before.shifts.get(id), old_crossing, new_crossing)
  })

  kept_same_hut = tx.keeps_rule("the equipment is fixed during a handover", same_hut)
  proved require kept_same_hut

  still_posted = after.crossings.all_changes(before.crossings, (id, old_crossing, new_crossing) => {
    keeps_busy_keepers(old_crossing, new_crossing, after.shifts.get(id))
  })

  kept_still_posted =
    tx.keeps_rule("a keeper who's on duty or taking over stays posted", still_posted)
  proved require kept_still_posted
}

// The book's pages refer to an item by its id, which is its position. So items are only added at
// the end or withdrawn, and a crossing is never removed.
fn keeps_items(old_crossing: Crossing?, new_crossing: Crossing?) -> Bool {
  later = (new_crossing else return false).items
  earlier: List<Item> = old_crossing?.items else []
  if later.size < earlier.size { return false }
  every position in 0..later.size {
    if earlier.get(position) is some(item) {
      later[position] == item or later[position] == Item { ..item, is_withdrawn: true }
    } else {
      later[position].id == position
    }
  }
}

fn has_item_in_use(items: [Item]) -> Bool { items.any(item => not item.is_withdrawn) }

fn leaves_handovers_hut(shift: Shift?, old_crossing: Crossing?, new_crossing: Crossing?) -> Bool {
  shift?.handover is none or new_crossing?.items == old_crossing?.items
}

// Whoever is on duty or taking over has to be able to see the crossing.
fn keeps_busy_keepers(old_crossing: Crossing?, new_crossing: Crossing?, current: Shift?) -> Bool {
  (some(earlier), some(later), some(shift)) = (old_crossing, new_crossing, current) else return true
  earlier.keeper_ids.all(keeper_id => {
    is_busy = shift.keeper_ids.last() == keeper_id or shift.handover?.pair.incoming_id == keeper_id
    later.keeper_ids.has(keeper_id) or not is_busy
  })
}
