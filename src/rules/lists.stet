// The rules for who saves a sealed list, and who throws it away. What's in it is under book.stet.
part of rules

pub fn keep_for_lists(before: State, after: State, edit tx: Tx) {
  own_list = after.sealed_lists.all_changes(before.sealed_lists, (id, _, list) => {
    is_own_list(after, id, list else return true, tx.user_id)
  })

  kept_own_list =
    tx.keeps_rule("only the two keepers save lists, and each saves their own", own_list)
  proved require kept_own_list

  others_list = after.sealed_lists.all_changes(before.sealed_lists, (id, list, _) => {
    may_give_up(before, after, id, list else return true, tx.user_id)
      or may_inspect(before, id, tx.user_id, is_inspector(tx))
  })

  kept_others_list = tx.keeps_rule("a keeper can't throw away the other's list", others_list)
  proved require kept_others_list
}

fn is_own_list(after: State, id: Str, list: Private<Marks>, user_id: Str) -> Bool {
  list.owner == user_id
    and after.shifts.get(id)?.handover is some(open)
    and takes_part(open.pair, user_id)
}

// The list is the user's own, or its handover has gone into the book.
fn may_give_up(before: State, after: State, id: Str, list: Private<Marks>, user_id: Str) -> Bool {
  list.owner == user_id
    or (before.shifts.get(id) is some(shift) and after.handovers.has((id, shift.number)))
}
