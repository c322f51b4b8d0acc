// The rules for names, and for the profiles that give their owners' addresses.
part of rules

pub fn keep_for_names(before: State, after: State, edit tx: Tx) {
  own_name =
    is_inspector(tx) or after.names.all_changes(before.names, (id, _, _) => id == tx.user_id)
  kept_own_name = tx.keeps_rule("only an inspector can set someone else's name", own_name)
  proved require kept_own_name

  by_manager = after.names.all_changes(before.names, (id, old_name, new_name) => {
    is_changed_by_right(before, tx, id, old_name, new_name)
  })

  kept_by_manager =
    tx.keeps_rule("a name is changed only by its owner, or one who may manage them", by_manager)
  proved require kept_by_manager

  old_names = after.names.all_changes(before.names, (id, old_name, new_name) => {
    keeps_old_name(before, after, tx.members.get(id), id, old_name, new_name)
  })
    and after.former_names.all_changes(before.former_names, (key, old_name, new_name) => {
      is_just_replaced(before, key.0, key.1, old_name, new_name)
    })
    and after.renames >= before.renames
  kept_old_names =
    tx.keeps_rule("a name that's replaced is kept for what was written with it", old_names)
  proved require kept_old_names

  // These two aren't on the types, since an earlier release may have saved names that break them.
  no_address = after.names.all_changes(before.names, (_, old_name, new_name) => {
    adds_no_address(old_name, new_name)
  })

  kept_no_address = tx.keeps_rule("a new name can't pass for an address", no_address)
  proved require kept_no_address

  visible = after.names.all_changes(before.names, (_, old_name, new_name) => {
    is_old_or_visible(old_name, new_name else return true)
  })
    and after.crossings.all_changes(before.crossings, (_, old_crossing, new_crossing) => {
      is_old_or_visible(old_crossing?.sign.name, new_crossing?.sign.name else return true)
    })

  kept_visible = tx.keeps_rule("a new name has a letter or digit that can be seen", visible)
  proved require kept_visible

  true_profiles = after.profiles.all_changes(before.profiles, (id, _, profile) => {
    is_true_copy(profile, tx.members.get(id))
  })

  kept_true_profiles = tx.keeps_rule("a profile is a true copy of its account", true_profiles)
  proved require kept_true_profiles
}

fn is_changed_by_right(before: State, tx: Tx, id: Str, old_name: Text?, new_name: Text?) -> Bool {
  old_name is none
    or old_name == new_name
    or id == tx.user_id
    or may_manage(before, tx.members.get(id), id, tx.user_id, tx.role)
}

// An inspector manages keepers, and an admin everyone, but not the two keepers of a handover that
// ends their own shift. An account that's gone was an invitation, which has been withdrawn.
pub fn may_manage(
  before: State,
  account: Member?,
  member_id: Str,
  user_id: Str,
  rank: Int,
) -> Bool {
  member = account else return rank >= Role.inspector.rank()
  is_above = member.role < rank or (member.role == rank and rank >= Role.admin.rank())
  is_above and before.shifts.all().to_list().all(((id, shift)) => {
    not (shift.handover is some(open) and takes_part(open.pair, member_id))
      or may_inspect(before, id, user_id, true)
  })
}

fn keeps_old_name(
  before: State,
  after: State,
  account: Member?,
  id: Str,
  old_name: Text?,
  new_name: Text?,
) -> Bool {
  old_name is none
    or old_name == new_name
    or is_on_no_record(account, new_name is not none)
    or (after.former_names.get((id, before.renames)) == old_name and after.renames > before.renames)
}

// They're only invited, or their invitation is being withdrawn along with their name.
fn is_on_no_record(account: Member?, keeps_a_name: Bool) -> Bool {
  if account is some(member) { member.invited } else { not keeps_a_name }
}

// A former name is only ever added, and is the one that its owner had until this change.
fn is_just_replaced(
  before: State,
  id: Str,
  renames: Int,
  old_name: Text?,
  new_name: Text?,
) -> Bool {
  old_name is none and renames == before.renames and new_name == before.names.get(id)
}

fn adds_no_address(old_name: Text?, new_name: Text?) -> Bool {
  name = new_name else return true
  old_name == name or not name.has('@')
}

fn is_old_or_visible(old_name: Text?, name: Str) -> Bool { old_name == name or can_be_seen(name) }

fn is_true_copy(profile: Profile?, account: Member?) -> Bool {
  profile?.email == account?.name
    and profile?.role == account?.role
    and profile?.is_disabled == account?.disabled
}
