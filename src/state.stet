// What the server saves, and the rules that every change has to follow.
import server/members
import server/private_rows { Private }
import server/saved_state
import server/store
import ./blame
import ./book { Handover, Marks }
import ./crossing { Crossing, Shift }
import ./names { UserName, are_all_counted }
import ./notices { Notice }
import ./profiles { Profile }
import ./repairs { Repairs }
import ./roles { Role }
import ./rules
import ./sorting { Line }
import ./spelling { can_be_seen, name_key }

pub type State {
  // By user id. Other people are shown these, with an email address only if two are the same.
  pub names: store.Table<Text, UserName, store.InMemory, NameIndexes> = store.Table(),

  // How many names have been replaced. Each is kept, by user id and the last count at which it
  // held.
  pub renames: Int = 0,
  pub former_names: store.Table<(Text, Int), UserName, store.InMemory, FormerIndexes> =
    store.Table(),

  pub profiles: store.Table<Text, Profile> = store.Table(),    // by user id
  pub crossings: store.Table<Text, Crossing> = store.Table(),  // by id
  pub shifts: store.Table<Text, Shift> = store.Table(),        // each crossing's current one

  // The first list of a handover that's under way, by crossing. Its owner is its author.
  pub sealed_lists: store.Table<Text, Private<Marks>> = store.Table(),
  pub handovers: store.Table<(Text, Int), Handover> = store.Table(),  // by crossing and number

  // By crossing, the number of the handover that it follows, and item.
  pub repairs: store.Table<(Text, Int, Int), Repairs> = store.Table(),

  // By crossing, shift and the notice's number in that shift.
  pub notices: store.Table<(Text, Int, Int), Notice, store.InMemory, NoticeIndexes> = store.Table(),
}

pub State is store.Tables

pub data NameIndexes { compared: store.Index<Text> }

pub NameIndexes is store.Indexes<Text, UserName> {
  fn add_keys(edit self, _id: Text, name: UserName) { @compared.add(name_key(name)) }
}

pub data FormerIndexes { bearer: store.Index<(Text, Text)> }  // the name as compared, and user id

pub FormerIndexes is store.Indexes<(Text, Int), UserName> {
  fn add_keys(edit self, key: (Text, Int), name: UserName) { @bearer.add((name_key(name), key.0)) }
}

pub data NoticeIndexes { item: store.Index<(Text, Int, Int)> }  // crossing, shift and item

pub NoticeIndexes is store.Indexes<(Text, Int, Int), Notice> {
  fn add_keys(edit self, key: (Text, Int, Int), notice: Notice) {
    @item.add((key.0, key.1, notice.item_id))
  }
}

pub fn State.shift_at(self, crossing_id: Str) -> Shift {
  @shifts.get(crossing_id) else panic("a crossing is opened with its first shift")
}

pub fn State.line_at(self, crossing_id: Str, number: Int, item_id: Int) -> Line? {
  try @handovers.read((crossing_id, number), page => copy page.lines.get(item_id))
}

pub const database = saved_state.Database<State>.new()

// Users sign in with an email address that they've shown is theirs. Their session is in a cookie.
pub const store_options: saved_state.Options = saved_state.Options {
  members: members.Options {
    token_transport: :cookie,
    names: :confirmed_emails,
    top_role: Role.admin.rank(),  // This lets one admin remove another who has left.
  },
}

pub State is saved_state.Stored {
  keeps_members = true
  keeps_jobs = true
  staff_role = Role.inspector.rank()  // The lowest rank for an export that takes `Staff`.

  // This runs after every change. If a rule is broken, nothing is saved.
  fn rules(before: State, after: State, edit tx: saved_state.Tx) {
    State {
      names,
      renames,
      former_names,
      profiles,
      crossings,
      shifts,
      sealed_lists,
      handovers,
      repairs,
      notices,
    } = after

    is_inspector = tx.role >= Role.inspector.rank()

    only_own_name = names.all_changes(before.names, (member_id, _, _) => member_id == tx.user_id)
    kept_own_name =
      tx.keeps_rule("only an inspector can set someone else's name", only_own_name or is_inspector)
    proved require kept_own_name

    by_manager = names.all_changes(before.names, (member_id, old_name, new_name) => {
      old_name is none
        or old_name == new_name
        or member_id == tx.user_id
        or rules.may_manage(before, tx.members.get(member_id), member_id, tx.user_id, tx.role)
    })

    kept_managed =
      tx.keeps_rule("a name is changed only by its owner, or one who may manage them", by_manager)
    proved require kept_managed

    set_aside = names.all_changes(before.names, (member_id, old_name, new_name) => {
      old_name is none
        or old_name == new_name
        or rules.is_on_no_record(tx.members.get(member_id), new_name is not none)
        or (former_names.get((member_id, before.renames)) == old_name and renames > before.renames)
    })
      and former_names.all_changes(before.former_names, (key, old_name, new_name) => {
        old_name is none and key.1 == before.renames and new_name == before.names.get(key.0)
      })
      and renames >= before.renames

    kept_former =
      tx.keeps_rule("a name that's replaced is kept for what was written with it", set_aside)
    proved require kept_former

    // These two aren't on the types, since an earlier release may have saved names that break them.
    no_address = names.all_changes(before.names, (_, old_name, new_name) => {
      name = new_name else return true
      old_name == name or not name.has('@')
    })

    kept_plain = tx.keeps_rule("a new name can't pass for an address", no_address)
    proved require kept_plain

    all_seen = names.all_changes(before.names, (_, old_name, new_name) => {
      name = new_name else return true
      old_name == name or can_be_seen(name)
    })
      and crossings.all_changes(before.crossings, (_, old_crossing, new_crossing) => {
        name = new_crossing?.sign.name else return true
        old_crossing?.sign.name == name or can_be_seen(name)
      })

    kept_seen = tx.keeps_rule("a new name has a letter or digit that can be seen", all_seen)
    proved require kept_seen

    true_copies = profiles.all_changes(before.profiles, (member_id, _, profile) => {
      rules.is_true_copy(profile, tx.members.get(member_id))
    })

    kept_profiles = tx.keeps_rule("a profile is a true copy of its account", true_copies)
    proved require kept_profiles

    // ## Crossings

    // From here on, an inspector who's part of a crossing's shift counts as a keeper there.
    by_inspector = crossings.all_changes(before.crossings, (id, _, _) => {
      rules.may_inspect(before, id, tx.user_id, is_inspector)
    })

    kept_crossings = tx.keeps_rule("only an inspector sets up a crossing", by_inspector)
    proved require kept_crossings

    items_stay = crossings.all_changes(before.crossings, (_, old_crossing, new_crossing) => {
      rules.keeps_items(old_crossing, new_crossing)
    })

    kept_items = tx.keeps_rule("an item is never renamed, removed or brought back", items_stay)
    proved require kept_items

    not_bare = crossings.all_new_values(
      before.crossings,
      crossing => crossing.items,
      items => items.any(item => not item.is_withdrawn),
    )

    kept_equipped = tx.keeps_rule("a hut keeps at least one item", not_bare)
    proved require kept_equipped

    same_hut = crossings.all_changes(before.crossings, (id, old_crossing, new_crossing) => {
      before.shifts.get(id)?.handover is none or new_crossing?.items == old_crossing?.items
    })

    kept_hut = tx.keeps_rule("the equipment is fixed during a handover", same_hut)
    proved require kept_hut

    still_posted = crossings.all_changes(before.crossings, (id, old_crossing, new_crossing) => {
      rules.keeps_busy_keepers(old_crossing, new_crossing, shifts.get(id))
    })

    kept_posts = tx.keeps_rule("a keeper who's on duty or taking over stays posted", still_posted)
    proved require kept_posts

    // ## Shifts

    right_keepers = shifts.all_changes(before.shifts, (id, _, shift) => {
      rules.has_right_keepers(shift, crossings.get(id), tx.user_id)
    })

    kept_keepers =
      tx.keeps_rule("the keeper on duty hands over to one who's posted there", right_keepers)
    proved require kept_keepers

    handed_over = shifts.all_changes(before.shifts, (id, old_shift, new_shift) => {
      rules.follows_the_book(after, id, old_shift, new_shift)
    })

    kept_order = tx.keeps_rule(
      "a shift ends only by a handover, whose incoming keeper has the next",
      handed_over,
    )
    proved require kept_order

    same_duty = shifts.all_changes(before.shifts, (id, old_shift, new_shift) => {
      rules.keeps_same_duty(old_shift, new_shift)
        or rules.may_inspect(before, id, tx.user_id, is_inspector)
    })

    kept_duty = tx.keeps_rule("a keeper takes or leaves the hut only by a handover", same_duty)
    proved require kept_duty

    remembered = shifts.all_changes(before.shifts, (id, old_shift, new_shift) => {
      rules.remembers_keepers(old_shift, new_shift, crossings.get(id))
    })

    kept_sharers = tx.keeps_rule("a shift lists just those who have had the hut", remembered)
    proved require kept_sharers

    able_keepers = shifts.all_changes(before.shifts, (_, old_shift, new_shift) => {
      rules.goes_to_able_keeper(old_shift, new_shift, tx.members)
    })

    kept_able =
      tx.keeps_rule("the hut isn't given to anyone who's disabled or promoted", able_keepers)
    proved require kept_able

    // ## Lists

    own_lists = sealed_lists.all_changes(before.sealed_lists, (id, _, list) => {
      list is none or (list?.owner == tx.user_id and rules.is_checking(after, id, tx.user_id))
    })

    kept_lists =
      tx.keeps_rule("only the two keepers save lists, and each saves their own", own_lists)
    proved require kept_lists

    not_thrown_away = sealed_lists.all_changes(before.sealed_lists, (id, list, _) => {
      list is none
        or list?.owner == tx.user_id
        or rules.has_finished(before, after, id)
        or rules.may_inspect(before, id, tx.user_id, is_inspector)
    })

    kept_sealed = tx.keeps_rule("a keeper can't throw away the other's list", not_thrown_away)
    proved require kept_sealed

    // ## The book

    book_is_fixed = handovers.all_old_rows(before.handovers, _ => false)
    kept_book = tx.keeps_rule("a finished handover never changes", book_is_fixed)
    proved require kept_book

    as_written = handovers.all_changes(before.handovers, (key, _, handover) => {
      rules.has_sealed_list(before, key.0, handover, tx.user_id)
    })

    kept_marks = tx.keeps_rule("the sealed list goes into the book as it was written", as_written)
    proved require kept_marks

    ends_shift = handovers.all_changes(before.handovers, (key, _, added) => {
      handover = added else return true
      rules.ends_its_shift(before, after, key.0, key.1, handover, tx.now)
    })

    kept_names = tx.keeps_rule("a page is of the handover and the shift that it ends", ends_shift)
    proved require kept_names

    all_marked = sealed_lists.all_changes(before.sealed_lists, (id, _, list) => {
      rules.is_complete(list else return true, crossings.get(id))
    })
      and handovers.all_changes(before.handovers, (key, _, added) => {
        handover = added else return true
        rules.covers_the_hut(handover.lines, crossings.get(key.0))
      })

    kept_complete = tx.keeps_rule("each keeper marks every item that's in use", all_marked)
    proved require kept_complete

    truly_timed = sealed_lists.all_changes(before.sealed_lists, (_, _, list) => {
      rules.was_saved_at(list else return true, tx.now)
    })
      and handovers.all_changes(before.handovers, (key, _, handover) => {
        rules.has_true_times(before, key.0, handover, tx.now)
      })

    kept_times = tx.keeps_rule("a list has the time at which it was last saved", truly_timed)
    proved require kept_times

    fairly_blamed = handovers.all_changes(before.handovers, (key, _, handover) => {
      rules.blames_fairly(before, key.0, key.1, handover)
    })

    kept_blame =
      tx.keeps_rule("a fault is new only if the item was agreed good or repaired", fairly_blamed)
    proved require kept_blame

    rightly_sorted = handovers.all_changes(before.handovers, (key, _, added) => {
      handover = added else return true
      handover.lines.all(
        (item_id, line) => rules.has_right_verdict(before, key.0, key.1, item_id, line)
      )
    })

    kept_verdicts =
      tx.keeps_rule("a verdict follows from the two marks and the item's past", rightly_sorted)
    proved require kept_verdicts

    rightly_dated = handovers.all_changes(before.handovers, (key, _, added) => {
      handover = added else return true
      handover.lines.all(
        (item_id, line) => rules.has_right_date(before, key.0, key.1, item_id, line)
      )
    })

    kept_dates = tx.keeps_rule("a problem keeps the date of its first report", rightly_dated)
    proved require kept_dates

    // ## Ending a handover

    respected = shifts.all_changes(before.shifts, (id, old_shift, new_shift) => {
      may_inspect = rules.may_inspect(before, id, tx.user_id, is_inspector)
      rules.respects_handover(old_shift, new_shift, tx.user_id, may_inspect)
    })

    kept_open = tx.keeps_rule("only its two keepers or an inspector can end a handover", respected)
    proved require kept_open

    none_left = shifts.all_changes(before.shifts, (id, old_shift, new_shift) => {
      old_shift?.handover is none or new_shift?.handover is not none or not sealed_lists.has(id)
    })

    kept_tidy = tx.keeps_rule("a sealed list doesn't outlast its handover", none_left)
    proved require kept_tidy

    // ## Repairs

    timely_repairs = repairs.all_changes(before.repairs, (key, _, _) => {
      rules.may_inspect(before, key.0, tx.user_id, is_inspector)
        and rules.changes_no_verdict(before, key.0, key.1, key.2)
    })

    kept_repairs = tx.keeps_rule(
      "only an inspector changes repairs, and none that a verdict rests on",
      timely_repairs,
    )
    proved require kept_repairs

    one_at_a_time = repairs.all_changes(before.repairs, (_, earlier, later) => {
      earlier == later
        or rules.added_repair(earlier, later) is not none
        or rules.added_repair(later, earlier) is not none
    })

    kept_earlier =
      tx.keeps_rule("no repair is altered, and only the latest is taken back", one_at_a_time)
    proved require kept_earlier

    signed = repairs.all_changes(before.repairs, (key, earlier, later) => {
      repair = rules.added_repair(earlier, later) else return true
      repair.inspector_id == tx.user_id
        and repair.recorded == tx.now
        and repair.renames == before.renames
        and rules.needs_repair(before, key.0, key.1, key.2)
    })

    kept_signed = tx.keeps_rule(
      "a repair is of a reported fault or an open notice, and says who recorded it and when",
      signed,
    )
    proved require kept_signed

    in_step = repairs.all_changes(before.repairs, (key, earlier, later) => {
      if rules.added_repair(later, earlier) is some(taken_back) {
        rules.has_no_ending(after, key.0, key.1 + 1, key.2, :repaired(taken_back))
      } else {
        earlier == later or not rules.has_open_notice(after, key.0, key.1 + 1, key.2)
      }
    })

    kept_in_step =
      tx.keeps_rule("a repair closes all its item's open notices, until it's taken back", in_step)
    proved require kept_in_step

    // ## Notices

    in_its_shift = notices.all_changes(before.notices, (key, _, _) => {
      rules.is_mid_shift(before, key.0, key.1)
    })

    kept_timely =
      tx.keeps_rule("a notice changes only in its own shift, before the handover", in_its_shift)
    proved require kept_timely

    as_raised = notices.all_changes(before.notices, (key, old_notice, new_notice) => {
      notice = new_notice else return false
      earlier =
        old_notice else return rules.is_raised_now(before, key.0, notice, tx.user_id, tx.now)
      is_cancelled_now = earlier.ending is none and notice.ending is some(:cancelled(_, _))
      renames_at_cancel = if is_cancelled_now { before.renames } else { earlier.renames_at_cancel }
      notice == Notice { ..earlier, ending: notice.ending, renames_at_cancel }
    })

    kept_raised = tx.keeps_rule(
      "a notice is raised by the keeper on duty, and never altered or lost",
      as_raised,
    )
    proved require kept_raised

    truly_ended = notices.all_changes(before.notices, (key, old_notice, new_notice) => {
      (some(earlier), some(later)) = (old_notice, new_notice) else return true
      rules.has_true_ending(before, after, key.0, key.1, earlier, later, tx.user_id, tx.now)
    })

    kept_endings = tx.keeps_rule("a notice's ending says what happened to it", truly_ended)
    proved require kept_endings

    only_in_use = notices.all_changes(before.notices, (key, _, changed) => {
      notice = changed else return true
      notice.ending is not none or rules.is_in_use(crossings.get(key.0), notice.item_id)
    })
      and crossings.all_changes(before.crossings, (id, old_crossing, _) => {
        rules.closes_withdrawn(after, id, old_crossing else return true)
      })

    kept_in_use = tx.keeps_rule("only an item that's in use has an open notice", only_in_use)
    proved require kept_in_use
  }

  // This runs after every change too. A new release also runs it on all the saved rows, and doesn't
  // start if they break it.
  fn invariants(before: State, after: State, edit checks: saved_state.Checks) {
    from_one = after.shifts.all_new_values(before.shifts, shift => shift.number, it => it >= 1)
    checks.guard_rule("shifts are numbered from 1", from_one)
    prove if blame.counts_from_one(before) and checks.have_passed() { blame.counts_from_one(after) }

    counted =
      after.former_names.all_changes(before.former_names, (key, _, _) => key.1 < after.renames)
    checks.guard_rule("every replaced name is counted", counted and after.renames >= before.renames)
    proved require if are_all_counted(before) and checks.have_passed() { are_all_counted(after) }

    // This reads the whole book only at a start, when `before` is empty. Changes are proved.
    sound_pages = before.handovers.size() > 0 or blame.are_all_pages_sound(after)
    checks.guard_rule("every page agrees with the one before it, and with the repairs", sound_pages)
    proved require if blame.has_sound_book(before) and checks.have_passed() {
      blame.has_sound_book(after)
    }
  }
}
