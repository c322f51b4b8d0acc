// What the server saves. The rules that every change has to follow are in rules.stet.
import server/members
import server/private_rows { Private }
import server/saved_state
import server/store
import ./blame
import ./book { Handover, Marks }
import ./crossing { Crossing, Shift }
import ./names { UserName, are_all_counted }
import ./notices { Notice }
import ./profiles { Profile }
import ./repairs { Repairs }
import ./roles { Role }
import ./rules
import ./sorting { Line }
import ./spelling { name_key }

pub type State {
  // By user id. Other people are shown these, with an email address only if two are the same.
  pub names: store.Table<Text, UserName, store.InMemory, NameIndexes> = store.Table(),

  // How many names have been replaced. Each is kept, by user id and the last count at which it
  // held.
  pub renames: Int = 0,
  pub former_names: store.Table<(Text, Int), UserName, store.InMemory, FormerIndexes> =
    store.Table(),

  pub profiles: store.Table<Text, Profile> = store.Table(),    // by user id
  pub crossings: store.Table<Text, Crossing> = store.Table(),  // by id
  pub shifts: store.Table<Text, Shift> = store.Table(),        // each crossing's current one

  // The first list of a handover that's under way, by crossing. Its owner is its author.
  pub sealed_lists: store.Table<Text, Private<Marks>> = store.Table(),
  pub handovers: store.Table<(Text, Int), Handover> = store.Table(),  // by crossing and number

  // By crossing, the number of the handover that it follows, and item.
  pub repairs: store.Table<(Text, Int, Int), Repairs> = store.Table(),

  // By crossing, shift and the notice's number in that shift.
  pub notices: store.Table<(Text, Int, Int), Notice, store.InMemory, NoticeIndexes> = store.Table(),
}

pub State is store.Tables

pub data NameIndexes { compared: store.Index<Text> }

pub NameIndexes is store.Indexes<Text, UserName> {
  fn add_keys(edit self, _id: Text, name: UserName) { @compared.add(name_key(name)) }
}

pub data FormerIndexes { bearer: store.Index<(Text, Text)> }  // the name as compared, and user id

pub FormerIndexes is store.Indexes<(Text, Int), UserName> {
  fn add_keys(edit self, key: (Text, Int), name: UserName) { @bearer.add((name_key(name), key.0)) }
}

pub data NoticeIndexes { item: store.Index<(Text, Int, Int)> }  // crossing, shift and item

pub NoticeIndexes is store.Indexes<(Text, Int, Int), Notice> {
  fn add_keys(edit self, key: (Text, Int, Int), notice: Notice) {
    @item.add((key.0, key.1, notice.item_id))
  }
}

pub fn State.shift_at(self, crossing_id: Str) -> Shift {
  @shifts.get(crossing_id) else panic("a crossing is opened with its first shift")
}

pub fn State.line_at(self, crossing_id: Str, number: Int, item_id: Int) -> Line? {
  try @handovers.read((crossing_id, number), page => copy page.lines.get(item_id))
}

pub const database = saved_state.Database<State>.new()

// Users sign in with an email address that they've shown is theirs. Their session is in a cookie.
pub const store_options: saved_state.Options = saved_state.Options {
  members: members.Options {
    token_transport: :cookie,
    names: :confirmed_emails,
    top_role: Role.admin.rank(),  // This lets one admin remove another who has left.
  },
}

pub State is saved_state.Stored {
  keeps_members = true
  keeps_jobs = true
  staff_role = Role.inspector.rank()  // The lowest rank for an export that takes `Staff`.

  // This runs after every change. If a rule is broken, nothing is saved.
  fn rules(before: State, after: State, edit tx: saved_state.Tx) {
    // A new table won't compile until it's listed here, as a reminder to give it rules.
    State {
      names: _,
      renames: _,
      former_names: _,
      profiles: _,
      crossings: _,
      shifts: _,
      sealed_lists: _,
      handovers: _,
      repairs: _,
      notices: _,
    } = after

    rules.keep_for_names(before, after, edit tx)
    rules.keep_for_crossings(before, after, edit tx)
    rules.keep_for_shifts(before, after, edit tx)
    rules.keep_for_lists(before, after, edit tx)
    rules.keep_for_book(before, after, edit tx)
    rules.keep_for_ending_a_handover(before, after, edit tx)
    rules.keep_for_repairs(before, after, edit tx)
    rules.keep_for_notices(before, after, edit tx)

    // Only a function with such a line of its own passes on those of the functions that it calls.
    // That's what has each rule proved of every change, and not of any two States.
    proved require true
  }

  // This runs after every change too. A new release also runs it on all the saved rows, and doesn't
  // start if they break it.
  fn invariants(before: State, after: State, edit checks: saved_state.Checks) {
    from_one = after.shifts.all_new_values(before.shifts, shift => shift.number, it => it >= 1)
    checks.guard_rule("shifts are numbered from 1", from_one)
    prove if blame.counts_from_one(before) and checks.have_passed() { blame.counts_from_one(after) }

    counted =
      after.former_names.all_changes(before.former_names, (key, _, _) => key.1 < after.renames)
    checks.guard_rule("every replaced name is counted", counted and after.renames >= before.renames)
    proved require if are_all_counted(before) and checks.have_passed() { are_all_counted(after) }

    // This reads the whole book only at a start, when `before` is empty. Changes are proved.
    sound_pages = before.handovers.size() > 0 or blame.are_all_pages_sound(after)
    checks.guard_rule("every page agrees with the one before it, and with the repairs", sound_pages)
    proved require if blame.has_sound_book(before) and checks.have_passed() {
      blame.has_sound_book(after)
    }
  }
}
