// These tests break each rule in `State.rules` on purpose. The mutations never do, so nothing else
// would notice if a rule were weakened or removed.
import ./book
import ./crossing { OpenHandover, Pair, Sign }
import ./equipment { Item }
import ./helpers { mark }
import ./notices { Ending }
import ./repairs { Repair }
import ./sorting { Line, Mark, Past, Verdict }

// The hut has a red lamp, and used to have a whistle. Some tests add a flag.
const lamp = 0
const old_whistle = 1
const flag = 2

// Each shift lasts eight hours, and the changes here are made as the second ends.
fn start_of(shift: Int) -> Moment { Moment.epoch() + 8h * shift }

// Amr has the second shift at the crossing "x". `first_marks` is what the first handover said of
// its one item.
fn in_shift(first_marks: Str = "gg") -> State {
  var db = State {}
  open(edit db, shift_of("amr", 2))
  line = sorting.compare(mark(first_marks[0]), mark(first_marks[1]), Past {}, 1)
  db.handovers.insert(("x", 1), handover_of(1, "dina", "amr", line))
  db
}

// Amr is handing over to Badr, and has sealed a list which says that the item is faulty.
fn in_handover(first_marks: Str = "gg") -> State {
  var db = in_shift(first_marks)
  begin(edit db, "amr", "badr")
  seal(edit db, "amr", 'f')
  db
}

fn shift_of(keeper_id: Str, number: Int) -> Shift {
  Shift { number, began: start_of(number), keeper_ids: [keeper_id] }
}

fn line_of(marks: Str, verdict: Verdict, since: Int?) -> Line {
  Line { outgoing: mark(marks[0]), incoming: mark(marks[1]), verdict, since }
}

fn handover_of(number: Int, outgoing_id: Str, incoming_id: Str, line: Line) -> Handover {
  Handover {
    pair: Pair { outgoing_id, incoming_id },
    keeper_ids: [outgoing_id],
    shift_began: start_of(number),
    finished: start_of(number + 1),
    outgoing_saved: start_of(number + 1),
    incoming_saved: start_of(number + 1),
    lines: Map.of([lamp], item_id => (item_id, copy line)),
  }
}

fn open(edit db: State, take first: Shift, id: Str = "x") {
  db.shifts.insert(id, first)
  db.crossings.insert(id, Crossing {
    sign: Sign { name: "Crossing {id}", place: "" },
    keeper_ids: ["amr", "badr", "dina"],
    items: [
      Item { id: lamp, kind: :red_lamp },
      Item { id: old_whistle, kind: :whistle, is_withdrawn: true },
    ],
  })
}

fn set_keepers(edit db: State, take keeper_ids: List<Text>) {
  db.shifts.put("x", Shift { ..db.shift_at("x"), keeper_ids })
}

fn begin(edit db: State, outgoing_id: Str, incoming_id: Str) {
  handover = OpenHandover { id: "h", pair: Pair { outgoing_id, incoming_id } }
  db.shifts.put("x", Shift { ..db.shift_at("x"), handover })
}

fn seal(
  edit db: State,
  owner: Str,
  letter: u8,
  item_ids: [Int] = [lamp],
  saved: Moment? = start_of(3),
) {
  db.sealed_lists.put("x", Private(owner, Marks {
    by_item: Map.of(item_ids, item_id => (item_id, mark(letter))),
    saved,
  }))
}

fn finish(
  edit db: State,
  marks: Str,
  verdict: Verdict,
  since: Int? = 2,
  next_keeper: Str = "badr",
) {
  db.handovers.put(("x", 2), handover_of(2, "amr", "badr", line_of(marks, verdict, since)))
  db.sealed_lists.remove("x")
  db.shifts.put("x", shift_of(next_keeper, 3))
}

fn call_off(edit db: State) {
  db.sealed_lists.remove("x")
  db.shifts.put("x", Shift { ..db.shift_at("x"), handover: none })
}

fn repair(
  edit db: State,
  number: Int = 1,
  item_id: Int = lamp,
  inspector_id: Str = "nadia",
  recorded: Moment = start_of(3),
) {
  done = Repair { id: "r", remedy: :repaired, note: "", inspector_id, recorded }
  db.repairs.put(("x", number, item_id), Repairs { done: [done] })
}

fn add_flag(edit hut: Crossing, id: Int = flag) { hut.items.push(Item { id, kind: :red_flag }) }

fn notice_by(keeper_id: Str, item_id: Int = lamp) -> Notice {
  Notice { item_id, condition: :faulty, note: "", keeper_id, raised: start_of(3) }
}

fn raise(edit db: State, take notice: Notice = notice_by("amr"), shift: Int = 2, number: Int = 1) {
  db.notices.put(("x", shift, number), notice)
}

fn end_notice(edit db: State, take ending: Ending?, number: Int = 1) {
  _ = db.notices.update(("x", 2, number), notice => { notice.ending = ending })
}

// Amr has raised a notice on the red lamp, and the hut has a flag too.
fn with_notice(first_marks: Str = "gg") -> State {
  var db = in_shift(first_marks)
  _ = db.crossings.update("x", hut => add_flag(edit hut))
  raise(edit db)
  db
}

fn repair_called(id: Str) -> Repair {
  Repair { id, remedy: :repaired, note: "", inspector_id: "nadia", recorded: start_of(3) }
}

// Sets the red lamp's repairs in shift 2.
fn set_repairs(edit db: State, ids: [Str]) {
  if ids.is_empty() {
    db.repairs.remove(("x", 1, lamp))
  } else {
    db.repairs.put(("x", 1, lamp), Repairs { done: ids.map(id => repair_called(id)) })
  }
}

// Returns the name of the rule that this edit breaks, if any. Nadia is the inspector.
fn broken_rule(before: State, user_id: Str, make_edit: fn(edit State)) -> Text? {
  broken_as(before, user_id, if user_id == "nadia" { :inspector } else { :keeper }, make_edit)
}

fn broken_as(before: State, user_id: Str, role: Role, make_edit: fn(edit State)) -> Text? {
  var after = copy before, tx = saved_state.fake_tx(user_id, start_of(3), role.rank())
  make_edit(edit after)
  saved_state.run_rules(before, after, edit tx)
  tx.broken_rule.map(rule => "{rule.text()}")
}

fn broken_by_inspector(before: State, set_up: fn(edit Crossing)) -> Text? {
  broken_rule(before, "nadia", db => { _ = db.crossings.update("x", hut => set_up(edit hut)) })
}

// ## Names

test "only an inspector can set someone else's name" {
  expect broken_rule(in_shift(), each("amr", "nadia"), db => db.names.put("amr", "Amr")) is none
  expect broken_rule(in_shift(), "badr", db => db.names.put("amr", "Amr"))
    == "only an inspector can set someone else's name"
}

// Has someone rename Sami, who has `samis_role`, and may be taking over from Amr.
fn broken_by_rename(
  user_id: Str,
  role: Role,
  samis_role: Role,
  is_taking_over: Bool = false,
) -> Text? {
  var before = in_shift(), tx = saved_state.fake_tx(user_id, start_of(3), role.rank())
  id = members.add_account(edit tx, "sami@example.com", members.no_password(), database).id
  members.set_role(edit tx, id, samis_role.rank(), members.allowed_by_app(), database)
  before.names.put(id, "Smai")
  if is_taking_over { begin(edit before, "amr", id) }
  var after = copy before
  correct(edit after, id)
  saved_state.run_rules(before, after, edit tx)
  tx.broken_rule.map(rule => "{rule.text()}")
}

fn correct(edit db: State, id: Str, kept: UserName? = "Smai", renames: Int = 1) {
  db.names.put(id, "Sami")
  if kept is some(name) { db.former_names.put((id, 0), name) }
  db.renames = renames
}

test "a name is changed only by its owner, or one who may manage them" {
  rule = "a name is changed only by its owner, or one who may manage them"
  for samis_role in Role.all {
    expect broken_by_rename("omar", :admin, samis_role) is none
    expect broken_by_rename("nadia", :inspector, samis_role)
      == (if samis_role == :keeper { none } else { some(Text(rule)) })
  }

  for (user_id, broken) in [("nadia", none), ("amr", some(rule))] {
    expect broken_by_rename(user_id, :admin, :keeper, is_taking_over: true) == broken
  }
}

test "a name that's replaced is kept for what was written with it" {
  rule = "a name that's replaced is kept for what was written with it"
  var before = in_shift()
  before.names.put("amr", "Smai")
  expect broken_rule(before, "amr", db => correct(edit db, "amr")) is none
  expect broken_rule(before, "amr", db => correct(edit db, "amr", kept: none)) == rule
  expect broken_rule(before, "amr", db => correct(edit db, "amr", kept: "Dina")) == rule
  expect broken_rule(before, "amr", db => correct(edit db, "amr", renames: 0)) == rule

  correct(edit before, "amr")
  expect broken_rule(before, "amr", db => db.former_names.put(("amr", each(0, 1)), "Dina")) == rule
  expect broken_rule(before, "amr", db => db.former_names.remove(("amr", 0))) == rule
  expect broken_rule(before, "amr", db => { db.renames = 0 }) == rule
}

test "a new name can't pass for an address" {
  expect broken_rule(in_shift(), each("amr", "nadia"), db => db.names.put("amr", "Amr@x"))
    == "a new name can't pass for an address"

  var before = in_shift()
  before.names.put("amr", "Amr@x")
  expect broken_rule(before, "amr", db => correct(edit db, "amr", kept: "Amr@x")) is none
}

test "a new name has a letter or digit that can be seen" {
  rule = "a new name has a letter or digit that can be seen"
  expect broken_rule(in_shift(), "amr", db => db.names.put("amr", "\u{200f}")) == rule
  expect broken_by_inspector(in_shift(), hut => { hut.sign.name = "\u{200f}" }) == rule

  var before = in_shift()
  _ = before.crossings.update("x", hut => { hut.sign.name = "\u{200f}" })
  expect broken_by_inspector(before, hut => add_flag(edit hut)) is none
}

test "nothing is written with the names of an earlier time" {
  var (handing_over, faulty, noticed) = (in_handover(), in_shift("ff"), with_notice())
  (handing_over.renames, faulty.renames, noticed.renames) = (1, 1, 1)
  expect broken_rule(handing_over, "badr", db => finish(edit db, "ff", :new))
    == "a page is of the handover and the shift that it ends"
  expect broken_rule(faulty, "nadia", db => repair(edit db))
    == "a repair is of a reported fault or an open notice, and says who recorded it and when"

  rule = "a notice is raised by the keeper on duty, and never altered or lost"
  expect broken_rule(faulty, "amr", db => raise(edit db)) == rule
  expect broken_rule(noticed, "amr", db => end_notice(edit db, :cancelled("amr", start_of(3))))
    == rule
  for altered in [
    Notice { ..notice_by("amr"), renames: 1 },
    Notice { ..notice_by("amr"), renames_at_cancel: 1 },
  ] {
    expect broken_rule(noticed, "amr", db => raise(edit db, altered)) == rule
  }
}

test "a profile is a true copy of its account" {
  (role, is_disabled) = (each(0, 1), each(false, true))
  email = each("sami@example.com", "amr@example.com")
  var after = State {}, tx = saved_state.fake_tx("nadia", start_of(3), Role.inspector.rank())
  id = members.add_account(edit tx, "sami@example.com", members.no_password(), database).id
  profile_id = each(id, "nobody")
  after.profiles.put(profile_id, Profile { email, role, is_disabled })
  saved_state.run_rules(State {}, after, edit tx)
  if profile_id == id and email == "sami@example.com" and role == 0 and not is_disabled {
    expect tx.broken_rule is none
  } else {
    expect tx.broken_rule.map(rule => "{rule.text()}") == "a profile is a true copy of its account"
  }
}

// ## Crossings

test "only an inspector sets up a crossing" {
  for (user_id, broken) in [
    ("nadia", none),
    ("amr", some("only an inspector sets up a crossing")),
  ] {
    first = Shift { number: 1, began: start_of(3) }
    expect broken_rule(in_shift(), user_id, db => open(edit db, first, id: "y")) == broken
    expect broken_rule(in_shift(), user_id, db => {
      _ = db.crossings.update("x", crossing => { crossing.sign.name = "Zifta" })
    }) == broken
  }
}

test "an item is never renamed, removed or brought back" {
  rule = "an item is never renamed, removed or brought back"
  expect broken_by_inspector(in_shift(), hut => add_flag(edit hut)) is none
  expect broken_by_inspector(in_shift(), hut => add_flag(edit hut, id: each(lamp, flag + 1)))
    == rule

  item_id = each(lamp, old_whistle)
  expect broken_by_inspector(in_shift(), hut => { hut.items[item_id].label = "spare" }) == rule
  expect broken_by_inspector(in_shift(), hut => { hut.items[item_id].kind = :telephone }) == rule
  expect broken_by_inspector(in_shift(), hut => { _ = hut.items.remove(item_id) }) == rule
  expect broken_by_inspector(in_shift(), hut => hut.items.reverse()) == rule
  expect broken_by_inspector(in_shift(), hut => { hut.items[old_whistle].is_withdrawn = false })
    == rule
  expect broken_rule(in_shift(), "nadia", db => db.crossings.remove("x")) == rule
}

test "a hut keeps at least one item" {
  expect broken_by_inspector(in_shift(), hut => { hut.items[lamp].is_withdrawn = true })
    == "a hut keeps at least one item"
  expect broken_by_inspector(in_shift(), hut => {
    hut.items[lamp].is_withdrawn = true
    add_flag(edit hut)
  }) is none
}

test "the equipment is fixed during a handover" {
  rule = "the equipment is fixed during a handover"
  expect broken_by_inspector(in_handover(), hut => { hut.sign.name = "Zifta" }) is none
  expect broken_by_inspector(in_handover(), hut => add_flag(edit hut)) == rule

  var with_flag = in_handover()
  _ = with_flag.crossings.update("x", hut => add_flag(edit hut))
  expect broken_by_inspector(with_flag, hut => { hut.items[flag].is_withdrawn = true }) == rule
}

test "a keeper who's on duty or taking over stays posted" {
  rule = "a keeper who's on duty or taking over stays posted"
  expect broken_by_inspector(in_shift(), hut => { hut.keeper_ids = ["amr"] }) is none
  expect broken_by_inspector(in_shift(), hut => { hut.keeper_ids = ["badr", "dina"] }) == rule
  expect broken_by_inspector(in_handover(), hut => { hut.keeper_ids = ["amr", "badr"] }) is none
  expect broken_by_inspector(in_handover(), hut => { hut.keeper_ids = ["amr", "dina"] }) == rule
}

// ## Shifts

test "the keeper on duty hands over to one who's posted there" {
  rule = "the keeper on duty hands over to one who's posted there"
  expect broken_rule(in_shift(), each("amr", "badr"), db => begin(edit db, "amr", "badr")) is none
  expect broken_rule(in_shift(), "dina", db => begin(edit db, "amr", "badr")) == rule
  expect broken_rule(in_shift(), "dina", db => begin(edit db, "dina", "badr")) == rule
  expect broken_rule(in_shift(), "amr", db => begin(edit db, "amr", "stranger")) == rule
}

test "a shift ends only by a handover, whose incoming keeper has the next" {
  rule = "a shift ends only by a handover, whose incoming keeper has the next"
  user_id = each("amr", "nadia")
  for number in [1, 3, 4] {
    expect broken_rule(in_shift(), user_id, db => db.shifts.put("x", shift_of("badr", number)))
      == rule
  }

  expect broken_rule(in_handover(), "badr", db => finish(edit db, "ff", :new, next_keeper: "dina"))
    == rule
}

test "the shift after a handover has the next number, and only the incoming keeper" {
  shared = Shift { ..shift_of("badr", 3), keeper_ids: ["dina", "badr"] }
  for next in [shift_of("badr", 4), shared] {
    expect broken_rule(in_handover(), "badr", db => {
      finish(edit db, "ff", :new)
      db.shifts.put("x", next)
    }) == "a shift ends only by a handover, whose incoming keeper has the next"
  }
}

test "a crossing opens with shift 1, and nobody on duty" {
  rule = "a shift ends only by a handover, whose incoming keeper has the next"
  first = Shift { number: 1, began: start_of(3) }
  expect broken_rule(State {}, "nadia", db => open(edit db, first)) is none
  for wrong in [Shift { ..first, number: 2 }, Shift { ..first, keeper_ids: ["amr"] }] {
    expect broken_rule(State {}, "nadia", db => open(edit db, wrong)) == rule
  }
}

test "a keeper takes or leaves the hut only by a handover" {
  rule = "a keeper takes or leaves the hut only by a handover"
  expect broken_rule(in_shift(), "nadia", db => set_keepers(edit db, ["amr", "badr"])) is none
  expect broken_rule(in_shift(), "amr", db => set_keepers(edit db, ["amr", "badr"])) == rule
  expect broken_rule(in_shift(), "amr", db => set_keepers(edit db, ["badr"])) == rule
}

test "a shift lists just those who have had the hut" {
  rule = "a shift lists just those who have had the hut"
  var shared = in_shift()
  set_keepers(edit shared, ["dina", "amr"])
  expect broken_rule(shared, "nadia", db => set_keepers(edit db, ["amr", "dina"])) is none
  expect broken_rule(shared, "nadia", db => set_keepers(edit db, ["amr"])) == rule

  wrong_lists: List<List<Text>> = [[], ["badr"], ["amr", "dina", "badr"], ["amr", "stranger"]]
  for keeper_ids in wrong_lists {
    expect broken_rule(in_shift(), "nadia", db => set_keepers(edit db, keeper_ids)) == rule
  }

  backdated = Shift { ..shift_of("amr", 2), began: start_of(1) }
  expect broken_rule(in_shift(), each("amr", "nadia"), db => db.shifts.put("x", backdated)) == rule
}

test "the hut isn't given to anyone who's disabled or promoted" {
  (role, is_disabled) = (each(Role.keeper, Role.inspector, Role.admin), each(false, true))
  var before = in_shift(), tx = saved_state.fake_tx("nadia", start_of(3), Role.inspector.rank())
  id = members.add_account(edit tx, "sami@example.com", members.no_password(), database).id
  members.set_role(edit tx, id, role.rank(), members.allowed_by_app(), database)
  if is_disabled {
    members.disable(edit tx, id, members.allowed_by_app(), database)
  }

  _ = before.crossings.update("x", crossing => crossing.keeper_ids.push(id))

  var after = copy before
  set_keepers(edit after, ["amr", id])
  saved_state.run_rules(before, after, edit tx)
  if role == :keeper and not is_disabled {
    expect tx.broken_rule is none
  } else {
    expect tx.broken_rule.map(rule => "{rule.text()}")
      == "the hut isn't given to anyone who's disabled or promoted"
  }
}

test "nobody is put on duty during a handover" {
  relieved = Shift { ..shift_of("amr", 2), keeper_ids: ["amr", "dina"] }
  expect broken_rule(in_handover(), "nadia", db => db.shifts.put("x", relieved))
    == "a shift lists just those who have had the hut"
}

test "only its two keepers or an inspector can end a handover" {
  rule = "only its two keepers or an inspector can end a handover"
  var begun = in_shift()
  begin(edit begun, "amr", "badr")
  expect broken_rule(begun, each("amr", "badr", "nadia"), db => call_off(edit db)) is none
  expect broken_rule(begun, "dina", db => call_off(edit db)) == rule
  expect broken_rule(in_handover(), each("amr", "dina"), db => begin(edit db, "amr", "dina"))
    == rule
}

test "a sealed list doesn't outlast its handover" {
  user_id = each("amr", "nadia")
  expect broken_rule(in_handover(), user_id, db => call_off(edit db)) is none
  expect broken_rule(in_handover(), user_id, db => db.shifts.put("x", shift_of("amr", 2)))
    == "a sealed list doesn't outlast its handover"
}

// ## Lists

test "only the two keepers save lists, and each saves their own" {
  rule = "only the two keepers save lists, and each saves their own"
  expect broken_rule(in_handover(), "amr", db => seal(edit db, "amr", 'g')) is none
  expect broken_rule(in_handover(), each("badr", "nadia"), db => seal(edit db, "amr", 'g')) == rule
  expect broken_rule(in_handover(), "dina", db => seal(edit db, "dina", 'g')) == rule
  expect broken_rule(in_shift(), "amr", db => seal(edit db, "amr", 'g')) == rule
}

test "a keeper can't throw away the other's list" {
  rule = "a keeper can't throw away the other's list"
  expect broken_rule(in_handover(), each("amr", "nadia"), db => db.sealed_lists.remove("x")) is none
  expect broken_rule(in_handover(), "badr", db => db.sealed_lists.remove("x")) == rule
  expect broken_rule(in_handover(), "badr", db => seal(edit db, "badr", 'g')) == rule
  expect broken_rule(in_handover(), "badr", db => call_off(edit db)) == rule
}

// ## The book

test "a finished handover never changes" {
  (rule, user_id) = ("a finished handover never changes", each("amr", "nadia"))
  rewritten = handover_of(1, "dina", "amr", line_of("gf", :disputed, 1))
  expect broken_rule(in_shift(), user_id, db => db.handovers.put(("x", 1), rewritten)) == rule
  expect broken_rule(in_shift(), user_id, db => db.handovers.remove(("x", 1))) == rule
}

test "the sealed list goes into the book as it was written" {
  rule = "the sealed list goes into the book as it was written"
  expect broken_rule(in_handover(), "badr", db => finish(edit db, "fg", :disputed)) is none
  expect broken_rule(in_handover(), "badr", db => finish(edit db, "gf", :disputed)) == rule
  expect broken_rule(in_shift(), "badr", db => finish(edit db, "fg", :disputed)) == rule
  expect broken_rule(
    in_handover(),
    each("amr", "dina", "nadia"),
    db => finish(edit db, "fg", :disputed),
  ) == rule
}

// Has Badr finish the handover, with a page that `forge` has altered.
fn broken_by_page(before: State, forge: fn(edit Handover)) -> Text? {
  broken_rule(before, "badr", db => {
    finish(edit db, "ff", :new)
    _ = db.handovers.update(("x", 2), page => forge(edit page))
  })
}

test "whichever keeper sealed a list, their marks and notes are copied, and nothing is added" {
  rule = "the sealed list goes into the book as it was written"
  var badr_first = in_handover()
  seal(edit badr_first, "badr", 'f')
  expect broken_rule(badr_first, "amr", db => finish(edit db, "gf", :disputed)) is none
  expect broken_rule(badr_first, "amr", db => finish(edit db, "fg", :disputed)) == rule

  var dina_first = in_handover()
  seal(edit dina_first, "dina", 'f')
  expect broken_by_page(dina_first, _ => {}) == rule

  noted = Line {
    ..line_of("ff", :new, 2),
    outgoing: Mark { condition: :faulty, note: "I broke it" },
  }

  expect broken_by_page(in_handover(), page => { page.lines[lamp] = noted }) == rule
  expect broken_by_page(in_handover(), page => {
    page.lines[old_whistle] = line_of("gg", :good, none)
  }) == rule
}

test "a page is of the handover and the shift that it ends" {
  rule = "a page is of the handover and the shift that it ends"
  expect broken_by_page(in_handover(), _ => {}) is none
  expect broken_by_page(in_handover(), page => { page.keeper_ids = ["badr"] }) == rule
  expect broken_by_page(in_handover(), page => page.keeper_ids.push("dina")) == rule
  expect broken_by_page(in_handover(), page => { page.shift_began = start_of(1) }) == rule
  expect broken_by_page(in_handover(), page => { page.finished = start_of(2) }) == rule
  expect broken_rule(in_handover(), "badr", db => {
    finish(edit db, "ff", :new)
    _ = db.shifts.update("x", shift => { shift.began = start_of(2) })
  }) == rule
}

test "the page of a shared shift names all of its keepers" {
  var shared = in_handover()
  _ = shared.shifts.update("x", shift => shift.keeper_ids.insert(0, "dina"))
  expect broken_by_page(shared, page => page.keeper_ids.insert(0, "dina")) is none
  expect broken_by_page(shared, _ => {}) == "a page is of the handover and the shift that it ends"
}

test "a page can't have other keepers or another number, or leave its shift going" {
  rule = "a page is of the handover and the shift that it ends"
  var to_dina = in_handover()
  begin(edit to_dina, "amr", "dina")
  expect broken_by_page(to_dina, _ => {}) == rule

  page = handover_of(2, "amr", "badr", line_of("ff", :new, 2))
  expect broken_rule(in_handover(), "badr", db => db.handovers.put(("x", 2), page)) == rule
  expect broken_rule(in_handover(), "badr", db => {
    finish(edit db, "ff", :new)
    db.handovers.put(("x", each(0, 3)), page)
  }) == rule
}

test "a page's number is checked even if its shift has only just begun" {
  var before = in_handover()
  before.handovers.remove(("x", 1))
  _ = before.shifts.update("x", shift => { shift.began = start_of(3) })
  page = Handover {
    ..handover_of(2, "amr", "badr", line_of("ff", :inherited, 2)),
    shift_began: start_of(3),
  }

  expect broken_rule(before, "badr", db => db.handovers.put(("x", each(1, 2)), page))
    == "a page is of the handover and the shift that it ends"
}

test "each keeper marks every item that's in use" {
  rule = "each keeper marks every item that's in use"
  wrong_lists: List<List<Int>> = [[], [old_whistle], [lamp, old_whistle], [lamp, flag]]
  for item_ids in wrong_lists {
    expect broken_rule(in_handover(), "amr", db => seal(edit db, "amr", 'g', item_ids)) == rule
  }

  var with_flag = in_handover()
  _ = with_flag.crossings.update("x", hut => add_flag(edit hut))
  expect broken_by_page(with_flag, _ => {}) == rule
}

test "a list has the time at which it was last saved" {
  rule = "a list has the time at which it was last saved"
  times: List<Moment?> = [none, start_of(2), start_of(3)]
  for wrong in times[..2] {
    expect broken_rule(in_handover(), "amr", db => seal(edit db, "amr", 'g', saved: wrong)) == rule
  }

  (is_outgoing_first, sealed_at) = (each(true, false), times[each(0..2)])
  (author, other) = if is_outgoing_first { ("amr", "badr") } else { ("badr", "amr") }
  var before = in_handover()
  seal(edit before, author, 'f', saved: sealed_at)
  for first in times {
    for second in times {
      broken = broken_rule(before, other, db => {
        finish(edit db, "ff", :new)
        _ = db.handovers.update(("x", 2), page => {
          page.outgoing_saved = if is_outgoing_first { first } else { second }
          page.incoming_saved = if is_outgoing_first { second } else { first }
        })
      })

      is_true = first == sealed_at and second == start_of(3)
      expect broken == (if is_true { none } else { some(rule) })
    }
  }
}

test "a list that an older release sealed goes into the book with no time" {
  var db = in_handover()
  seal(edit db, "amr", 'f', saved: none)
  sealed = db.sealed_lists.get("x") else panic("it was just sealed")
  second = Marks { by_item: Map.of([lamp], item_id => (item_id, mark('f'))), saved: start_of(3) }
  pair = Pair { outgoing_id: "amr", incoming_id: "badr" }
  book.finish_handover(edit db, "x", pair, sealed, second, start_of(3))
  page = db.handovers.get(("x", 2)) else panic("it's finished")
  expect page.outgoing_saved is none and page.incoming_saved == start_of(3)
}

test "a fault is new only if the item was agreed good or repaired" {
  expect broken_rule(in_handover("gg"), "badr", db => finish(edit db, "ff", :new)) is none
  var before = in_handover(each("ff", "gf", "mg"))
  repair(edit before, number: 0)
  repair(edit before, item_id: old_whistle)
  expect broken_rule(before, "badr", db => finish(edit db, "ff", :new))
    == "a fault is new only if the item was agreed good or repaired"
  repair(edit before)
  expect broken_rule(before, "badr", db => finish(edit db, "ff", :new)) is none
}

// Tries every verdict with every date at the second handover, and returns those that are let
// through. `past` is the marks at the first, and then "repair" if there was one.
fn lines_allowed(past: Str, marks: Str) -> Text {
  var before = in_handover(past), allowed = List<Text>()
  if past.ends_with("repair") { repair(edit before) }
  seal(edit before, "amr", marks[0])
  dates: List<Int?> = [none, 0, 1, 2, 3]
  for verdict in Verdict.all {
    for since in dates {
      if broken_rule(before, "badr", db => finish(edit db, marks, verdict, since)) is none {
        allowed.push(if since is some(first) { "{verdict.name} {first}" } else { "{verdict.name}" })
      }
    }
  }

  allowed.join(", ")
}

test "a line can have only one verdict and one date" {
  (agreed, disputed) = (each("ff", "mm"), each("gf", "fg", "gm", "mg", "fm", "mf"))
  for past in ["gg", "ff repair", "gm repair"] {
    expect ["gg", agreed, disputed].map(marks => lines_allowed(past, marks))
      == ["good", "new 2", "disputed 2"]
  }

  for past in ["ff", "mm", "gf", "mg"] {
    expect ["gg", agreed, disputed].map(marks => lines_allowed(past, marks))
      == ["good", "inherited 1", "disputed 1"]
  }
}

test "a verdict follows from the two marks and the item's past" {
  expect broken_rule(
    in_handover("gg"),
    "badr",
    db => finish(edit db, "ff", each(:good, :inherited)),
  ) == "a verdict follows from the two marks and the item's past"
}

test "a problem keeps the date of its first report" {
  expect broken_rule(in_handover("ff"), "badr", db => finish(edit db, "ff", :inherited, since: 2))
    == "a problem keeps the date of its first report"
}

test "saved pages have to agree with each other, and with the repairs" {
  var db = in_handover("ff")
  repair(edit db)
  finish(edit db, "ff", :new)
  expect blame.are_all_pages_sound(db)

  match each(0..4) {
    0 => db.repairs.remove(("x", 1, lamp))
    1 => db.shifts.put("x", shift_of("amr", 2))
    2 => finish(edit db, "ff", :inherited, since: 1)
    else => finish(edit db, "ff", :good, since: none)
  }

  expect not blame.are_all_pages_sound(db)
}

// ## Repairs

test "only an inspector changes repairs, and none that a verdict rests on" {
  rule = "only an inspector changes repairs, and none that a verdict rests on"
  expect broken_rule(in_shift("ff"), "nadia", db => repair(edit db)) is none
  expect broken_rule(in_shift("ff"), "amr", db => repair(edit db)) == rule
  expect broken_rule(in_handover("ff"), "nadia", db => repair(edit db)) == rule

  var blamed = in_handover("ff")
  repair(edit blamed)
  finish(edit blamed, "ff", :new)
  expect broken_rule(blamed, "nadia", db => db.repairs.remove(("x", 1, lamp))) == rule
}

test "a repair is of a reported fault or an open notice, and says who recorded it and when" {
  rule = "a repair is of a reported fault or an open notice, and says who recorded it and when"
  expect broken_rule(in_shift("gg"), "nadia", db => repair(edit db)) == rule
  expect broken_rule(in_shift("ff"), "nadia", db => repair(edit db, item_id: old_whistle)) == rule
  expect broken_rule(in_shift("ff"), "nadia", db => repair(edit db, inspector_id: "omar")) == rule
  expect broken_rule(in_shift("ff"), "nadia", db => repair(edit db, recorded: start_of(2))) == rule

  var mended = in_shift("ff")
  set_repairs(edit mended, ["a"])
  expect broken_rule(mended, "nadia", db => set_repairs(edit db, ["a", "b"])) == rule

  var noticed = with_notice()
  expect broken_rule(noticed, "nadia", db => repair(edit db, item_id: flag)) == rule
  if each(true, false) {
    end_notice(edit noticed, :cancelled("amr", start_of(3)))
  } else {
    finish(edit noticed, "gg", :good, since: none)
  }

  expect broken_rule(noticed, "nadia", db => repair(edit db)) == rule
}

// The red lamp has had two notices, and each was closed by a repair of its own.
fn twice_repaired() -> State {
  var db = with_notice()
  raise(edit db, number: 2)
  set_repairs(edit db, ["a", "b"])
  for i, id in ["a", "b"] {
    end_notice(edit db, :repaired(repair_called(id)), number: i + 1)
  }

  db
}

test "no repair is altered, and only the latest is taken back" {
  wrong_lists: List<List<Str>> = [[], ["b"], ["b", "a"], ["a", "c"], ["c", "b", "d"]]
  for ids in wrong_lists {
    expect broken_rule(twice_repaired(), "nadia", db => set_repairs(edit db, ids))
      == "no repair is altered, and only the latest is taken back"
  }
}

// Has Nadia set the red lamp's repairs, and give these of its notices an ending.
fn broken_by_repairs(before: State, ids: [Str], numbers: [Int], closed_by: Str?) -> Text? {
  broken_rule(before, "nadia", db => {
    set_repairs(edit db, ids)
    for number in numbers {
      end_notice(edit db, closed_by.map(id => Ending.repaired(repair_called(id))), number)
    }
  })
}

test "a repair closes all its item's open notices, until it's taken back" {
  rule = "a repair closes all its item's open notices, until it's taken back"
  var before = with_notice(each("gg", "ff"))
  raise(edit before, number: 2)
  expect broken_by_repairs(before, ["a"], [1, 2], "a") is none
  expect broken_by_repairs(before, ["a"], [each(1, 2)], "a") == rule
  expect broken_by_repairs(twice_repaired(), ["a"], [2], none) is none
  expect broken_by_repairs(twice_repaired(), ["a"], [], none) == rule
}

test "a notice is closed only by a repair that's being recorded, and reopened only with it" {
  rule = "a notice's ending says what happened to it"
  expect broken_by_repairs(with_notice(), [], [1], "a") == rule
  expect broken_by_repairs(with_notice(), ["a"], [1], "b") == rule
  expect broken_by_repairs(twice_repaired(), ["a", "b"], [2], none) == rule
  expect broken_by_repairs(twice_repaired(), ["a"], [1, 2], none) == rule
  expect broken_by_repairs(twice_repaired(), ["a"], [2], "a") == rule
}

test "a repair that closed a notice is fixed once its shift ends" {
  var before = twice_repaired()
  finish(edit before, "gg", :good, since: none)
  expect broken_by_repairs(before, ["a"], [], none)
    == "a repair closes all its item's open notices, until it's taken back"
  expect broken_by_repairs(before, ["a"], [2], none)
    == "a notice changes only in its own shift, before the handover"
}

// ## Notices

test "a notice changes only in its own shift, before the handover" {
  rule = "a notice changes only in its own shift, before the handover"
  expect broken_rule(in_shift(), "amr", db => raise(edit db)) is none
  expect broken_rule(in_shift(), "amr", db => raise(edit db, shift: each(1, 3))) == rule
  expect broken_rule(in_handover(), "amr", db => raise(edit db)) == rule

  var before = with_notice()
  begin(edit before, "amr", "badr")
  expect broken_rule(before, "amr", db => end_notice(edit db, :cancelled("amr", start_of(3))))
    == rule
  finish(edit before, "ff", :new)
  expect broken_rule(before, "badr", db => end_notice(edit db, :cancelled("badr", start_of(3))))
    == rule
}

test "a notice is raised by the keeper on duty, and never altered or lost" {
  rule = "a notice is raised by the keeper on duty, and never altered or lost"
  var shared = in_shift()
  set_keepers(edit shared, ["dina", "amr"])
  for user_id in ["dina", "badr", "nadia"] {
    expect broken_rule(shared, user_id, db => raise(edit db, notice_by(each(user_id, "amr"))))
      == rule
  }

  true_one = notice_by("amr")
  forged: List<Notice> = [notice_by("badr"), Notice { ..true_one, raised: start_of(2) }]
  for notice in forged + [Notice { ..true_one, ending: :cancelled("amr", start_of(3)) }] {
    expect broken_rule(shared, "amr", db => raise(edit db, notice)) == rule
  }

  altered = [
    notice_by("amr", item_id: flag),
    Notice { ..true_one, condition: :missing },
    Notice { ..true_one, note: "It was like that" },
  ]
  for notice in forged + altered {
    expect broken_rule(with_notice(), "amr", db => raise(edit db, notice)) == rule
  }

  expect broken_rule(with_notice(), "amr", db => db.notices.remove(("x", 2, 1))) == rule
}

test "a notice's ending says what happened to it" {
  (rule, now) = ("a notice's ending says what happened to it", start_of(3))
  expect broken_rule(with_notice(), "amr", db => end_notice(edit db, :cancelled("amr", now)))
    is none
  for (user_id, ending) in [
    ("amr", Ending.cancelled("badr", now)),
    ("amr", Ending.cancelled("amr", start_of(2))),
    ("badr", Ending.cancelled("badr", now)),
    ("nadia", Ending.cancelled("nadia", now)),
    ("nadia", Ending.withdrawn),
  ] {
    expect broken_rule(with_notice(), user_id, db => end_notice(edit db, ending)) == rule
  }

  var cancelled = with_notice()
  end_notice(edit cancelled, :cancelled("amr", start_of(2)))
  expect broken_rule(cancelled, "amr", db => end_notice(edit db, none)) == rule
  expect broken_rule(cancelled, "amr", db => end_notice(edit db, :cancelled("amr", now))) == rule
}

test "only an item that's in use has an open notice" {
  rule = "only an item that's in use has an open notice"
  for item_id in [-1, old_whistle, flag] {
    expect broken_rule(in_shift(), "amr", db => raise(edit db, notice_by("amr", item_id))) == rule
  }

  expect broken_by_inspector(with_notice(), hut => { hut.items[lamp].is_withdrawn = true }) == rule
  expect broken_rule(with_notice(), "nadia", db => {
    _ = db.crossings.update("x", hut => { hut.items[lamp].is_withdrawn = true })
    end_notice(edit db, :withdrawn)
  }) is none
}

// ## An inspector's own shift

// Each of an inspector's powers, used on a shift that Dina shared with Amr.
fn use_power(edit db: State, power: Int, user_id: Str) {
  match power {
    0 => {
      _ = db.crossings.update("x", hut => { hut.sign.name = "Zifta" })
    }
    1 => { _ = db.crossings.update("x", hut => add_flag(edit hut)) }
    2 => {
      _ = db.crossings.update("x", hut => hut.keeper_ids.push("sami"))
    }
    3 => set_keepers(edit db, ["dina", "amr", "badr"])
    4 => repair(edit db, inspector_id: user_id)
    else => call_off(edit db)
  }
}

test "an inspector who's part of a shift is held to a keeper's rules there" {
  (role, power) = (each(Role.inspector, Role.admin), each(0..6))
  var before = in_shift("ff")
  set_keepers(edit before, ["dina", "amr"])
  var involved: List<Text> = ["dina", "amr"]
  if power is 0 | 2 | 5 {
    begin(edit before, "amr", "badr")
    if each(false, true) { seal(edit before, each("amr", "badr"), 'f') }
    involved.push("badr")
  }

  for user_id in ["dina", "amr", "badr", "nadia"] {
    as_keeper = broken_as(before, user_id, :keeper, db => use_power(edit db, power, user_id))
    as_staff = broken_as(before, user_id, role, db => use_power(edit db, power, user_id))
    expect as_keeper is not none or (power == 5 and user_id is "amr" | "badr")
    expect as_staff == (if involved.has(user_id) { as_keeper } else { none })
  }
}
