// All that the test files share, apart from `play`, which has to be beside main in main.tests.
import calls { Edit, ExportCall, Seen }
import test_tabs { BrowserTab }
import time
import unicode
import server/scenarios {
  Checkpoint, Reply, TestClient, anonymous, as_user, becomes_true, checkpoint, last_as_reply,
  move_clock,
}
import ../share/joining { anyone_may_join }
import ./account
import ./crossing { Sign }
import ./handovers
import ./lists { Entry }
import ./notices { Fate, Trouble }
import ./people
import ./repairs { ItemInShift, Remedy }
import ./reset
import ./roles { Role }
import ./roster
import ./setup
import ./sorting { Condition, Mark }

// ## Accounts

// `Server.FILE.NAME(…)` makes the call that the page would. A client's `send` sends it and returns
// the result, or fails as it would on the page. `post_call` returns the whole reply.
pub fn joined(name: Str) -> TestClient {
  if anyone_may_join { joined_as(name, name) } else { invited(name).0 }
}

// Their address is `login` at example.com.
pub fn joined_as(name: Str, login: Str) -> TestClient {
  since = checkpoint()
  _ = post_join(name, login, none)
  as_user(login).with_login(post_join(name, login, mailed_code(login, since)))
}

pub fn post_join(name: Str, login: Str, code: Text?) -> Reply {
  anonymous().post_call(Server.account.join(name, "{login}@example.com", "a-password", code))
}

// The settings in `play` add an admin, who is `signed_in("admin")`.
pub fn signed_in(name: Str) -> TestClient {
  signing_in = Server.account.sign_in("{name}@example.com", "a-password")
  as_user(name).with_login(anonymous().post_call(signing_in))
}

// Returns someone whom the admin has invited, and their account's id.
pub fn invited(name: Str, role: Role = :keeper) -> (TestClient, Text) {
  (admin, since) = (signed_in("admin"), checkpoint())
  admin.send(Server.people.invite(name, "{name}@example.com", role))
  anonymous().send(Server.reset.set_password(mailed_code(name, since), "a-password"))
  (signed_in(name), id_of(admin, name))
}

pub fn id_of(staff: TestClient, name: Str) -> Text {
  everyone = staff.send(Server.people.list())
  copy (everyone.first_where(it => it.email == "{name}@example.com") else panic("not listed")).id
}

// Returns the code in the newest mail to them, which starts with that or with a link that ends in
// it.
pub fn mailed_code(name: Str, since: Checkpoint) -> Text {
  code_mailed_to("{name.lower_ascii()}@example.com", since)
}

pub fn code_mailed_to(address: Str, since: Checkpoint) -> Text {
  to_them: Text = "MAIL {address}"
  expect becomes_true(20s, () => not since.outgoing_calls(to_them).is_empty())
  line = copy last_as_reply(since.outgoing_calls(to_them)).body.lines()[0]
  Text(line.cut('#').1 else line)
}

// ## Crossings

// The ids of the usual equipment.
pub const red_lamp = 0
pub const green_lamp = 1
pub const red_flag = 2
pub const green_flag = 3
pub const whistle = 4
pub const telephone = 5

pub fn new_crossing(inspector: TestClient, name: Str) -> Text {
  inspector.send(Server.setup.open_crossing(Sign { name, place: "Tanta to Zagazig, km 27" }))
}

pub data Person { id: Text, client: TestClient }

// Has someone join, and posts them to the crossing. A namesake needs a `login` of their own.
pub fn posted(inspector: TestClient, crossing_id: Str, name: Str, login: Str? = none) -> Person {
  client = if login is some(own) { joined_as(name, own) } else { joined(name) }
  id = id_of(inspector, login else name)
  inspector.send(Server.roster.post(crossing_id, id))
  Person { id, client }
}

// A crossing with the usual equipment, and the people who work there.
pub data Crew { id: Text, inspector: TestClient, amr: Person, badr: Person, dina: Person }

// Amr is on duty, and there has been no handover.
pub fn Crew.new() -> Crew {
  inspector = signed_in("admin")
  id = new_crossing(inspector, "Mit Ghamr")
  (amr, badr, dina) =
    (posted(inspector, id, "Amr"), posted(inspector, id, "Badr"), posted(inspector, id, "Dina"))
  put_on_duty(inspector, id, amr)
  Crew { id, inspector, amr, badr, dina }
}

pub fn put_on_duty(inspector: TestClient, crossing_id: Str, keeper: Person) {
  duty = inspector.send(Server.roster.get(crossing_id)).duty
  inspector.send(Server.roster.put_on_duty(crossing_id, Seen.of(duty), keeper.id))
}

// Moves the clock to that time in Cairo, on 4 January 2027.
pub fn set_time(clock: Str) {
  moment = time.parse("2027-01-04T{clock}:00+02:00") else panic("that's a time")
  move_clock(Duration.from_ms(moment.ms() - checkpoint().at))
}

// ## Handovers

// A g, an f or an m stands for good, faulty or missing.
pub fn mark(letter: u8) -> Mark {
  Mark {
    condition: Condition.all.first_where(it => it.name[0] == letter) else panic("no such mark"),
  }
}

// Has `incoming` begin to take over from whoever is on duty, and returns the handover's id.
pub fn begin_handover(crossing_id: Str, incoming: Person) -> Text {
  duty = incoming.client.send(Server.handovers.status(crossing_id)).duty
  incoming.client.send(Server.handovers.begin(crossing_id, Seen.of(duty), incoming.id))
  incoming.client.send(Server.handovers.status(crossing_id)).handover?.id else panic("it has begun")
}

// The call that saves a keeper's list. `marks` has a g, an f or an m for each item, which at first
// are the red lamp, the green lamp, the red flag, the green flag, the whistle and the telephone.
pub fn saving(
  crossing_id: Str,
  keeper: Person,
  marks: Str,
  note: Str = "",
) -> ExportCall<List<Entry>> {
  list = keeper.client.send(Server.lists.mine(crossing_id)) else panic("they have no list to save")
  var entries = copy list.entries
  for i, edit entry in entries {
    entry.condition = mark(marks[i]).condition
    if marks[i] != 'g' { entry.note = note }
  }

  Server.lists.save(crossing_id, list.handover_id, Edit.of(list.entries, entries))
}

pub fn save_list(crossing_id: Str, keeper: Person, marks: Str, note: Str = "") {
  _ = keeper.client.send(saving(crossing_id, keeper, marks, note))
}

pub fn hand_over(
  crossing_id: Str,
  outgoing: Person,
  outgoing_marks: Str,
  incoming: Person,
  incoming_marks: Str,
  note: Str = "",
) {
  _ = begin_handover(crossing_id, incoming)
  save_list(crossing_id, outgoing, outgoing_marks)
  save_list(crossing_id, incoming, incoming_marks, note)
}

// Four handovers, after which Badr is on duty. The telephone has been faulty at three and the red
// lamp at two. The whistle was missing at the third, and was then found good.
pub fn write_three_faults(crew: Crew) {
  Crew { id, amr, badr, dina, .. } = crew
  hand_over(id, amr, "gggggg", badr, "gggggg")
  hand_over(id, badr, "gggggf", dina, "gggggf")
  hand_over(id, dina, "fgggmf", amr, "fgggmf")
  hand_over(id, amr, "fggggf", badr, "fggggf")
}

// ## Notices and repairs

pub fn raising(
  crossing_id: Str,
  item_id: Int,
  condition: Trouble = :faulty,
  note: Str = "",
) -> ExportCall<()> {
  Server.notices.raise(crossing_id, item_id, condition, note)
}

// The call that records an item's repair in a shift. For a fault in the book, that's the shift
// after the last handover that reported it.
pub fn repairing(
  crossing_id: Str,
  shift: Int,
  item_id: Int,
  remedy: Remedy = :repaired,
  note: Str = "",
  previous_id: Text? = none,
) -> ExportCall<()> {
  Server.repairs.record(ItemInShift { crossing_id, shift, item_id }, previous_id, remedy, note)
}

pub fn taking_back(crossing_id: Str, shift: Int, item_id: Int, repair_id: Str) -> ExportCall<()> {
  Server.repairs.take_back(ItemInShift { crossing_id, shift, item_id }, repair_id)
}

// Newest first, as in "2.1 telephone faulty Badr open".
pub fn notice_lines(client: TestClient, id: Str) -> List<Text> {
  client.send(Server.notices.history(id)).map(it => {
    "{it.shift}.{it.number} {it.item.kind.name} {it.condition.name} {it.keeper} {fate_text(it.fate)}"
  })
}

pub fn fate_text(fate: Fate) -> Text {
  match fate {
    :open => "open"
    :cancelled(keeper, _) => "cancelled by {keeper}"
    :repaired(repair) => "{repair.remedy.name} by {repair.inspector}"
    :withdrawn => "withdrawn"
    :open_at_handover => "open at the handover"
  }
}

// ## Names

// The call that an inspector makes under People.
pub fn renaming(id: Str, from: Text, to: Text) -> ExportCall<Text> {
  Server.people.rename(id, Edit.of(from, to))
}

pub fn renaming_self(from: Text, to: Text) -> ExportCall<Text> {
  Server.account.change_name(Edit.of(from, to))
}

// Ways to type or paste a name that a reader would take for the same one.
pub fn lookalikes(name: Str) -> List<Text> {
  [
    Text(name),
    unicode.upper(name),
    unicode.nfd(name),
    " {name.replace(" ", "  ")} ",
    name.replace(" ", "\u{a0}"),
    "\u{200f}{name}",
    "\u{202b} {name} \u{202c}",
    name.replace(" ", "\u{200b} "),
  ]
}

// ## Forms

pub fn join_by_form(tab: BrowserTab, name: Str) {
  if not anyone_may_join {
    _ = invited(name)
    return sign_in_by_form(tab, name, "a-password")
  }

  tab.click("Create an account")
  tab.type("Email", "{name}@example.com")
  tab.type("Name", name)
  tab.type("Password", "a-password")
  since = checkpoint()
  tab.click("Join")
  tab.type("Code", mailed_code(name, since))
  tab.click("Join")
}

pub fn sign_in_by_form(tab: BrowserTab, name: Str, password: Str) {
  tab.type("Email", "{name}@example.com")
  tab.type("Password", password)
  tab.click("Sign in")
}

// Signs out whoever has the browser, and signs in someone else.
pub fn sign_in_instead(tab: BrowserTab, name: Str) {
  tab.click("Sign out")
  sign_in_by_form(tab, name, "a-password")
}

// Fills in the form for the usual equipment, or for as much of it as `marks` covers.
pub fn tick(tab: BrowserTab, marks: Str) {
  names = ["Red lamp", "Green lamp", "Red flag", "Green flag", "Whistle", "Telephone"]
  for i, letter in marks.bytes {
    tab.click("{names[i]}: {["Good", "Faulty", "Missing"][Int(mark(letter).condition)]}")
  }
}
