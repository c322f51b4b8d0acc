// What the scenes share.
import calls { Edit, ExportCall, Seen }
import test_tabs { BrowserTab }
import server/scenarios { TestClient }
import ./account { UserName, joined, signed_in }
import ./crossing { Sign }
import ./handovers
import ./lists { Entry }
import ./notices { Trouble }
import ./people { id_of }
import ./repairs { Remedy, Sighting }
import ./roster
import ./setup
import ./sorting { mark }

pub fn new_crossing(inspector: TestClient, name: Str) -> Text {
  inspector.send(Server.setup.open_crossing(Sign { name, place: "Tanta to Zagazig, km 27" }))
}

pub data Person { id: Text, client: TestClient }

// Has someone join, and posts them to the crossing.
pub fn posted(inspector: TestClient, crossing_id: Str, name: Str) -> Person {
  client = joined(name)
  id = id_of(inspector, name)
  inspector.send(Server.roster.post(crossing_id, id))
  Person { id, client }
}

// A crossing with the usual equipment, and the people who work there.
pub data Crew { id: Text, inspector: TestClient, amr: Person, badr: Person, dina: Person }

// Amr is on duty, and there has been no handover.
pub fn Crew.new() -> Crew {
  inspector = signed_in("admin")
  id = new_crossing(inspector, "Mit Ghamr")
  (amr, badr, dina) =
    (posted(inspector, id, "Amr"), posted(inspector, id, "Badr"), posted(inspector, id, "Dina"))
  put_on_duty(inspector, id, amr)
  Crew { id, inspector, amr, badr, dina }
}

pub fn put_on_duty(inspector: TestClient, crossing_id: Str, keeper: Person) {
  duty = inspector.send(Server.roster.get(crossing_id)).duty
  inspector.send(Server.roster.put_on_duty(crossing_id, Seen.of(duty), keeper.id))
}

// Has `incoming` begin to take over from whoever is on duty, and returns the handover's id.
pub fn begin_handover(crossing_id: Str, incoming: Person) -> Text {
  duty = incoming.client.send(Server.handovers.status(crossing_id)).duty
  incoming.client.send(Server.handovers.begin(crossing_id, Seen.of(duty), incoming.id))
  incoming.client.send(Server.handovers.status(crossing_id)).handover?.id else panic("it has begun")
}

// The call that saves a keeper's list. `marks` has a g, an f or an m for each item, which at first
// are the red lamp, the green lamp, the red flag, the green flag, the whistle and the telephone.
pub fn saving(
  crossing_id: Str,
  keeper: Person,
  marks: Str,
  note: Str = "",
) -> ExportCall<List<Entry>> {
  list = keeper.client.send(Server.lists.mine(crossing_id)) else panic("they have no list to save")
  var entries = copy list.entries
  for i, edit entry in entries {
    entry.condition = mark(marks[i]).condition
    if marks[i] != 'g' { entry.note = note }
  }

  Server.lists.save(crossing_id, list.handover_id, Edit.of(list.entries, entries))
}

pub fn save_list(crossing_id: Str, keeper: Person, marks: Str, note: Str = "") {
  _ = keeper.client.send(saving(crossing_id, keeper, marks, note))
}

pub fn hand_over(
  crossing_id: Str,
  outgoing: Person,
  outgoing_marks: Str,
  incoming: Person,
  incoming_marks: Str,
  note: Str = "",
) {
  _ = begin_handover(crossing_id, incoming)
  save_list(crossing_id, outgoing, outgoing_marks)
  save_list(crossing_id, incoming, incoming_marks, note)
}

// The call that an inspector makes under People.
pub fn renaming(id: Str, from: Text, to: Text) -> ExportCall<Text> {
  Server.people.rename(id, Edit.of(from, to))
}

pub fn renaming_self(from: Text, to: Text) -> ExportCall<Text> {
  Server.account.change_name(Edit.of(from, to))
}

pub const red_lamp = 0
pub const whistle = 4
pub const telephone = 5

pub fn raising(
  crossing_id: Str,
  item_id: Int,
  condition: Trouble = :faulty,
  note: Str = "",
) -> ExportCall<()> {
  Server.notices.raise(crossing_id, item_id, condition, note)
}

// The call that records an item's repair since handover `number`. For a fault in the book, that's
// the last handover that reported it.
pub fn repairing(
  crossing_id: Str,
  number: Int,
  item_id: Int,
  remedy: Remedy = :repaired,
  note: Str = "",
  previous_id: Text? = none,
) -> ExportCall<()> {
  Server.repairs.record(Sighting { crossing_id, number, item_id }, previous_id, remedy, note)
}

// Fills in the form for the usual equipment, or for as much of it as `marks` covers.
pub fn tick(tab: BrowserTab, marks: Str) {
  names = ["Red lamp", "Green lamp", "Red flag", "Green flag", "Whistle", "Telephone"]
  for i, letter in marks.bytes {
    tab.click("{names[i]}: {["Good", "Faulty", "Missing"][Int(mark(letter).condition)]}")
  }
}

// Four handovers, after which Badr is on duty. The telephone has been faulty at three and the red
// lamp at two. The whistle was missing at the third, and was then found good.
pub fn write_three_faults(crew: Crew) {
  Crew { id, amr, badr, dina, .. } = crew
  hand_over(id, amr, "gggggg", badr, "gggggg")
  hand_over(id, badr, "gggggf", dina, "gggggf")
  hand_over(id, dina, "fgggmf", amr, "fgggmf")
  hand_over(id, amr, "fggggf", badr, "fggggf")
}
