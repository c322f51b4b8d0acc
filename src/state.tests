// These tests break each rule in `State.rules` on purpose. The mutations never do, so nothing else
// would notice if a rule were weakened or removed.
import ./crossing { OpenHandover, Pair, Sign }

fn sample_state() -> State {
  var db = State {}
  sign = Sign { name: "Mit Ghamr", place: "" }
  db.crossings.insert("x", Crossing { sign, keeper_ids: ["amr", "badr", "dina"] })
  db.shifts.insert("x", Shift { number: 2, began: Moment.epoch(), keeper_ids: ["amr"] })
  db
}

fn begin(edit db: State, outgoing_id: Str, incoming_id: Str) {
  handover = OpenHandover { id: "h", pair: Pair { outgoing_id, incoming_id } }
  db.shifts.put("x", Shift { ..db.shift_at("x"), handover })
}

// Returns the name of the rule that this edit breaks, if any. Nadia is the inspector.
fn broken_rule(user_id: Str, make_edit: fn(edit State)) -> Text? {
  before = sample_state()
  role: Role = if user_id == "nadia" { :inspector } else { :keeper }
  var after = copy before, tx = saved_state.fake_tx(user_id, Moment.epoch(), role.rank())
  make_edit(edit after)
  saved_state.run_rules(before, after, edit tx)
  tx.broken_rule.map(rule => "{rule.text()}")
}

test "only an inspector can set someone else's name" {
  expect broken_rule(each("amr", "nadia"), db => db.names.put("amr", "Amr")) is none
  expect broken_rule("badr", db => db.names.put("amr", "Amr"))
    == "only an inspector can set someone else's name"
}

test "only an inspector sets up a crossing" {
  other = Crossing { sign: Sign { name: "Zifta", place: "" } }
  id = each("x", "y")
  expect broken_rule("nadia", db => db.crossings.put(id, other)) is none
  expect broken_rule("amr", db => db.crossings.put(id, other))
    == "only an inspector sets up a crossing"
}

test "the keeper on duty hands over to one who's posted there" {
  rule = "the keeper on duty hands over to one who's posted there"
  expect broken_rule(each("amr", "badr"), db => begin(edit db, "amr", "badr")) is none
  expect broken_rule("dina", db => begin(edit db, "amr", "badr")) == rule
  expect broken_rule("dina", db => begin(edit db, "dina", "badr")) == rule
  expect broken_rule("amr", db => begin(edit db, "amr", "stranger")) == rule
}
