// These tests break each rule in `State.rules` on purpose. The mutations never do, so nothing else
// would notice if a rule were weakened or removed.
import ./crossing { Sign }

fn sample_state() -> State {
  var db = State {}
  sign = Sign { name: "Mit Ghamr", place: "" }
  db.crossings.insert("x", Crossing { sign, keeper_ids: ["amr", "badr", "dina"] })
  db
}

// Returns the name of the rule that this edit breaks, if any. Nadia is the inspector.
fn broken_rule(user_id: Str, make_edit: fn(edit State)) -> Text? {
  before = sample_state()
  role: Role = if user_id == "nadia" { :inspector } else { :keeper }
  var after = copy before, tx = saved_state.fake_tx(user_id, Moment.epoch(), role.rank())
  make_edit(edit after)
  saved_state.run_rules(before, after, edit tx)
  tx.broken_rule.map(rule => "{rule.text()}")
}

test "only an inspector can set someone else's name" {
  expect broken_rule(each("amr", "nadia"), db => db.names.put("amr", "Amr")) is none
  expect broken_rule("badr", db => db.names.put("amr", "Amr"))
    == "only an inspector can set someone else's name"
}

test "only an inspector sets up a crossing" {
  other = Crossing { sign: Sign { name: "Zifta", place: "" } }
  id = each("x", "y")
  expect broken_rule("nadia", db => db.crossings.put(id, other)) is none
  expect broken_rule("amr", db => db.crossings.put(id, other))
    == "only an inspector sets up a crossing"
}
