import server/saved_state
import ./profiles { Profile }

type Who = amr | badr | dina
type Spelling = ali | capital_ali | omar | sami
type Changes = List<(Who, Spelling)> where it.size <= 8

fn Spelling.text(self) -> UserName {
  if self == :capital_ali { "ALI" } else { @name }
}

fn people_called(names: [UserName]) -> State {
  var db = State {}
  for who in Who.all {
    db.names.put(who.name, names[Int(who)])
    db.profiles.put(who.name, Profile { email: "{who.name}@x", role: 0, is_disabled: false })
  }

  db
}

fn rename(edit db: State, who: Who, name: UserName) {
  set_name(edit db, saved_state.fake_tx(who.name, Moment.epoch()), who.name, name)
}

fn everyone_at(db: State, renames: Int) -> List<Text> {
  Who.all.map(who => name_at(db, who.name, renames))
}

test "an old name has an address while it could be taken for someone else's" {
  var db = people_called(["Amr", "Badr", "Dina"])
  rename(edit db, :dina, "Badr")
  expect everyone_at(db, 0) == ["Amr", "Badr (badr@x)", "Dina"]
  rename(edit db, :dina, "Dina Ali")
  expect everyone_at(db, 0) == ["Amr", "Badr", "Dina"]
  expect everyone_at(db, 1) == ["Amr", "Badr (badr@x)", "Badr (dina@x)"]
  expect everyone_at(db, 2) == ["Amr", "Badr", "Dina Ali"]
  rename(edit db, :badr, "Badr Hassan")
  expect everyone_at(db, 0) == ["Amr", "Badr (badr@x)", "Dina"]
}

test "records keep their names, and no two people ever read the same" (changes: Changes) {
  var names: List<UserName> = ["ali", "omar", "omar"]
  var db = people_called(names), records = List.filled(1, (0, copy names))
  for (who, spelling) in changes {
    rename(edit db, who, spelling.text())
    names[Int(who)] = spelling.text()
    records.push((db.renames, names))
  }

  var meanings = Map<Text, Who>()
  for (renames, then) in records {
    for who in Who.all {
      name = then[Int(who)]
      is_given_up = name_key(names[Int(who)]) != name_key(name)
      counted: List<List<UserName>> = if is_given_up {
        records.map(it => it.1)
      } else {
        [then, names]
      }

      is_shared = counted.any(everyone => {
        Who.all.any(other => other != who and name_key(everyone[Int(other)]) == name_key(name))
      })

      shown = name_at(db, who.name, renames)
      expect shown == (if is_shared { "{name} ({who.name}@x)" } else { name })
      expect meanings.get_or_insert(shown.lower_ascii(), who) == who
    }
  }
}
