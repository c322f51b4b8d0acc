// Who may see and do what. Queries and mutations get their rows from these functions, and don't
// test the user themselves. What only an inspector may do takes a `Staff` in place of a `User`.
import calls
import server/backend { Staff, User }
import ./crossing { Crossing, Pair }
import ./roles { Role }
import ./state { State }

pub fn is_inspector(user: User) -> Bool { user.role >= Role.inspector.rank() }

fn may_see(user: User, crossing: Crossing) -> Bool {
  is_inspector(user) or crossing.keeper_ids.has(user.id)
}

// The crossings that the user may see, each with its id, in the order that they were opened.
pub fn visible_crossings(db: State, user: User) -> List<(Text, Crossing)> {
  db.crossings.all().to_list().filter(((_, crossing)) => may_see(user, crossing))
}

// A stranger can't tell whether the crossing exists.
pub fn visible_crossing(db: State, user: User, id: Str) -> Crossing {
  if db.crossings.get(id) is some(crossing) and may_see(user, crossing) { return crossing }
  fail calls.not_found("That isn't one of your crossings.")
}

pub fn inspected_crossing(db: State, _: Staff, id: Str) -> Crossing {
  db.crossings.get(id) else fail calls.not_found("That isn't one of your crossings.")
}

pub fn check_takes_part(user_id: Str, pair: Pair) {
  if not pair.has(user_id) {
    fail calls.forbidden("Only the two keepers of a handover can do that.")
  }
}

pub fn may_call_off(user: User, pair: Pair) -> Bool { is_inspector(user) or pair.has(user.id) }
