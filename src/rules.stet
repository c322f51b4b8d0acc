// The rules that every change has to follow, which `State.rules` runs. Each subject has a file in
// rules/. That begins with its rules, each of which says which rows it looks at, and goes on to the
// tests that they make of one row. This file has the tests that several subjects use.
//
// They state the rules in their own words, and not by calling the code that they check.
part rules/names
part rules/crossings
part rules/shifts
part rules/lists
part rules/book
part rules/repairs
part rules/notices

import server/members { Member, Members }
import server/private_rows
import server/private_rows { Private }
import server/saved_state { Tx }
import ./book { Handover, Marks }
import ./crossing { Crossing, Pair, Shift }
import ./equipment { Item }
import ./notices { Ending, Notice }
import ./profiles { Profile }
import ./repairs { Repair, Repairs }
import ./roles { Role }
import ./sorting { Line }
import ./spelling { can_be_seen }
import ./state { State }

fn is_inspector(tx: Tx) -> Bool { tx.role >= Role.inspector.rank() }

// An inspector's powers at a crossing stop while they've had its hut in the shift under way, or are
// taking it over.
fn may_inspect(before: State, id: Str, user_id: Str, has_rank: Bool) -> Bool {
  shift = before.shifts.get(id) else return has_rank
  has_rank and not shift.keeper_ids.has(user_id) and shift.handover?.pair.incoming_id != user_id
}

fn takes_part(pair: Pair, user_id: Str) -> Bool {
  pair.outgoing_id == user_id or pair.incoming_id == user_id
}
