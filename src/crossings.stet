// How things stand at each crossing.
import server/backend { User }
import ./access
import ./crossing { Crossing, Sign }
import ./equipment { Item }
import ./faults { Fault }
import ./handovers { Status }
import ./repairs { Sighting }
import ./sorting { Verdict }
import ./state { State }

pub data Hut { key id: Text, sign: Sign, items: List<Item> }

// An item, the fault that the last handover found in it, and its latest verdicts, oldest first.
pub data Standing { item: Item, fault: Fault?, recent: List<Check> }
pub data Check { key number: Int, verdict: Verdict }

pub data Overview { key id: Text, sign: Sign, status: Status, standings: List<Standing> }

const recent_handovers = 12

export query list(user: User, db: State) -> List<Overview> {
  access.visible_crossings(db, user).map(((id, crossing)) => Overview {
    id,
    sign: crossing.sign,
    status: handovers.status_at(user, db, id, crossing),
    standings: standings_at(user, db, id, crossing),
  })
}

export query get(user: User, db: State, id: Text) -> Hut {
  crossing = access.visible_crossing(db, user, id)
  Hut { id, sign: crossing.sign, items: crossing.items_in_use() }
}

export query standings(user: User, db: State, id: Text) -> List<Standing> {
  standings_at(user, db, id, access.visible_crossing(db, user, id))
}

fn standings_at(user: User, db: State, id: Str, crossing: Crossing) -> List<Standing> {
  number = db.shift_at(id).number - 1
  pages = db.handovers.all().under(id).reversed().limit(recent_handovers).to_list().reversed()
  crossing.items_in_use().map(item => Standing {
    item,
    fault: faults.fault_at(user, db, crossing, Sighting {
      crossing_id: id,
      number,
      item_id: item.id,
    }),
    recent: pages.filter_map(((key, handover)) => {
      Check { number: key.1, verdict: try handover.lines.get(item.id)?.verdict }
    }),
  })
}
