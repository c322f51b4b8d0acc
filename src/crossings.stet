// How things stand at each crossing.
import server/backend { User }
import ./access
import ./crossing { Crossing, Sign }
import ./equipment { Item }
import ./faults { Fault, Sighting }
import ./handovers { Status }
import ./notices { ShownNotice }
import ./repairs { ItemInShift, Permission, Repair, ShownRepair }
import ./sorting { Verdict }
import ./state { State }

pub data Hut { key id: Text, sign: Sign, items: List<Item> }

pub data Standing {
  item: Item,
  is_waiting: Bool,            // for repair
  fault: Fault?,               // what the last handover found in it
  notices: List<ShownNotice>,  // those that are open, oldest first
  target: ItemInShift,         // with the shift under way
  repair: ShownRepair?,        // its latest in this shift
  may_record: Permission,
  may_take_back: Permission,
  recent: List<Check>,  // its latest verdicts, oldest first
}

pub data Check { key number: Int, verdict: Verdict }

pub data Overview { key id: Text, sign: Sign, status: Status, standings: List<Standing> }

const recent_handovers = 12

// Each item in use that has an open notice is there, and is waiting for repair.
spec fn misses_no_notice(db: State, id: Str, crossing: Crossing, standings: [Standing]) -> Bool {
  shift = db.shifts.row(id) else return true
  every item in crossing.items {
    if not item.is_withdrawn and notices.has_unended(db, id, shift.number, item.id) {
      standings.any(it => it.item == item and it.is_waiting and not it.notices.is_empty())
    }
  }
}

export query list(user: User, db: State) -> List<Overview> {
  claim if succeeds {
    every overview in result {
      db.crossings.row(overview.id) is some(hut)
        and misses_no_notice(db, overview.id, hut, overview.standings)
    }
  }

  access.visible_crossings(db, user).map(((id, crossing)) => Overview {
    id,
    sign: crossing.sign,
    status: handovers.status_at(user, db, id, crossing),
    standings: standings_at(user, db, id, crossing),
  })
}

export query get(user: User, db: State, id: Text) -> Hut {
  crossing = access.visible_crossing(db, user, id)
  Hut { id, sign: crossing.sign, items: crossing.items_in_use() }
}

export query standings(user: User, db: State, id: Text) -> List<Standing> {
  claim if succeeds {
    db.crossings.row(id) is some(hut) and misses_no_notice(db, id, hut, result)
  }

  standings_at(user, db, id, access.visible_crossing(db, user, id))
}

fn standings_at(user: User, db: State, id: Str, crossing: Crossing) -> List<Standing> {
  claim misses_no_notice(db, id, crossing, result)

  shift = db.shift_at(id).number
  pages = db.handovers.all().under(id).reversed().limit(recent_handovers).to_list().reversed()
  crossing.items_in_use().map(item => {
    fault: Fault? = if pages.last() is some((key, _)) {
      faults.fault_at(user, db, crossing, Sighting {
        crossing_id: id,
        number: key.1,
        item_id: item.id,
      })
    } else {
      none
    }

    open_notices = notices.left_open(db, id, crossing, shift, item.id)
    is_waiting = fault?.outcome == :open or not open_notices.is_empty()
    target = ItemInShift { crossing_id: id, shift, item_id: item.id }
    repair: Repair? = repairs.made(db, target).last()
    Standing {
      item,
      is_waiting,
      fault,
      notices: open_notices,
      target,
      repair: repair.map(latest => ShownRepair(db, latest)),
      may_record: if is_waiting {
        repairs.may_record(user, db, crossing, target, repair?.id)
      } else {
        :denied
      },
      may_take_back: repair.map(
        latest => repairs.may_take_back(user, db, crossing, target, latest.id)
      ) else :denied,
      recent: pages.filter_map(((key, handover)) => {
        Check { number: key.1, verdict: try handover.lines.get(item.id)?.verdict }
      }),
    }
  })
}
