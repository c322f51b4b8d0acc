// How things stand at each crossing.
import server/backend { User }
import ./access
import ./crossing { Crossing, Sign }
import ./equipment { Item }
import ./state { State }

pub data Hut { key id: Text, sign: Sign, items: List<Item> }

export query list(user: User, db: State) -> List<Hut> {
  access.visible_crossings(db, user).map(((id, crossing)) => hut(id, crossing))
}

export query get(user: User, db: State, id: Text) -> Hut {
  hut(id, access.visible_crossing(db, user, id))
}

fn hut(id: Str, crossing: Crossing) -> Hut {
  Hut { id, sign: crossing.sign, items: crossing.items_in_use() }
}
