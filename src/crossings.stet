// How things stand at each crossing.
import server/backend { User }
import ./access
import ./crossing { Sign }
import ./state { State }

pub data Hut { key id: Text, sign: Sign }

export query list(user: User, db: State) -> List<Hut> {
  access.visible_crossings(db, user).map(((id, crossing)) => Hut { id, sign: crossing.sign })
}
