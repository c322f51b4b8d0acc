// What the scenes share.
import calls { Seen }
import server/scenarios { TestClient }
import ./account { joined, signed_in }
import ./crossing { Sign }
import ./handovers
import ./people { id_of }
import ./roster
import ./setup

pub fn new_crossing(inspector: TestClient, name: Str) -> Text {
  inspector.send(Server.setup.open_crossing(Sign { name, place: "Tanta to Zagazig, km 27" }))
}

pub data Person { id: Text, client: TestClient }

// Has someone join, and posts them to the crossing.
pub fn posted(inspector: TestClient, crossing_id: Str, name: Str) -> Person {
  client = joined(name)
  id = id_of(inspector, name)
  inspector.send(Server.roster.post(crossing_id, id))
  Person { id, client }
}

// A crossing with the usual equipment, and the people who work there.
pub data Crew { id: Text, inspector: TestClient, amr: Person, badr: Person, dina: Person }

// Amr is on duty, and there has been no handover.
pub fn Crew.new() -> Crew {
  inspector = signed_in("admin")
  id = new_crossing(inspector, "Mit Ghamr")
  (amr, badr, dina) =
    (posted(inspector, id, "Amr"), posted(inspector, id, "Badr"), posted(inspector, id, "Dina"))
  put_on_duty(inspector, id, amr)
  Crew { id, inspector, amr, badr, dina }
}

pub fn put_on_duty(inspector: TestClient, crossing_id: Str, keeper: Person) {
  duty = inspector.send(Server.roster.get(crossing_id)).duty
  inspector.send(Server.roster.put_on_duty(crossing_id, Seen.of(duty), keeper.id))
}

// Has `incoming` begin to take over from whoever is on duty, and returns the handover's id.
pub fn begin_handover(crossing_id: Str, incoming: Person) -> Text {
  duty = incoming.client.send(Server.handovers.status(crossing_id)).duty
  incoming.client.send(Server.handovers.begin(crossing_id, Seen.of(duty), incoming.id))
  incoming.client.send(Server.handovers.status(crossing_id)).handover?.id else panic("it has begun")
}
