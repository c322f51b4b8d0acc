// What the scenes share.
import server/scenarios { TestClient }
import ./crossing { Sign }
import ./setup

pub fn new_crossing(inspector: TestClient, name: Str) -> Text {
  inspector.send(Server.setup.open_crossing(Sign { name, place: "Tanta to Zagazig, km 27" }))
}
