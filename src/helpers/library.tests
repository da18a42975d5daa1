// Rulebooks for a scene.
import calls { ExportCall, Seen }
import server/scenarios { TestClient }
import /share/design { Design }
import /share/rules { KindName }
import /share/samples
import ../rulebooks { Stage }
import ./accounts { signed_in }

// Has the admin publish a game, and returns its rulebook's id.
pub fn published(invention: Design = samples.harbor_lights()) -> Text {
  admin = signed_in("admin")
  id = admin.send(Server.rulebooks.add(invention))
  admin.send(publishing(admin, id))
  id
}

// The call by which this organizer publishes a rulebook as it is now, or brings it back.
pub fn publishing(organizer: TestClient, id: Str) -> ExportCall<()> {
  Server.rulebooks.publish(Seen.of(organizer.send(Server.rulebooks.get(id))))
}

pub fn stage_of(organizer: TestClient, id: Str) -> Stage {
  organizer.send(Server.rulebooks.get(id)).stage
}

// Harbor Lights under another title.
pub fn titled(name: design.Title) -> Design { Design { ..samples.harbor_lights(), name } }

// Harbor Lights under this title, with other names for its Tug and its Herring.
pub fn with_names(title: design.Title, tug: KindName, herring: KindName = "Herring") -> Design {
  var invention = titled(title)
  (invention.rules.kinds[1].name, invention.rules.kinds[3].name) = (tug, herring)
  invention
}
