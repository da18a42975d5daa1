// Rulebooks for a scene.
import calls { Seen }
import server/scenarios { TestClient }
import /share/design { Design }
import /share/rules { KindName }
import /share/samples
import ../rulebooks { Stage }
import ./accounts { signed_in }

// Has the admin publish a game, and returns its rulebook's id.
pub fn published(invention: Design = samples.harbor_lights()) -> Text {
  admin = signed_in("admin")
  id = admin.send(Server.rulebooks.add(invention))
  admin.send(Server.rulebooks.publish(Seen.of(admin.send(Server.rulebooks.get(id)))))
  id
}

// Harbor Lights under another title.
pub fn titled(name: design.Title) -> Design { Design { ..samples.harbor_lights(), name } }

// Harbor Lights under this title, with other names for its Tug and its Herring.
pub fn renamed(title: design.Title, tug: KindName, herring: KindName = "Herring") -> Design {
  var invention = titled(title)
  (invention.rules.kinds[1].name, invention.rules.kinds[3].name) = (tug, herring)
  invention
}

pub const title_taken =
  "Another published game has that title. Use another title, or retire the other game."

pub const title_unreadable = "That title has characters that don't show. Use another title."

// Tries to publish a rulebook or bring it back. Gives the refusal, if any, and its stage afterward.
pub fn try_publishing(organizer: TestClient, id: Str) -> (Text?, Stage) {
  var refusal: Text? = none
  seen = Seen.of(organizer.send(Server.rulebooks.get(id)))
  organizer.send(Server.rulebooks.publish(seen)) catch e {
    expect e.kind is :invalid
    refusal = e.message
  }

  (refusal, organizer.send(Server.rulebooks.get(id)).stage)
}
