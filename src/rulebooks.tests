import test_tabs { open_tab }
import server/scenarios
import ../share/samples
import ./account { join_by_form, joined, signed_in }
import ./main { play }

// Has the admin publish a game, and returns its rulebook's id.
pub fn published(invention: Design = samples.harbor_lights()) -> Text {
  admin = signed_in("admin")
  id = admin.send(Server.rulebooks.add(invention))
  admin.send(Server.rulebooks.publish(Seen.of(admin.send(Server.rulebooks.get(id)))))
  id
}

test "a new club's library is empty, and a sign-out clears every tab" with scenarios, test_tabs {
  play(() => {
    tab = open_tab("/library")
    join_by_form(tab, "ann")
    expect tab.is_visible("No games have been published yet.")
    open_tab("/").click("Sign out")
    expect tab.is_visible("Sign in") and not tab.is_visible("Library")
  })
}

test "a member sees published and retired rulebooks, but no drafts" with scenarios {
  play(() => {
    (admin, ann) = (signed_in("admin"), joined("ann"))
    admin.send(Server.rulebooks.retire(published(samples.hedgerow())))
    _ = published()
    draft = admin.send(Server.rulebooks.add(samples.blank()))
    expect ann.send(Server.rulebooks.list()).map(it => "{it.design.name}: {it.stage.name}")
      == ["Harbor Lights: published", "Hedgerow: retired"]
    expect ann.send(Server.rulebooks.get(draft)) fails e and e.kind is :not_found
    expect ann.send(Server.rulebooks.add(samples.blank())) fails e and e.kind is :forbidden
    expect admin.send(Server.rulebooks.retire(draft)) fails e and e.kind is :invalid
  })
}

test "a draft isn't published if it has a problem, or has changed since it was seen"
    with scenarios {
  play(() => {
    admin = signed_in("admin")
    id = admin.send(Server.rulebooks.add(samples.blank()))
    as_it_was = admin.send(Server.rulebooks.get(id))
    var nameless = samples.blank()
    nameless.rules.kinds[0].name = ""
    _ = admin.send(Server.rulebooks.save(id, Edit.of(samples.blank(), nameless)))
    expect admin.send(Server.rulebooks.publish(Seen.of(as_it_was))) fails e
      and e.code == "changed_elsewhere"
    expect admin.send(Server.rulebooks.delete(Seen.of(as_it_was))) fails e
      and e.code == "changed_elsewhere"
    as_it_is = admin.send(Server.rulebooks.get(id))
    expect admin.send(Server.rulebooks.publish(Seen.of(as_it_is))) fails e
      and e.message == "Give every piece a name."
  })
}

test "a published rulebook can't be edited or deleted" with scenarios {
  play(() => {
    (admin, id) = (signed_in("admin"), published())
    saved = admin.send(Server.rulebooks.get(id))
    expect admin.send(Server.rulebooks.save(id, Edit.of(saved.design, samples.blank()))) fails e
      and e.message.contains("make a copy")
    expect admin.send(Server.rulebooks.delete(Seen.of(saved))) fails e
      and e.message.contains("has been published")
  })
}
