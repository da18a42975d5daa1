import tasks
import test_tabs { open_tab }
import server/scenarios
import ../share/samples
import ./helpers/accounts { invited, join_by_form, joined, signed_in }
import ./helpers/library { published, publishing, stage_of, titled, with_names }
import ./helpers/pairing { pair_up, white_wins }
import ./helpers/refusals { refusal, title_taken, title_unreadable }
import ./main { play }

test "a new club's library is empty, and a sign-out clears every tab" with scenarios, test_tabs {
  play(() => {
    tab = open_tab("/library")
    join_by_form(tab, "ann")
    expect tab.is_visible("No games have been published yet.")
    open_tab("/").click("Sign out")
    expect tab.is_visible("Sign in") and not tab.is_visible("Library")
  })
}

test "a member sees published and retired rulebooks, but no drafts" with scenarios {
  play(() => {
    (admin, ann) = (signed_in("admin"), joined("ann"))
    admin.send(Server.rulebooks.retire(published(samples.hedgerow())))
    _ = published()
    draft = admin.send(Server.rulebooks.add(samples.blank()))
    expect ann.send(Server.rulebooks.list()).map(it => "{it.design.name}: {it.stage.name}")
      == ["Harbor Lights: published", "Hedgerow: retired"]
    expect ann.send(Server.rulebooks.get(draft)) fails e and e.kind is :not_found
    expect ann.send(Server.rulebooks.add(samples.blank())) fails e and e.kind is :forbidden
    expect admin.send(Server.rulebooks.retire(draft)) fails e and e.kind is :invalid
  })
}

test "a draft isn't published if it has a problem, or has changed since it was seen"
    with scenarios {
  play(() => {
    admin = signed_in("admin")
    id = admin.send(Server.rulebooks.add(samples.blank()))
    as_it_was = admin.send(Server.rulebooks.get(id))
    var nameless = samples.blank()
    nameless.rules.kinds[0].name = ""
    _ = admin.send(Server.rulebooks.save(id, Edit.of(samples.blank(), nameless)))
    expect admin.send(Server.rulebooks.publish(Seen.of(as_it_was))) fails e
      and e.code == "changed_elsewhere"
    expect admin.send(Server.rulebooks.delete(Seen.of(as_it_was))) fails e
      and e.code == "changed_elsewhere"
    as_it_is = admin.send(Server.rulebooks.get(id))
    expect admin.send(Server.rulebooks.publish(Seen.of(as_it_is))) fails e
      and e.message == "Give every piece a name."
  })
}

test "a published rulebook can't be edited or deleted" with scenarios {
  play(() => {
    (admin, id) = (signed_in("admin"), published())
    saved = admin.send(Server.rulebooks.get(id))
    expect admin.send(Server.rulebooks.save(id, Edit.of(saved.design, samples.blank()))) fails e
      and e.message.contains("make a copy")
    expect admin.send(Server.rulebooks.delete(Seen.of(saved))) fails e
      and e.message.contains("has been published")
  })
}

test "a copy is saved under any title, but only published under a readable one of its own"
    with scenarios {
  play(() => {
    (admin, _) = (signed_in("admin"), published())
    id = admin.send(Server.rulebooks.add(samples.harbor_lights()))
    attempts: [(design.Title, Text?)] = [
      ("Harbor Lights", title_taken),
      ("harbor  lights", title_taken),
      (" Harbor\u{a0}Li\u{ad}ghts ", title_taken),
      ("\u{ad}", title_unreadable),
      ("Harbor\nNights", title_unreadable),
      ("Harbor \u{202e}sthgiL", title_unreadable),
      ("Harbor Lights II", none),
    ]
    for (title, reason) in attempts {
      was = admin.send(Server.rulebooks.get(id)).design
      expect admin.send(Server.rulebooks.save(id, Edit.of(was, titled(title)))).name == title
      expect refusal(admin, publishing(admin, id)) == reason
      expect stage_of(admin, id) == if reason is none { Stage.published } else { Stage.draft }
    }

    _ = published(titled("H\u{430}rbor Lights"))  // That letter is Cyrillic.
  })
}

test "spaces and blanks don't make a title or a piece's name its own" with scenarios {
  play(() => {
    (admin, _) = (signed_in("admin"), published())
    attempts: [(Design, Text?)] = [
      (titled("HarborLights"), title_taken),
      (titled("Harbor Lights\u{fff9}"), title_taken),
      (titled("\u{2800}"), title_unreadable),
      (with_names("Harbor Lights+", "Gull\u{2800}"), "Give each piece a different name."),
      (with_names("Harbor Lights+", "\u{2800}"), "Give every piece a name."),
      (with_names("Harbor Lights+", "Gull+", "♞"), none),
    ]
    for (invention, reason) in attempts {
      id = admin.send(Server.rulebooks.add(invention))
      expect refusal(admin, publishing(admin, id)) == reason
      expect stage_of(admin, id) == if reason is none { Stage.published } else { Stage.draft }
    }
  })
}

test "a retired rulebook holds no title, and only comes back while its own is free" with scenarios {
  play(() => {
    (admin, first) = (signed_in("admin"), published())
    pair = pair_up(joined("ann"), joined("bo"), first)
    admin.send(Server.rulebooks.retire(first))
    second = published()
    expect refusal(admin, publishing(admin, first)) == title_taken
    expect stage_of(admin, first) == :retired
    pair.play_line(white_wins)
    expect pair.record().game.outcome == :stuck(:black)
    admin.send(Server.rulebooks.retire(second))
    expect refusal(admin, publishing(admin, first)) is none
    expect stage_of(admin, first) == :published
  })
}

test "of two organizers who publish one title at once, one is refused" with scenarios {
  play(() => {
    organizers = [signed_in("admin"), invited("olga", :organizer).0]
    drafts = organizers.map(it => {
      it.send(Server.rulebooks.get(it.send(Server.rulebooks.add(samples.harbor_lights()))))
    })

    simulate(only: [], () => {
      replies = tasks.map_index(2, i => {
        organizers[i].post_call(Server.rulebooks.publish(Seen.of(drafts[i])))
      })

      expect replies.count(it => it.status() == 200) == 1
      expect replies.count(it => it.contains(title_taken)) == 1
      expect organizers[0].send(Server.rulebooks.list()).count(it => it.stage is :published) == 1
    })
  })
}
