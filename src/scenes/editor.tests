import calls { Edit, Seen }
import test_tabs { BrowserTab, css }
import server/scenarios { TestClient, wait }
import ../../share/rules { Kind }
import ../../share/samples
import ../helpers/accounts { invited, joined, signed_in }
import ../helpers/pages { click_each, pieces_shown, press_squares }
import ../main { play }
import ../rulebooks

with scenarios, test_tabs

test "an organizer invents a game from scratch, tries it, and publishes it" {
  play(() => {
    tab = invited("olga", :organizer).0.open_tab("/")
    click_each(tab, ["Library", "Invent a game", "From scratch", "Add a piece"])
    expect tab.is_visible("This can't be played yet. Give every piece a name.")
    tab.type("Game's name", "Mousetrap")
    tab.type("Piece's name", "Mouser")
    click_each(tab, ["Use the cat", "2 forward, 1 right"])
    click_each(tab, ["Slide", "Move only", "One square", "1 forward, 0 right", "Board and setup"])
    tab.type("Ranks deep", "4")
    tab.click("Mouser")
    press_squares(tab, "a1")

    // The Mouser has two leaps and three squares to slide to. The Monarch has four steps, since
    // Black's Mouser covers d2.
    tab.click("Try it")
    expect tab.is_visible("White has 9 legal moves.")
    click_each(tab, ["Save draft", "Publish", "Publish it"])

    reader = joined("ann").open_tab(tab.address())
    expect reader.is_visible("Mousetrap") and reader.has_text(css("hgroup"), "Invented by olga")
    expect pieces_shown(reader)
      == ["c4 Black Monarch", "e4 Black Mouser", "a1 White Mouser", "c1 White Monarch"]
    expect reader.texts(css(".guide li:last-child p"))
      == ["Leaps 2 by 1 in any direction.", "Slides forward, without capturing."]
  })
}

test "an organizer changes what's protected and promoted, and removes a piece" {
  play(() => {
    tab = signed_in("admin").open_tab("/")
    click_each(tab, ["Library", "Invent a game", "From the sample Harbor Lights", "Herring"])
    tab.type("On the far rank", "Becomes Gull")
    click_each(tab, ["Tug", "Make it the protected piece", "Beacon", "Remove it", "Save draft"])
    expect tab.texts(css(".guide h3")) == ["Tug", "Gull", "Herring"]
    expect tab.has_text(css("main"), "Keep your Tug safe")
    expect tab.is_visible("On the far rank, it's promoted to Gull.")
  })
}

test "a ninth kind of piece can't be added until one is removed" {
  play(() => {
    tab = signed_in("admin").open_tab("/library")
    click_each(tab, ["Invent a game", "From the sample Harbor Lights"])
    for _ in 0..4 {
      tab.click("Add a piece")
      wait(1s)
    }

    expect tab.texts(css(".kinds button"))
      == ["Beacon", "Tug", "Gull", "Herring", "Unnamed", "Unnamed", "Unnamed", "Unnamed"]
    expect tab.is_disabled("Add a piece") and tab.is_visible("Never moves.")
    expect tab.is_visible("This can't be played yet. Give every piece a name.")
    tab.click("Remove it")
    expect tab.count(css(".kinds button")) == 7 and tab.is_enabled("Add a piece")
    expect tab.is_visible("Choose a piece to work on.")
  })
}

test "a step to one side is drawn on that side" {
  play(() => {
    tab = signed_in("admin").open_tab("/library")
    click_each(tab, [
      "Invent a game", "From scratch", "Add a piece", "One square", "3 forward, 2 right",
    ])
    expect tab.count(css(".spot .mark")) == 1 and tab.count(css(".spot:nth-child(6) .mark")) == 1
    expect tab.is_visible("Leaps 3 by 2 forward and right.")
  })
}

test "two organizers who edit at once both keep their changes" {
  play(() => {
    (admin, (olga, _)) = (signed_in("admin"), invited("olga", :organizer))
    id = admin.send(Server.rulebooks.add(samples.blank()))
    (first, second) = (admin.open_tab("/library/{id}/edit"), olga.open_tab("/library/{id}/edit"))
    second.type("Piece's name", "Queen")
    first.type("Game's name", "Duel")
    first.click("Save draft")

    // Olga's first press only shows her what has changed.
    click_each(second, ["Save draft", "Save draft"])
    saved = admin.send(Server.rulebooks.get_draft(id)) else never
    expect saved.name == "Duel" and saved.rules.kinds[0].name == "Queen"
  })
}

test "unsaved work can be saved, whatever another organizer does to the draft, and whenever" {
  set_time_limit(5m)
  play(() => {
    (admin, (olga, _)) = (signed_in("admin"), invited("olga", :organizer))
    id = admin.send(Server.rulebooks.add(samples.blank()))
    tab = olga.open_tab("/library/{id}/edit")
    tab.type("Game's name", "Mousetrap")
    click_each(tab, ["Add a piece", "2 forward, 1 right"])
    is_saving = each(false, true)
    if is_saving {
      tab.set_network(:late_request(1500ms))
      tab.click("Save draft")
    }

    (seen, deed) =
      (Seen.of(admin.send(Server.rulebooks.get(id))), each("publish", "retire", "delete"))
    admin.send(
      if deed == "delete" { Server.rulebooks.delete(seen) } else { Server.rulebooks.publish(seen) }
    )
    if deed == "retire" { admin.send(Server.rulebooks.retire(id)) }
    wait(3s)

    tab.click(css(".editor button.primary"))
    expect tab.texts(css("h1")) == ["Mousetrap"]
      and tab.is_visible("Leaps 2 by 1 in any direction.")
    expect admin.send(Server.rulebooks.list())
      .all(it => (it.id == id) == (it.design == samples.blank()))
  })
}

type Presser = mouse | finger | enter | space

// The second press goes where the first did, whatever is there by then.
fn press_twice(tab: BrowserTab, label: Str, presser: Presser, gap: Duration) {
  tab.focus(label)
  tab.hover(label)
  spot = tab.bounding_box(label)
  for _ in 0..2 {
    match presser {
      :mouse => {
        tab.pointer_down()
        tab.pointer_up()
      }
      :finger => {
        page = tab.bounding_box(css("body"))
        (x, y) = (spot.x + spot.width / 2.0, spot.y + spot.height / 2.0)
        tab.finger_down(css("body"), x - page.x, y - page.y)
        tab.finger_up()
      }
      :enter | :space => tab.press(presser.name)
    }

    wait(gap)
  }
}

test "pressing Remove it twice removes only the chosen piece" {
  set_time_limit(5m)
  play(() => {
    admin = signed_in("admin")
    (tab, presser) = (admin.open_tab("/library"), each(Presser.all))
    if presser is :finger { tab.resize(390, 800) }
    click_each(tab, ["Invent a game", "From the sample Harbor Lights", "Tug"])
    press_twice(tab, "Remove it", presser, each(100ms, 400ms))
    expect tab.texts(css(".kinds button")) == ["Beacon", "Gull", "Herring"]

    tab.click("Save draft")
    (was, saved) =
      (samples.harbor_lights().rules, copy admin.send(Server.rulebooks.list())[0].design.rules)
    expect saved.kinds == was.kinds.filter(it => it.name != "Tug")
    expect saved.setup.pieces() == was.setup.pieces().filter(it => it.piece.emblem is not :anchor)

    click_each(tab, ["Edit", "Gull", "Remove it"])
    expect tab.texts(css(".kinds button")) == ["Beacon", "Herring"]
  })
}

// What may happen to the list of pieces while one of them is chosen.
type Upset = removed | new_emblem | added_elsewhere | removed_elsewhere(Int) | reordered_elsewhere

fn upset(tab: BrowserTab, other: TestClient, id: Str, what: Upset) {
  was = other.send(Server.rulebooks.get_draft(id)) else never
  var now = copy was
  match what {
    :removed => if tab.is_visible("Remove it") { tab.click("Remove it") }
    :new_emblem => if tab.is_visible("Use the cat") { tab.click("Use the cat") }
    :added_elsewhere => now.rules.kinds.insert(0, Kind { emblem: :cat, name: "Cat", steps: [] })
    :removed_elsewhere(at) => _ = now.rules.kinds.remove(at)
    :reordered_elsewhere => now.rules.kinds.reverse()
  }

  _ = other.send(Server.rulebooks.save(id, Edit.of(was, now)))
  wait(1s)
}

test "however the pieces change, no other takes the place of the one that was chosen" {
  set_time_limit(5m)
  play(() => {
    (admin, harbor, part) =
      (signed_in("admin"), samples.harbor_lights(), each("Pieces", "Board and setup"))
    tab = admin.open_tab("/")
    upsets: List<Upset> = [:removed, :new_emblem, :added_elsewhere, :reordered_elsewhere]
    for what in upsets + List.filled_by(4, at => Upset.removed_elsewhere(at)) {
      for chosen in harbor.rules.kinds {
        id = admin.send(Server.rulebooks.add(harbor))
        tab.visit("/library/{id}/edit")
        click_each(tab, [part, chosen.name])
        upset(tab, admin, id, what)
        listed = tab.texts(css(".kinds button"))
        expect tab.texts(css(".kinds [aria-pressed=true]"))
          == listed.filter(name => name == chosen.name)
        if tab.is_visible("Remove it") {
          tab.click("Remove it")
          expect tab.texts(css(".kinds button")) == listed.filter(name => name != chosen.name)
        }

        tab.click("Save draft")
      }
    }
  })
}
