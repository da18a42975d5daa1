// Changing the size of a draft's board.
import calls { Edit }
import test_tabs { BrowserTab, css }
import server/scenarios { wait }
import /share/board { Piece, square }
import /share/design { Design }
import /share/samples
import ../helpers/accounts { signed_in }
import ../helpers/pages { pieces_shown }
import ../main { play }
import ../rulebooks

with scenarios, test_tabs

// Also gives the draft's id.
fn open_setup(first: Design) -> (BrowserTab, Text) {
  admin = signed_in("admin")
  id = admin.send(Server.rulebooks.add(first))
  tab = admin.open_tab("/library/{id}/edit")
  tab.click("Board and setup")
  (tab, id)
}

// The size as the fields have it, and how many squares are drawn.
fn size_shown(tab: BrowserTab) -> Text {
  "{tab.value("Files across")} by {tab.value("Ranks deep")}, {tab.count(css("[data-square]"))}"
}

fn asks_about(tab: BrowserTab, pieces: Str) -> Bool {
  tab.is_visible("{pieces} would be taken off, for lack of a square.")
}

test "a size that would cost pieces is asked about, and canceling leaves all as it was" {
  play(() => {
    (tab, id) = open_setup(samples.last_post())
    standing = pieces_shown(tab)
    for is_by_key in [false, true] {
      tab.type("Files across", "4")
      expect tab.is_visible("Make the board 4 × 6?") and asks_about(tab, "4 pieces")
      if is_by_key { tab.press("escape") } else { tab.click(css("dialog button", text: "Cancel")) }
      expect size_shown(tab) == "5 by 6, 30"
      expect pieces_shown(tab) == standing and standing.size == 20
      wait(1s)
    }

    tab.type("Ranks deep", "3")
    expect asks_about(tab, "5 pieces")
    tab.click("Resize it")
    expect size_shown(tab) == "5 by 3, 15" and pieces_shown(tab).size == 15
    expect pieces_shown(tab)[5..10] == ["a", "b", "c", "d", "e"].map(it => "{it}2 Black Letter")

    tab.click("Save draft")
    saved = (signed_in("admin").send(Server.rulebooks.get_draft(id)) else never).rules
    expect (saved.files, saved.ranks, saved.setup.pieces().size) == (5, 3, 15)
  })
}

test "a size that costs nothing asks nothing" {
  play(() => {
    (tab, _) = open_setup(samples.harbor_lights())
    for (files, shown) in [("3", "3 by 5, 15"), ("8", "8 by 5, 40")] {
      tab.type("Files across", files)
      expect not tab.is_visible("Resize it")
      expect size_shown(tab) == shown and pieces_shown(tab).size == 10
    }
  })
}

test "a save that comes in during the question is counted, and isn't undone" {
  play(() => {
    (tab, id) = open_setup(samples.last_post())
    tab.type("Files across", "4")
    var fuller = samples.last_post()
    for name in ["a3", "e3"] {
      fuller.rules.setup.put(square(name), Piece { side: :white, emblem: :bird })
    }

    _ = signed_in("admin").send(Server.rulebooks.save(id, Edit.of(samples.last_post(), fuller)))
    wait(2s)
    expect asks_about(tab, "5 pieces")
    tab.click("Resize it")
    expect size_shown(tab) == "4 by 6, 24"
    expect pieces_shown(tab).size == 17 and pieces_shown(tab).has("a3 White Dove")
  })
}
