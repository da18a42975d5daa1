import test_tabs { css }
import server/scenarios
import ../../share/samples
import ../helpers/accounts { joined, signed_in }
import ../helpers/library { published }
import ../helpers/pages { click_each, pieces_shown, press_squares }
import ../helpers/refusals { title_taken }
import ../main { play }
import ../rulebooks

with scenarios, test_tabs

test "a member reads how a game is set up and how its pieces move" {
  play(() => {
    _ = published(samples.last_post())
    tab = joined("ann").open_tab("/library")
    expect tab.is_visible("5 × 6 board, 5 kinds of piece") and not tab.is_visible("Invent a game")
    tab.click("Last Post")
    expect pieces_shown(tab)[..3] == ["a6 Black Steamer", "b6 Black Courier", "c6 Black Postmaster"]
    expect tab.texts(css(".guide li:last-child p")) == [
      "Steps one square forward, without capturing.",
      "Steps one square diagonally forward, only to capture.",
      "On the far rank, it's promoted to Steamer.",
    ]

    // The piece is the 25th of the diagram's 49 squares, so the 18th is straight ahead.
    expect tab.count(css(".guide li:last-child .mark")) == 3
    expect tab.count(css(".guide li:last-child .spot:nth-child(18) .leap.moving")) == 1
    expect tab.texts(css(".guide li:first-child .badge")) == ["Protected"]
    expect not tab.is_visible("Retire")
  })
}

test "an organizer publishes a sample, retires it, brings it back, and deletes a copy" {
  play(() => {
    admin = signed_in("admin")
    tab = admin.open_tab("/library/{admin.send(Server.rulebooks.add(samples.hedgerow()))}")
    click_each(tab, ["Publish", "Publish it", "Retire", "Retire it"])
    expect tab.is_visible("Retired")
    click_each(tab, ["Bring back", "Make a copy", "Cancel", "Delete", "Delete it"])
    expect tab.texts(css(".tile h2")) == ["Hedgerow"] and tab.count(css(".badge")) == 0
  })
}

test "an organizer is told what to do about a title that's taken" {
  play(() => {
    first = published()
    tab = signed_in("admin").open_tab("/library/{first}")
    click_each(tab, ["Make a copy", "Save draft", "Publish", "Publish it"])
    expect tab.is_visible(title_taken) and tab.texts(css("hgroup .badge")) == ["Draft"]
    tab.click("Edit")
    tab.type("Game's name", "Harbor Lights II")
    click_each(tab, ["Save draft", "Publish", "Publish it"])
    expect tab.is_visible("Play this game") and not tab.is_visible(title_taken)

    tab.visit("/library/{first}")
    click_each(tab, ["Retire", "Retire it"])
    _ = published()
    tab.click("Bring back")
    expect tab.is_visible(title_taken) and tab.is_visible("Retired")
  })
}

test "a member practices both sides, on the board and from the list" {
  play(() => {
    tab = joined("ann").open_tab("/library/{published(samples.last_post())}")

    // Five Letters can step forward, and the Dove has two leaps.
    expect tab.is_visible("White has 7 legal moves.")
    expect tab.texts(css(".choices button")) == ["a3", "c3", "a3", "b3", "c3", "d3", "e3"]
    press_squares(tab, "b1")
    expect tab.texts(css(".target")) == ["a3", "c3"]
    press_squares(tab, "c3")
    tab.click("Letter a5–a4")
    tab.click("Dove c3×a4")
    expect tab.texts(css(".last")) == ["a4 White Dove", "c3"] and pieces_shown(tab).size == 19
    tab.click("Undo")
    expect pieces_shown(tab).has("a4 Black Letter")
    tab.click("Start over")
    expect pieces_shown(tab).has("b1 White Dove")
  })
}
