import test_tabs { css }
import server/scenarios { wait }
import ../helpers/accounts { joined }
import ../helpers/pages { pieces_shown }
import ../helpers/pairing { new_game, opening }
import ../helpers/refusals { no_such_game }
import ../main { play }

with scenarios, test_tabs

test "a member steps through a finished game, by buttons, keys and its list of moves" {
  play(() => {
    pair = new_game()
    pair.white.send(opening(pair, ["b5a3 d3b4", "c4b3 a2b3"]))
    pair.play_line("b5a3")
    tab = joined("cy").open_tab("/games/{pair.id}")
    expect tab.texts(css(".result :is(h2, p)")) == ["ann won", "bo was left with no legal move."]
    expect tab.texts(css(".sheet :is(.move, .badge)"))
      == ["Gull c1–d3", "Gull b5–a3", "Gull d3–b4", "Stored reply"]
    expect tab.texts(css(".attacked")) == ["d5 Black Beacon"] and tab.is_disabled("Next move")
    expect tab.texts(css(".seat :is(strong, .badge)")) == ["bo", "ann", "Winner"]

    tab.click("To the start")
    expect tab.is_visible("0 of 3") and pieces_shown(tab).has("c1 White Gull")
    tab.press("right")
    expect tab.is_visible("1 of 3") and tab.texts(css(".last")) == ["d3 White Gull", "c1"]
    tab.click(css(".move", text: "Gull b5–a3"))
    expect tab.texts(css(".last")) == ["b5", "a3 Black Gull"] and tab.count(css(".attacked")) == 0
    expect tab.texts(css("[aria-current] .move")) == ["Gull b5–a3"]
    expect tab.texts(css(".caption")) == ["1… Gull b5–a3"]
    tab.click("Previous move")
    expect tab.is_visible("1 of 3")
  })
}

test "someone who follows a link to an unfinished game is told why they can't see it" {
  play(() => {
    tab = joined("cy").open_tab("/games/{new_game().id}")
    expect tab.is_visible(no_such_game)
  })
}

test "each player sees the board from their own side" {
  play(() => {
    pair = new_game()
    expect pieces_shown(pair.white.open_tab("/games/{pair.id}"))[..3]
      == ["b5 Black Gull", "c5 Black Tug", "d5 Black Beacon"]
    expect pieces_shown(pair.black.open_tab("/games/{pair.id}"))[..3]
      == ["c1 White Gull", "b1 White Tug", "a1 White Beacon"]
  })
}

test "a game's page has its counters, coordinates and dates right, and says whose move it is" {
  play(() => {
    pair = new_game()
    pair.play_line("c1d3 b5a3")
    wait(48h)
    pair.play_line("d3c5")
    tab = pair.black.open_tab("/games/{pair.id}")
    expect tab.texts(css(".board .protected + .occupant")) == ["a1 White Beacon", "d5 Black Beacon"]
    expect tab.texts(css(".board .white[data-emblem=feather] + .occupant")) == ["c5 White Gull"]
    expect tab.texts(css(".rank-name")) == ["1", "2", "3", "4", "5"]
    expect tab.texts(css(".file-name")) == ["d", "c", "b", "a"]
    expect tab.texts(css(".sheet small")) == ["Mar 1, 2027", "Mar 1, 2027", "Mar 3, 2027"]
    expect tab.texts(css(".seat :is(strong, .badge)")) == ["ann", "bo", "To move"]
  })
}

test "a stored reply's row has its mark and the day that it was played, and fits on a phone" {
  play(() => {
    pair = new_game()
    wait(24h)
    pair.white.send(opening(pair, ["b5a3 d3c1"]))
    wait(72h)
    pair.play_line("b5a3")
    tab = pair.black.open_tab("/games/{pair.id}")
    expect tab.texts(css(".sheet small")) == ["Mar 2, 2027", "Mar 5, 2027", "Mar 5, 2027"]
    expect tab.texts(css(".sheet li:last-child :is(.move, small, .badge)"))
      == ["Gull d3–c1", "Mar 5, 2027", "Stored reply"]
    expect tab.count(css(".sheet .badge")) == 1

    tab.resize(320, 640)
    expect not tab.overflows_horizontally(css("main"))
    expect not tab.overflows_horizontally(css(".scroller"))
  })
}
