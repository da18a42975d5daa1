// The line on a game's page. activity.tests has what counts as being active.
import test_tabs { BrowserTab, css }
import server/scenarios { becomes_true, wait }
import ../challenges
import ../endings
import ../helpers/accounts { joined }
import ../helpers/library { published }
import ../helpers/pages { click_each, last_active_shown, open_both }
import ../helpers/pairing { Pairing, new_game, opening }
import ../helpers/timing { days }
import ../main { play }

with scenarios, test_tabs

fn moment_given(tab: BrowserTab) -> Text? {
  tab.attribute(css(".last-active time"), "title")?.replace("\u{202f}", " ")
}

test "each page says when the opponent was last active, and keeps up with no reload" {
  play(() => {
    (white, black) = (joined("ann"), joined("bo"))
    id = white.send(Server.challenges.send(published(), none, :white))
    wait(days(1))
    black.send(Server.challenges.accept(id))
    wait(days(2))
    (ann, bo) = open_both(Pairing { white, black, id })
    expect last_active_shown(ann) == ["bo", "Last active 2 days ago"]
    expect last_active_shown(bo) == ["ann", "Last active 3 days ago"]

    click_each(ann, ["Gull c1–d3", "Send move"])
    expect becomes_true(3s, () => last_active_shown(bo) == ["ann", "Last active now"])
    expect moment_given(bo) == "Mar 4, 2027, 9:00 AM"
    expect last_active_shown(ann) == ["bo", "Last active 2 days ago"]
    wait(5m + 30s)
    expect last_active_shown(bo) == ["ann", "Last active 5 minutes ago"]
  })
}

test "news of the opponent's activity leaves an unsent move as it was" {
  play(() => {
    pair = new_game()
    wait(days(2))
    ann = pair.white.open_tab("/games/{pair.id}")
    click_each(ann, ["Gull c1–d3", "Leave a reply", "Gull b5–a3", "Gull d3×c5"])
    ann.type(css(".composer input"), "Still there?")
    _ = pair.black.send(Server.challenges.send(pair.record().game.rulebook_id, none, :white))
    wait(3s)
    expect last_active_shown(ann) == ["bo", "Last active now"]
    ann.click("Send move")
    expect pair.record().turns.map(it => it.note) == ["Still there?"]
    expect pair.record().my_plans.size == 1
  })
}

test "a stored reply that plays itself leaves the line as it was" {
  play(() => {
    pair = new_game()
    wait(days(1))
    pair.white.send(opening(pair, ["b5a3 d3c1"]))
    wait(days(3))
    bo = pair.black.open_tab("/games/{pair.id}")
    click_each(bo, ["Gull b5–a3", "Send move"])
    expect bo.is_visible("ann's stored reply played Gull d3–c1.")
    expect last_active_shown(bo) == ["ann", "Last active 3 days ago"]
  })
}

test "the line goes when the game ends" {
  play(() => {
    pair = new_game()
    (ann, bo) = open_both(pair)
    pair.white.send(Server.endings.resign(pair.id, 0))
    wait(3s)
    for tab in [ann, bo, joined("cy").open_tab("/games/{pair.id}")] {
      expect tab.is_visible("bo won") and last_active_shown(tab) == []
    }
  })
}
