import test_tabs { BrowserTab, css }
import server/scenarios { wait }
import ../helpers/pages { click_each, open_both, pieces_shown, press_squares }
import ../helpers/pairing { new_game, opening }
import ../main { play }

with scenarios, test_tabs

fn sealed(tab: BrowserTab) -> List<Text> { tab.texts(css(".envelope li > span")) }

test "a move goes with its note and replies, and only the reply that's played is ever shown" {
  play(() => {
    (ann, bo) = open_both(new_game())
    expect bo.is_visible("Waiting for ann") and bo.count(css("[data-square]:enabled")) == 0
    press_squares(ann, "c1 d3")
    expect ann.is_visible("Your move hasn't been sent yet.")
    click_each(ann, ["Leave a reply", "Gull b5–a3", "Gull d3×c5", "Leave a reply"])
    expect not ann.is_visible("Gull b5–a3")
    press_squares(ann, "b5 c3 b2 c3")
    ann.type(css(".composer input"), "Fair winds!")
    ann.click("Send move")
    expect sealed(ann) == ["If Gull b5–a3, then Gull d3×c5", "If Gull b5–c3, then Herring b2×c3"]

    wait(2s)
    expect bo.is_visible("ann played Gull c1–d3.") and bo.is_visible("“Fair winds!” — ann")
    expect not bo.received_text().contains(`"answer"`) and ann.received_text().contains(`"answer"`)
    click_each(bo, ["Gull b5–a3", "Send move"])
    wait(2s)
    expect bo.is_visible("ann's stored reply played Gull d3×c5.") and bo.is_visible("Your move")
    expect ann.is_visible("bo played Gull b5–a3.")
    expect ann.is_visible("Your stored reply played Gull d3×c5.") and sealed(ann) == []
  })
}

test "a player under attack is offered just the moves that meet it" {
  play(() => {
    pair = new_game()
    pair.play_line("a2b3 b5c3 c1d3 c5a5")
    ann = pair.white.open_tab("/games/{pair.id}")
    expect ann.is_visible("Your Beacon is under attack.")
    expect ann.texts(css(".choices :is(span:not(.token), button)"))
      == ["Herring b2", "a3", "Herring b3", "a2", "a4"]
  })
}

test "picking another move drops the first one's replies, and a note isn't sent twice" {
  play(() => {
    pair = new_game()
    ann = pair.white.open_tab("/games/{pair.id}")
    click_each(ann, [
      "Gull c1–b3", "Leave a reply", "Gull b5–a3", "Gull b3×c5", "Pick another move",
    ])
    expect pieces_shown(ann).has("c1 White Gull")
    ann.click("Gull c1–d3")
    expect sealed(ann) == []
    ann.type(css(".composer input"), "Hello")
    ann.click("Send move")
    pair.play_line("b5a3")
    wait(2s)
    ann.click("Gull d3–b4")
    expect ann.is_visible("This wins, since bo will have no legal move.")
    ann.click("Send move")
    expect ann.is_visible("ann won") and pair.record().turns.map(it => it.note) == ["Hello", "", ""]
  })
}

test "a waiting player adds a reply and takes one back" {
  play(() => {
    pair = new_game()
    pair.white.send(opening(pair, ["b5a3 d3c5"]))
    ann = pair.white.open_tab("/games/{pair.id}")
    click_each(ann, ["Leave a reply", "Herring c4–b3", "Never mind"])
    click_each(ann, [
      "Leave a reply",
      "Gull b5–c3",
      "Gull d3–b4",
      "Take back the reply to Gull b5–a3",
    ])
    ann.reload()
    expect sealed(ann) == ["If Gull b5–c3, then Gull d3–b4"] and ann.is_visible("1 of 5 used")
  })
}

test "a player who expects an answer that would beat them is told, and has no reply to pick" {
  play(() => {
    pair = new_game()
    pair.play_line("c1b3 b5a3 b3c5")
    ann = pair.white.open_tab("/games/{pair.id}")
    click_each(ann, ["Leave a reply", "Gull a3–c2"])
    expect ann.is_visible("You'd have no legal move, and would lose.")
    expect ann.is_visible("This hasn't been played.") and ann.count(css(".choices button")) == 0
    ann.click("Never mind")
    expect ann.is_visible("0 of 5 used") and not ann.is_visible("This hasn't been played.")
  })
}

test "a player with five replies isn't offered a sixth" {
  play(() => {
    pair = new_game()
    pair.white.send(opening(pair, [
      "b5a3 d3c1", "b5c3 d3c1", "c4b3 d3c1", "d4c3 d3c1", "c4d3 b1c1",
    ]))
    ann = pair.white.open_tab("/games/{pair.id}")
    expect ann.is_visible("5 of 5 used") and not ann.is_visible("Leave a reply")
  })
}

test "a player who takes a reply back too late is told" {
  play(() => {
    pair = new_game()
    pair.white.send(opening(pair, ["b5a3 d3c5"]))
    ann = pair.white.open_tab("/games/{pair.id}")
    ann.set_network(:late_request(3s))
    ann.click("Take back the reply to Gull b5–a3")
    pair.play_line("b5a3")
    wait(4s)
    expect ann.has_text(css("body"), "A move has been made since you looked.")
  })
}

test "a move is played once, whatever the network does" {
  play(() => {
    pair = new_game()
    pair.white.send(opening(pair, ["b5a3 d3c5"]))
    bo = pair.black.open_tab("/games/{pair.id}")
    bo.click("Gull b5–a3")
    bo.set_network(each(:lost_request(1), :lost_reply(1), :repeat(5s)))
    bo.click("Send move")
    wait(45s)
    expect bo.texts(css(".move")) == ["Gull c1–d3", "Gull b5–a3", "Gull d3×c5"]
    expect not bo.has_text(css("body"), "since you looked")
  })
}

test "no move can be picked in an earlier position" {
  play(() => {
    pair = new_game()
    pair.play_line("c1d3 b5a3")
    ann = pair.white.open_tab("/games/{pair.id}")
    ann.click("To the start")
    expect ann.count(css("[data-square]:enabled, .choices button")) == 0
    ann.click("Back to the game")
    expect ann.is_visible("Gull d3–b4")
  })
}

test "a player is asked before they walk away from an unsent move" {
  play(() => {
    pair = new_game()
    ann = pair.white.open_tab("/games/{pair.id}")
    is_sent = each(true, false)
    ann.click("Gull c1–d3")
    if is_sent { ann.click("Send move") }
    ann.click("Desk")
    expect ann.browser_messages().any(it => it.contains("without sending")) != is_sent
  })
}
