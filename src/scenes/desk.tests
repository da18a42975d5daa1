import test_tabs { css }
import server/scenarios { checkpoint, wait }
import ../../share/samples
import ../challenges
import ../endings
import ../games
import ../helpers/accounts { invited, joined, signed_in }
import ../helpers/library { published }
import ../helpers/mailbox { mail_to }
import ../helpers/pages { click_each }
import ../helpers/pairing { new_game, opening, pair_up, plan, two_answered_games }
import ../main { play }
import ../replies
import ../rulebooks

with scenarios, test_tabs

test "a new member is told that there's nothing to play yet" {
  play(() => {
    tab = joined("ann").open_tab("/")
    expect tab.has_text(css(".empty"), "You have no games going.")
    tab.click("New challenge")
    expect tab.is_visible("There's nothing to play until an organizer publishes a game.")
  })
}

test "a member challenges another by name, who accepts" {
  play(() => {
    (hedgerow, _) = (published(samples.hedgerow()), published())
    (ann, bo) = (joined("ann").open_tab("/library/{hedgerow}"), joined("bo").open_tab("/"))
    ann.click("Play this game")
    ann.type("Opponent", "b")
    ann.click(css("[role=option]", text: "bo"))
    ann.type("Your side", "Black")
    ann.click("Send challenge")
    expect ann.is_visible("You challenged bo to Hedgerow")
    expect ann.has_text(css(".list"), "You'd have Black.")
    wait(2s)
    expect bo.is_visible("ann challenges you to Hedgerow")
      and bo.has_text(css(".list"), "You'd have White.")
    bo.click("Accept Hedgerow from ann")
    wait(2s)
    expect bo.address().starts_with("/games/")
    expect ann.texts(css("#waiting :is(h3, p)")) == ["Hedgerow with bo", "Move 1, as Black"]
  })
}

test "a challenge that's declined at once leaves both desks, and nobody is mailed" {
  play(() => {
    (ann, (bo, bo_id), harbor) = (joined("ann"), invited("bo"), published())
    (desks, since) = ([ann.open_tab("/"), bo.open_tab("/")], checkpoint())
    nothing_waiting = "Nobody is looking for a game right now."
    _ = ann.send(Server.challenges.send(harbor, bo_id, :white))
    wait(4m)
    for desk in desks { expect not desk.is_visible(nothing_waiting) }
    desks[1].click("Decline Harbor Lights from ann")
    wait(2s)
    for desk in desks { expect desk.is_visible(nothing_waiting) }
    wait(10m)
    for member in [ann, bo] { expect member.send(Server.games.mine()).is_empty() }
    expect mail_to("ann", since) is none and mail_to("bo", since) is none
  })
}

test "the form starts at 7 days a move, and whoever may accept a challenge sees its pace" {
  play(() => {
    _ = published()
    (ann, bo) = (joined("ann").open_tab("/"), joined("bo"))
    (label, pace) = each(("7 days a move", some(7)), ("3 days a move", some(3)), ("No clock", none))
    ann.click("New challenge")
    expect ann.texts(css("[name=pace] option"))
      == ["3 days a move", "7 days a move", "14 days a move", "No clock"]
    if pace != 7 { ann.type("Pace", label) }
    ann.click("Send challenge")
    desk = bo.open_tab("/")
    expect desk.has_text(css(".list"), "{label}. You'd have Black.")
    desk.click("Accept Harbor Lights from ann")
    expect bo.send(Server.games.mine()).map(it => it.pace else 0) == [pace else 0]
  })
}

test "an open challenge is offered to everyone until it's withdrawn" {
  play(() => {
    _ = published()
    (ann, bo) = (joined("ann").open_tab("/"), joined("bo").open_tab("/"))
    click_each(ann, ["New challenge", "Send challenge"])
    wait(2s)
    expect bo.is_visible("ann will play anyone at Harbor Lights")
    expect bo.texts(css(".list button")) == ["Accept"]

    bo.set_network(:late_request(2s))
    bo.click("Accept Harbor Lights from ann")
    ann.click("Withdraw Harbor Lights from ann")
    wait(3s)
    expect bo.is_visible("That challenge has already been taken up or withdrawn.")
  })
}

test "a challenge is for the game that its sender saw, however the library changes meanwhile" {
  set_time_limit(5m)
  play(() => {
    (hedgerow, harbor) = (published(samples.hedgerow()), published())
    way = each("suggested", "picked", "from its page")
    tab = joined("ann").open_tab(if way == "from its page" { "/library/{hedgerow}" } else { "/" })
    tab.click(if way == "from its page" { "Play this game" } else { "New challenge" })
    if way == "picked" { tab.type("Game", "Hedgerow") }
    (seen, other) = if way == "suggested" { (harbor, hedgerow) } else { (hedgerow, harbor) }

    (admin, change) = (signed_in("admin"), each("publish", "retire another", "retire it"))
    match change {
      "publish" => _ = published(samples.last_post())
      "retire another" => admin.send(Server.rulebooks.retire(other))
      else => admin.send(Server.rulebooks.retire(seen))
    }

    wait(2s)
    if tab.is_visible("Send challenge") { tab.click("Send challenge") }
    sent = admin.send(Server.challenges.list()).map(it => it.rulebook_id)
    expect if change == "retire it" { sent.is_empty() } else { sent == [seen] }
  })
}

test "games are sorted by whose move it is, with the longest wait first" {
  play(() => {
    (ann, harbor) = (joined("ann"), published())
    with_bo = pair_up(ann, joined("bo"), harbor)
    pair_up(joined("cy"), ann, harbor).play_line("c1d3")
    pair_up(ann, joined("di"), harbor).play_line("c1d3")
    wait(1h)
    with_bo.play_line("c1d3 b5a3")
    with_bo.black.send(Server.endings.ask_for_draw(with_bo.id, 2))
    tab = ann.open_tab("/")
    expect tab.texts(css("#to-answer .tile:last-child .badge")) == ["Draw offered"]
    expect tab.title() == "(2) Your desk"
    expect tab.texts(css("#to-answer :is(h3, p)"))
      == ["Harbor Lights with cy", "Move 1, as Black", "Harbor Lights with bo", "Move 2, as White"]
    expect tab.texts(css("#waiting h3")) == ["Harbor Lights with di"]
    expect tab.texts(css("#waiting .occupant")).has("d3 White Gull")
  })
}

test "a desk stays exactly as it was while the opponent adds a reply and takes it back" {
  play(() => {
    pairs = two_answered_games()
    (bo, pair) = (pairs[0].black, pairs[each(0, 1)])
    (tab, listed) = (bo.open_tab("/"), bo.send(Server.games.mine()))
    shown = tab.screen()
    expect listed.map(it => it.id) == pairs.map(it => it.id)
    for change in [
      Server.replies.add(pair.id, 3, plan("a3b5 c1d3")),
      Server.replies.take_back(pair.id, 3, plan("a3b5 c1d3")),
    ] {
      pair.white.send(change)
      tab.reload()
      expect bo.send(Server.games.mine()) == listed and tab.screen() == shown
      for at, each_pair in pairs {
        expect tab.attribute(css("#to-answer li:nth-child({at + 1}) a"), "href")
          == "/games/{each_pair.id}"
      }
    }
  })
}

// What the member's one card says in small print.
fn small_print(member: scenarios.TestClient) -> List<Text> {
  member.open_tab("/").texts(css(".tile small"))
}

test "a card says what last happened, and whether it was a stored reply" {
  play(() => {
    pair = new_game()
    (ann, bo) = (pair.white, pair.black)
    expect small_print(ann) == ["The game began now"]
    ann.send(opening(pair, ["b5a3 d3c1"]))
    wait(2h)
    expect small_print(ann) + small_print(bo) == ["You moved 2 hours ago", "ann moved 2 hours ago"]
    pair.play_line("b5a3")
    expect small_print(ann) + small_print(bo)
      == ["Your stored reply was played now", "ann's stored reply was played now"]
    bo.send(Server.endings.resign(pair.id, 3))
    expect small_print(ann) == ["bo resigned.", "The game ended now"]
  })
}

test "a card says that a stored reply ended its game" {
  play(() => {
    pair = new_game()
    pair.white.send(opening(pair, ["b5a3 d3b4"]))
    pair.play_line("b5a3")
    expect small_print(pair.black)
      == ["bo was left with no legal move.", "ann's stored reply was played now"]
    expect small_print(pair.white)
      == ["bo was left with no legal move.", "Your stored reply was played now"]
  })
}
