import test_tabs { css }
import server/scenarios { becomes_true, move_clock, wait }
import ../helpers/accounts { joined, signed_in }
import ../helpers/library { published }
import ../helpers/pages { clock_shown, open_both }
import ../helpers/pairing { new_game, opening, pair_up }
import ../helpers/refusals { moved_on }
import ../helpers/timing { TimedTurn, days, wait_until }
import ../leave
import ../main { play }

with scenarios, test_tabs

test "the page and the desk give the deadline, and the claim appears with no reload" {
  play(() => {
    pair = new_game(pace: 3)
    wait(days(1))
    pair.white.send(opening(pair, ["b5a3 d3c5"]))
    wait_until((pair.deadline() else never) - 10s)
    ((ann, bo), desks) = (open_both(pair), [pair.white.open_tab("/"), pair.black.open_tab("/")])
    for tab in [ann, desks[0]] {
      expect clock_shown(tab) == ["3 days a move. bo's deadline is Mar 5, 2027, 9:00 AM."]
    }

    for tab in [bo, desks[1]] {
      expect clock_shown(tab) == ["3 days a move. Your deadline is Mar 5, 2027, 9:00 AM."]
    }

    wait_until((pair.deadline() else never) - 1s)
    expect not ann.is_visible("Claim the win") and desks[0].count(css(".badge")) == 0
    wait(4s)
    expect clock_shown(bo) == ["3 days a move. Your time ran out on Mar 5, 2027, 9:00 AM."]
    expect bo.is_visible("ann can claim the win. Until then, you can still move.")
    expect not bo.is_visible("Claim the win")
    expect desks.flat_map(tab => tab.texts(css(".badge")))
      == ["You can claim the win", "Your opponent can claim the win"]

    ann.click("Claim the win")
    wait(3s)
    expect bo.texts(css(".result :is(h2, p)")) == ["ann won", "bo ran out of time."]
    expect clock_shown(bo) == [] and not bo.received_text().contains(`"reply":`)
  })
}

test "a claim from a page that shows an earlier position is refused, and its button goes" {
  play(() => {
    pair = new_game(pace: 3)
    wait(days(1))
    pair.white.send(opening(pair, ["b5a3 d3c1"]))
    wait(days(5))
    ann = pair.white.open_tab("/games/{pair.id}")
    ann.set_network(:late_request(1500ms))
    ann.click("Claim the win")
    pair.play_line("b5a3")
    ann.set_network(:ok)
    wait(3s)
    expect ann.is_visible(moved_on)
    expect clock_shown(ann) == ["3 days a move. bo's deadline is Mar 10, 2027, 9:00 AM."]
    expect not ann.is_visible("Claim the win")
  })
}

test "a move still reaches an open page at once" {
  play(() => {
    pair = new_game(pace: 3)
    bo = pair.black.open_tab("/games/{pair.id}")
    for name in ["c1d3", "b5a3", "d3c1"] {
      wait(3300ms)
      shown = bo.count(css(".sheet li"))
      pair.play_line(name)
      expect becomes_true(300ms, () => bo.count(css(".sheet li")) > shown)
    }
  })
}

test "the desk lists the soonest deadline first, and then games with no clock" {
  play(() => {
    (bo, harbor) = (joined("bo"), published())
    for (name, pace) in [("ann", none), ("cy", some(14)), ("di", some(3)), ("ed", none)] {
      pair_up(joined(name), bo, harbor, pace).play_line("c1d3")
    }

    // This one's pace is shorter than Cy's, but its deadline is later.
    wait(days(8))
    pair_up(joined("flo"), bo, harbor, 7).play_line("c1d3")
    expect bo.open_tab("/").texts(css("#to-answer h3"))
      == ["di", "cy", "flo", "ann", "ed"].map(name => "Harbor Lights with {name}")
  })
}

test "opponents see when leave ends, whoever's turn it is, and a deadline that allows for it" {
  play(() => {
    pair = new_game(pace: 7)
    pair.black.send(Server.leave.begin(10))
    tab = pair.white.open_tab(each("/", "/games/{pair.id}"))
    away = "bo is on leave until Mar 11, 2027, 9:00 AM."
    expect clock_shown(tab) == ["7 days a move. Your deadline is Mar 8, 2027, 9:00 AM.", away]
    pair.play_line("c1d3")
    wait(3s)
    expect clock_shown(tab) == ["7 days a move. bo's deadline is Mar 18, 2027, 9:00 AM.", away]
    move_clock(days(10))
    wait(3s)
    expect clock_shown(tab) == ["7 days a move. bo's deadline is Mar 18, 2027, 9:00 AM."]
  })
}

test "a disabled player's clock is shown as stopped, and a game with no clock says so" {
  play(() => {
    turn = TimedTurn()
    ann = turn.pair.white
    unpaced = pair_up(ann, joined("cy"), turn.pair.record().game.rulebook_id)
    turn.set_disabled(true, on_day: 1)
    stopped = "3 days a move. bo's clock is stopped."
    expect clock_shown(ann.open_tab("/")) == ["No clock.", stopped]
    expect clock_shown(ann.open_tab("/games/{turn.pair.id}")) == [stopped]
    expect clock_shown(ann.open_tab("/games/{unpaced.id}")) == ["No clock."]
  })
}

test "the button that calls off a paced game waits for the silent player's leave" {
  play(() => {
    pair = new_game(pace: 14)
    pair.white.send(Server.leave.begin(5))
    wait(days(35) - 1m)
    bo = signed_in("bo").open_tab("/games/{pair.id}", browser: "phone")
    expect not bo.is_visible("Call it off")
    wait(65s)
    bo.click("Call it off")
    expect bo.texts(css(".result h2")) == ["Called off"]
  })
}

test "a member sees their days of leave, takes some, and ends it early" {
  play(() => {
    tab = joined("bo").open_tab("/")
    expect tab.has_text(css("hgroup"), "You have 30 days of leave left this year.")
    tab.click("Manage leave")
    tab.type("Days of leave", "31")
    tab.click("Take leave")
    expect tab.has_text(css("#leave form"), "You have 30 days of leave left this year.")
    tab.type("Days of leave", "10")
    tab.click("Take leave")
    expect tab.has_text(css("#leave p"), "You're on leave until Mar 11, 2027")
    expect tab.has_text(css("#leave p"), "with 20 days of leave left this year.")
    expect not tab.is_visible("Take leave")
    move_clock(days(4) + 12h)
    wait(3s)
    tab.click("End leave now")
    expect tab.texts(css("#leave p")) == ["You have 25 days of leave left this year."]
  })
}
