import test_tabs { css }
import server/scenarios { checkpoint, wait }
import /share/board { move }
import ../archive
import ../endings
import ../helpers/accounts { joined }
import ../helpers/mailbox { mail_to }
import ../helpers/pages { open_both }
import ../helpers/pairing { Pairing, new_game, ninety_nine_moves, plan, seven_shuffles }
import ../main { play }
import ../turns

with scenarios, test_tabs

fn expect_no_claim(pair: Pairing) {
  before = pair.record()
  for player in [pair.white, pair.black] {
    expect player.send(Server.endings.claim_draw(pair.id, before.turns.size)) fails e
      and e.message.starts_with("This position hasn't stood three times")
  }

  expect pair.record() == before and before.game.prospects.draw_ground is none
}

test "either player may claim a draw once the starting position stands for the third time" {
  play(() => {
    pair = new_game()
    pair.play_line(seven_shuffles)
    expect_no_claim(pair)
    ((ann, bo), desk) = (open_both(pair), pair.white.open_tab("/"))
    expect not ann.is_visible("Claim a draw") and desk.count(css(".badge")) == 0

    pair.play_line("a3b5")
    wait(2s)
    expect desk.texts(css(".badge")) == ["A draw can be claimed"]
    expect joined("cy").send(Server.endings.claim_draw(pair.id, 8)) fails e and e.kind is :not_found
    expect pair.white.send(Server.endings.claim_draw(pair.id, 4)) fails e
      and e.message.contains("since you looked")

    since = checkpoint()
    (claimant, name, other) = if each(true, false) { (ann, "ann", "bo") } else { (bo, "bo", "ann") }
    claimant.click("Claim a draw")
    expect claimant.texts(css(".result :is(h2, p)"))
      == ["Drawn", "It was drawn by repetition: the same position stood three times."]
    expect pair.white.send(Server.archive.tallies()).map(it => (it.won, it.drawn, it.lost))
      == [(0, 1, 0), (0, 1, 0)]
    wait(6m)
    expect mail_to(other, since) == "Your game of Harbor Lights with {name} is over."
    expect mail_to(name, since) is none and desk.count(css(".badge")) == 0
  })
}

test "a right to claim doesn't hold back a reply that's due" {
  play(() => {
    pair = new_game()
    pair.play_line(seven_shuffles[..29])
    pair.white.send(Server.turns.send(pair.id, 6, move("d3c1"), "", [plan("a3b5 c1b3")]))
    pair.play_line("a3b5")
    expect pair.line() == "{seven_shuffles} a3b5 c1b3"
    expect_no_claim(pair)
  })
}

test "replies that were played count, and so do the positions that they answered" {
  play(() => {
    pair = new_game()
    for ply in [0, 4] {
      pair.white.send(Server.turns.send(pair.id, ply, move("c1d3"), "", [plan("b5a3 d3c1")]))
      pair.play_line("b5a3 a3b5")
    }

    pair.play_line(each("", "c1d3 b5a3"))
    pair.black.send(Server.endings.claim_draw(pair.id, pair.record().turns.size))
    expect pair.record().game.outcome == :draw_claimed(:repetition)
  })
}

test "either player may claim a draw after 50 moves each, unless the last was a capture" {
  set_time_limit(5m)
  play(() => {
    pair = new_game()
    pair.play_line(ninety_nine_moves)
    expect_no_claim(pair)
    ending = each("ann claims", "bo claims", "capture")
    pair.play_line(if ending == "capture" { "d2b1" } else { "a1b2" })
    if ending == "capture" { return expect_no_claim(pair) }

    claimant = if ending == "ann claims" { pair.white } else { pair.black }
    tab = claimant.open_tab("/games/{pair.id}")
    tab.click("Claim a draw")
    expect tab.texts(css(".result :is(h2, p)"))
      == ["Drawn", "There were 50 moves each without a capture or a promotion."]
  })
}
