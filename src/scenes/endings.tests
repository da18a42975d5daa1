import test_tabs { css }
import server/scenarios { wait }
import ../helpers/accounts { signed_in }
import ../helpers/pages { click_each, open_both, pieces_shown }
import ../helpers/pairing { new_game }
import ../helpers/refusals { offer_gone }
import ../main { play }

with scenarios, test_tabs

test "a draw is offered, declined, offered again and agreed" {
  play(() => {
    (ann, bo) = open_both(new_game())
    click_each(ann, ["Offer a draw", "Withdraw your offer of a draw"])
    for answer in ["Play on", "Agree"] {
      ann.click("Offer a draw")
      wait(2s)
      expect bo.is_visible("ann offers a draw.") and not ann.is_visible("Agree")
      bo.click(answer)
      wait(2s)
    }

    expect ann.texts(css(".result :is(h2, p)")) == ["Drawn", "The players agreed to a draw."]
  })
}

test "a player who agrees just too late is told that the offer is gone, and has made none" {
  play(() => {
    pair = new_game()
    (ann, bo) = open_both(pair)
    ann.click("Offer a draw")
    wait(2s)
    bo.set_network(:late_request(1500ms))
    bo.click("Agree")
    if each(true, false) {
      ann.click("Withdraw your offer of a draw")
    } else {
      pair.play_line("c1d3")
    }

    bo.set_network(:ok)
    wait(3s)
    expect bo.is_visible(offer_gone)
    expect pair.record().game.outcome is none and pair.record().game.draw_offered_by is none
    expect bo.is_visible("Offer a draw") and not ann.is_visible("Agree")

    ann.click("Offer a draw")
    wait(2s)
    bo.click("Agree")
    expect bo.texts(css(".result h2")) == ["Drawn"]
  })
}

test "two players who both offer a draw in one position have drawn" {
  play(() => {
    (ann, bo) = open_both(new_game())
    bo.set_network(:late_request(1500ms))
    for tab in [bo, ann] { tab.click("Offer a draw") }
    wait(5s)
    expect ann.texts(css(".result h2")) == ["Drawn"]
  })
}

test "a resignation reaches an opponent who is about to move" {
  play(() => {
    (ann, bo) = open_both(new_game())
    ann.click("Gull c1–d3")
    click_each(bo, ["Resign", "Yes, resign"])
    wait(2s)
    expect ann.texts(css(".result :is(h2, p)")) == ["ann won", "bo resigned."]
    expect pieces_shown(ann).has("c1 White Gull") and not ann.is_visible("Send move")
  })
}

test "a move that arrives takes away the question of whether to resign" {
  play(() => {
    pair = new_game()
    bo = pair.black.open_tab("/games/{pair.id}")
    bo.click("Resign")
    pair.play_line("c1b3")
    wait(2s)
    expect pair.record().game.outcome is none
    expect bo.is_visible("ann played Gull c1–b3.") and not bo.is_visible("Yes, resign")
  })
}

test "after a month's silence, the waiting player is offered a way out" {
  play(() => {
    pair = new_game()
    early = pair.black.open_tab("/games/{pair.id}")
    expect not early.is_visible("Call it off")
    early.close()
    wait(721h)
    expect not signed_in("ann").open_tab("/games/{pair.id}").is_visible("Call it off")
    bo = signed_in("bo").open_tab("/games/{pair.id}", browser: "phone")
    bo.click("Call it off")
    expect bo.is_visible("ann stopped answering, so it counts for nobody.")
  })
}
