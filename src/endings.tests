import tasks
import server/scenarios { wait }
import ./games
import ./helpers/accounts { joined, signed_in }
import ./helpers/pairing { new_game, opening, plan }
import ./helpers/refusals { offer_gone }
import ./main { play }
import ./replies

with scenarios

test "a player can resign out of turn, and their replies go with the game" {
  play(() => {
    pair = new_game()
    pair.white.send(opening(pair, ["b5a3 d3c5"]))
    expect joined("cy").send(Server.endings.resign(pair.id, 1)) fails e and e.kind is :not_found
    expect pair.black.send(Server.endings.resign(pair.id, 0)) fails e
      and e.message.contains("since you looked")
    pair.white.send(Server.endings.resign(pair.id, 1))
    expect pair.record().game.outcome == :resigned(:white) and pair.record().my_plans.is_empty()
    expect pair.black.send(Server.endings.resign(pair.id, 1)) fails e
      and e.message == "This game is already over."
  })
}

test "a draw takes both players" {
  play(() => {
    pair = new_game()
    asking = Server.endings.ask_for_draw(pair.id, 0)
    for _ in 0..2 { pair.white.send(asking) }
    expect pair.record().game.outcome is none
    pair.black.send(asking)
    expect pair.record().game.outcome == :drawn
  })
}

test "an offer of a draw can't be accepted once it's withdrawn, or after a move" {
  play(() => {
    pair = new_game()
    pair.white.send(Server.endings.ask_for_draw(pair.id, 0))
    if each(true, false) {
      pair.play_line("c1d3")
    } else {
      pair.white.send(Server.endings.play_on(pair.id, 0))
    }

    pair.black.send(Server.endings.ask_for_draw(pair.id, pair.record().turns.size))
    expect pair.record().game.outcome is none and pair.record().game.draw_offered_by == :black
  })
}

test "agreeing changes nothing unless the opponent's offer stands" {
  play(() => {
    pair = new_game()
    offer = Server.endings.ask_for_draw(pair.id, 0)
    history = each("no offer", "own offer", "withdrawn", "declined", "moved", "resigned")
    if history != "no offer" {
      (if history == "own offer" { pair.black } else { pair.white }).send(offer)
    }

    match history {
      "withdrawn" => pair.white.send(Server.endings.play_on(pair.id, 0))
      "declined" => pair.black.send(Server.endings.play_on(pair.id, 0))
      "moved" => pair.play_line("c1d3")
      "resigned" => pair.white.send(Server.endings.resign(pair.id, 0))
      else => {}
    }

    before = pair.record()
    expect pair.black.send(Server.endings.agree_to_draw(pair.id, 0)) fails e
      and e.message == offer_gone
    expect pair.record() == before
  })
}

test "only its player can agree to an offer, and only in the position that they saw" {
  play(() => {
    pair = new_game()
    pair.play_line("c1d3")
    pair.white.send(Server.endings.ask_for_draw(pair.id, 1))
    agreeing = Server.endings.agree_to_draw(pair.id, 1)
    expect joined("cy").send(agreeing) fails e and e.kind is :not_found
    expect pair.black.send(Server.endings.agree_to_draw(pair.id, 0)) fails e
      and e.message.contains("since you looked")
    pair.black.send(agreeing)
    expect pair.record().game.outcome == :drawn
  })
}

test "an offer that's withdrawn just as it's agreed to either draws the game or is gone" {
  play(() => {
    pair = new_game()
    pair.white.send(Server.endings.ask_for_draw(pair.id, 0))
    racers = [
      (copy pair.white, Server.endings.play_on(pair.id, 0)),
      (copy pair.black, Server.endings.agree_to_draw(pair.id, 0)),
    ]
    simulate(only: [], () => {
      results = tasks.map_index(2, i => racers[i].0.post_call(racers[i].1))
      expect results.map(it => it.status()).sorted() == [200, 400]
      now = pair.record().game
      expect now.outcome == if results[1].status() == 200 { some(Outcome.drawn) } else { none }
      expect now.draw_offered_by is none
    })
  })
}

test "only a player who has waited 30 days since the last move can call a game off" {
  play(() => {
    pair = new_game()
    wait(48h)
    pair.play_line("c1d3")
    calling_off = Server.endings.call_off(pair.id, 1)
    wait(719h)
    expect signed_in("ann").send(calling_off) fails e and e.message.contains("30 days")
    wait(1h)
    expect signed_in("bo").send(calling_off) fails e and e.message == "It's your move."
    expect joined("cy").send(calling_off) fails e and e.kind is :not_found
    signed_in("ann").send(calling_off)
    expect signed_in("bo").send(Server.games.get(pair.id)).game.outcome == :called_off
  })
}

test "neither an offer of a draw nor a stored reply starts the 30 days again" {
  play(() => {
    pair = new_game()
    pair.play_line("c1d3")
    wait(719h)
    (ann, bo) = (signed_in("ann"), signed_in("bo"))
    bo.send(Server.endings.ask_for_draw(pair.id, 1))
    bo.send(Server.endings.play_on(pair.id, 1))
    ann.send(Server.replies.add(pair.id, 1, plan("b5a3 d3c5")))
    ann.send(Server.replies.take_back(pair.id, 1, plan("b5a3 d3c5")))
    wait(1h)
    ann.send(Server.endings.call_off(pair.id, 1))
    expect bo.send(Server.games.get(pair.id)).game.outcome == :called_off
  })
}
