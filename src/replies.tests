import tasks
import server/scenarios { anonymous, kill, start }
import server/two_worlds
import ../share/board { move }
import ./endings
import ./helpers/accounts { joined, signed_in }
import ./helpers/pairing { new_game, opening, plan }
import ./helpers/refusals { refusal }
import ./main { play }
import ./turns

with scenarios

test "the reply for the answer that's given is played, even after a restart" {
  play(() => {
    pair = new_game()
    pair.white.send(opening(pair, ["b5c3 b2c3", "b5a3 d3c5", "c4d3 b1d1"]))
    kill()
    start([])
    pair.play_line("b5a3")
    expect pair.line() == "c1d3 b5a3 d3c5" and pair.record().my_plans.is_empty()
    expect pair.record().turns.map(turn => turn.is_reply) == [false, false, true]
  })
}

test "a reply isn't played for another answer, or when the same pieces come back later" {
  play(() => {
    pair = new_game()
    pair.white.send(opening(pair, ["b5a3 d3c5"]))
    pair.play_line("b5c3")
    expect pair.line() == "c1d3 b5c3" and pair.record().my_plans.is_empty()
    pair.play_line("d3c1 c3b5 c1d3 b5a3")
    expect pair.line() == "c1d3 b5c3 d3c1 c3b5 c1d3 b5a3"
  })
}

test "talk of a draw leaves a reply where it is" {
  play(() => {
    pair = new_game()
    pair.white.send(opening(pair, ["b5a3 d3c5"]))
    for player in [pair.black, pair.white] {
      player.send(Server.endings.ask_for_draw(pair.id, 1))
      player.send(Server.endings.play_on(pair.id, 1))
    }

    pair.play_line("b5a3")
    expect pair.line() == "c1d3 b5a3 d3c5"
  })
}

test "a reply can set off the other player's, and that can win the game" {
  play(() => {
    pair = new_game()
    pair.white.send(opening(pair, ["b5a3 d3c5"]))
    pair.black.send(Server.turns.send(pair.id, 1, move("b5a3"), "", [plan("d3c5 a3c2")]))
    expect pair.line() == "c1d3 b5a3 d3c5 a3c2"
    expect pair.record().game.outcome == :stuck(:white)
  })
}

test "a move isn't sent if one of its replies is wrong" {
  play(() => {
    pair = new_game()
    six = ["b5a3 d3c1", "b5c3 d3c1", "c4b3 d3c1", "d4c3 d3c1", "c4d3 b1c1", "d5d4 b1c1"]
    expect refusal(pair.white, opening(pair, six)) == "You can leave up to 5 replies at a time."
    expect refusal(pair.white, opening(pair, ["b5a3 d3c1", "b5a3 d3c5"]))
      == "You already have a reply to that answer."
    expect refusal(pair.white, opening(pair, ["b5b4 d3c1"]))
      == "That answer can't be played. The piece on b5 can't go to b4."
    expect refusal(pair.white, opening(pair, ["c4d3 d3c1"]))
      == "That reply can't be played. White has no piece on d3."
    expect refusal(pair.white, opening(pair, six[..5])) is none
  })
}

test "a reply can't leave the protected piece open to capture" {
  play(() => {
    pair = new_game()
    pair.play_line("c1d3 b5c3 d3c1")
    expect pair.white.send(Server.replies.add(pair.id, 3, plan("c5a5 a2b3"))) fails e
      and e.message.ends_with("White's Beacon open to capture.")
  })
}

test "only the waiting player can add a reply or take one back" {
  play(() => {
    pair = new_game()
    pair.white.send(opening(pair, ["b5a3 d3c5"]))
    adding = Server.replies.add(pair.id, 1, plan("b5c3 b2c3"))
    taking_back = Server.replies.take_back(pair.id, 1, plan("b5a3 d3c5"))
    stranger = joined("cy")
    for call in [adding, copy taking_back] {
      expect pair.black.send(call) fails e and e.message == "It's your move."
      expect stranger.send(call) fails e and e.kind is :not_found
      pair.white.send(call)
    }

    expect pair.record().my_plans == [plan("b5c3 b2c3")]
    expect pair.white.send(taking_back) fails e and e.message.contains("already taken")
  })
}

test "taking one reply back twice leaves the other to be played" {
  play(() => {
    pair = new_game()
    pair.white.send(opening(pair, ["b5a3 d3c5", "b5c3 b2c3"]))
    taking_back = Server.replies.take_back(pair.id, 1, plan("b5a3 d3c5"))
    expect refusal(pair.white, taking_back) is none
    expect refusal(pair.white, taking_back) == "You've already taken that reply back."
    pair.play_line("b5c3")
    expect pair.line() == "c1d3 b5c3 b2c3"
  })
}

test "a reply that's taken back just as the answer comes is either played or taken back" {
  play(() => {
    pair = new_game()
    pair.white.send(opening(pair, ["b5a3 d3c5"]))
    racers = [
      (copy pair.white, Server.replies.take_back(pair.id, 1, plan("b5a3 d3c5"))),
      (copy pair.black, Server.turns.send(pair.id, 1, move("b5a3"), "", [])),
    ]
    simulate(only: [], () => {
      results = tasks.map_index(2, i => racers[i].0.post_call(racers[i].1))
      expect pair.line() == if results[0].status() == 200 { "c1d3 b5a3" } else { "c1d3 b5a3 d3c5" }
    })
  })
}

test "a reply that's added just as the answer comes is either played or refused" {
  play(() => {
    pair = new_game()
    pair.play_line("c1d3")
    racers = [
      (copy pair.white, Server.replies.add(pair.id, 1, plan("b5a3 d3c5"))),
      (copy pair.black, Server.turns.send(pair.id, 1, move("b5a3"), "", [])),
    ]
    simulate(only: [], () => {
      results = tasks.map_index(2, i => racers[i].0.post_call(racers[i].1))
      expect pair.line() == if results[0].status() == 200 { "c1d3 b5a3 d3c5" } else { "c1d3 b5a3" }
      expect pair.record().my_plans.is_empty()
    })
  })
}

test "an answer and its reply are saved once, even if the server crashes or its disk fails" {
  play(() => {
    pair = new_game()
    pair.white.send(opening(pair, ["b5a3 d3c5"]))
    same_call = pair.black.with_header("idempotency-key", "answer")
    answering = Server.turns.send(pair.id, 1, move("b5a3"), "", [])
    _ = simulate(() => same_call.post_call(answering))
    same_call.send(answering)
    expect pair.line() == "c1d3 b5a3 d3c5"
  })
}

// This is played with Ann's replies and without. The others then try every route, and the test
// fails if anything that they're sent differs.
test "nobody else can tell that a reply was left, even after another answer or the game's end" {
  set_time_limit(10m)
  next = each("think", "answer", "resign")
  two_worlds.run(play, worlds => {
    pair = new_game()
    _ = worlds.secretly_either(
      owner: pair.white,
      outsiders: [copy pair.black, signed_in("admin"), anonymous()],
      () => pair.white.post_call(opening(pair, ["b5a3 d3c5"])),
      () => pair.white.post_call(opening(pair, [])),
    )

    _ = pair.record()  // Ann can tell, but only while her replies are there.

    // Bo hopes to learn something from calls that leave the board as it is.
    probe = Server.turns.send(pair.id, 1, move("b5a3"), "", [plan("d3c5 a3a4")])
    expect pair.black.send(probe) fails e and e.message.starts_with("That reply")
    expect pair.black.send(Server.replies.add(pair.id, 1, plan("b5a3 d3c5"))) fails _
    expect pair.black.send(Server.replies.take_back(pair.id, 1, plan("b5a3 d3c5"))) fails _
    expect pair.black.send(Server.endings.call_off(pair.id, 1)) fails _
    expect pair.black.send(Server.endings.agree_to_draw(pair.id, 1)) fails _
    pair.black.send(Server.endings.ask_for_draw(pair.id, 1))
    pair.black.send(Server.endings.play_on(pair.id, 1))
    if next == "answer" { pair.play_line("b5c3") }
    if next == "resign" { pair.black.send(Server.endings.resign(pair.id, 1)) }
  })
}
