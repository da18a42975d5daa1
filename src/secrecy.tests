// Each scene is played twice, with different replies. The others then try every route, and the test
// fails if anything that they're sent differs. replies.tests varies those that go with a move.
import sim
import server/backend { fake_user }
import server/saved_state
import server/scenarios { anonymous, move_clock, wait }
import server/two_worlds
import ../share/board { move }
import ./endings
import ./envelope { Envelope }
import ./helpers/accounts { signed_in }
import ./helpers/by_hand { after_line, set_pace }
import ./helpers/pairing { new_game, opening, plan, two_answered_games }
import ./main { play }
import ./replies

with scenarios

test "nobody else can tell that a waiting player has added a reply, or taken one back" {
  set_time_limit(10m)
  is_added = each(true, false)
  two_worlds.run(play, worlds => {
    pair = new_game()
    pair.white.send(opening(pair, if is_added { [] } else { ["b5a3 d3c5"] }))
    wait(1m)  // so that a saved time would differ
    change = if is_added {
      Server.replies.add(pair.id, 1, plan("b5a3 d3c5"))
    } else {
      Server.replies.take_back(pair.id, 1, plan("b5a3 d3c5"))
    }

    _ = worlds.secretly(
      owner: pair.white,
      outsiders: [copy pair.black, signed_in("admin"), anonymous()],
      () => pair.white.post_call(change),
    )
  })
}

test "a player with several games can't tell that one of them has a reply" {
  set_time_limit(10m)
  which = each(0, 1)  // A leak may sort that game first or last.
  two_worlds.run(play, worlds => {
    pair = two_answered_games()[which]
    _ = worlds.secretly(
      owner: pair.white,
      outsiders: [copy pair.black],
      () => pair.white.post_call(Server.replies.add(pair.id, 3, plan("a3b5 c1d3"))),
    )

    // The test can't make these up by itself.
    _ = pair.black.post_call(Server.endings.agree_to_draw(pair.id, 3))
    _ = pair.black.post_call(Server.endings.call_off(pair.id, 3))
    _ = pair.black.post_call(Server.endings.claim_draw(pair.id, 3))
    _ = pair.black.post_call(Server.endings.claim_win(pair.id, 3))
    _ = pair.black.post_call(Server.replies.take_back(pair.id, 3, plan("a3b5 c1d3")))
  })
}

test "a reply that's played gives none of the others away" {
  set_time_limit(10m)
  two_worlds.run(play, worlds => {
    pair = new_game()
    _ = worlds.secretly_either(
      owner: pair.white,
      outsiders: [copy pair.black],
      () => pair.white.post_call(opening(pair, ["b5c3 b2c3", "b5a3 d3c5"])),
      () => pair.white.post_call(opening(pair, ["b5a3 d3c5"])),
    )

    _ = pair.record()  // Ann can tell, but only while her replies are there.
    pair.play_line("b5a3")
  })
}

test "no clock or claim gives a reply away, even once the game is won on time" {
  set_time_limit(10m)
  two_worlds.run(play, worlds => {
    pair = new_game(pace: 3)
    _ = worlds.secretly_either(
      owner: pair.white,
      outsiders: [copy pair.black],
      () => pair.white.post_call(opening(pair, ["b5a3 d3c5"])),
      () => pair.white.post_call(opening(pair, [])),
    )

    _ = pair.record()  // Ann can tell, but only while her replies are there.
    pair.black.send(Server.leave.begin(2))
    _ = pair.black.send(Server.games.mine())
    pair.black.send(Server.leave.end())
    move_clock(73h)
    wait(5s)
    _ = pair.black.send(Server.games.get(pair.id))
    expect pair.black.send(Server.endings.claim_draw(pair.id, 1)) fails _
    expect pair.black.send(Server.endings.claim_win(pair.id, 1)) fails _
    pair.white.send(Server.endings.claim_win(pair.id, 1))
  })
}

// Calls that leave the board as it is. Anyone can repeat one until a tiny difference shows.
type Probe =
  | look
  | desk
  | bad_move
  | add_reply
  | take_back
  | offer
  | agree
  | play_on
  | call_off
  | claim_win
  | claim_draw
  | take_leave

// Gives the call's refusal, if any, and the work that it and its rules did. A test's work takes no
// time, so the memory that it asks for stands in for that.
fn observe(probe: Probe, user_id: Str, before: State) -> (Text?, Int) {
  user = fake_user(user_id)
  var db = copy before, tx = saved_state.fake_tx(user_id, Moment.epoch())
  var ending: Response<()> = :given(())
  work = sim.bytes_allocated(() => {
    ending = response(() => {
      match probe {
        :look => _ = games.get(user, db, tx.now, "game")
        :desk => _ = games.mine(user, db, tx.now)
        :bad_move =>
          turns.send(user, edit db, edit tx, "game", 1, move("b5a3"), "", [plan("d3c5 a3a4")])
        :add_reply => replies.add(user, edit db, "game", 1, plan("b5a3 d3c1"))
        :take_back => replies.take_back(user, edit db, "game", 1, plan("b5a3 d3c1"))
        :offer => endings.ask_for_draw(user, edit db, edit tx, "game", 1)
        :agree => endings.agree_to_draw(user, edit db, edit tx, "game", 1)
        :play_on => endings.play_on(user, edit db, edit tx, "game", 1)
        :call_off => endings.call_off(user, edit db, edit tx, "game", 1)
        :claim_win => endings.claim_win(user, edit db, edit tx, "game", 1)
        :claim_draw => endings.claim_draw(user, edit db, edit tx, "game", 1)
        :take_leave => leave.begin(user, edit db, edit tx, 3)
      }
    })

    saved_state.run_rules(before, db, edit tx)
  })

  expect ending is not :failed(_)
  (if ending is :refused(refusal) { some(copy refusal.message) } else { none }, work)
}

// In a test a rule's `all_changes` goes through the whole table, and not just the changed rows. So
// both clubs have the same envelopes, and differ in which game has the replies.
fn with_replies(count: Int, full_id: Str, other_id: Str, has_empty: Bool) -> State {
  var db = after_line("c1d3")
  set_pace(edit db, 3)
  played = db.games.get("game") else never
  db.games.put("twin", played)
  plans = ["b5a3 d3c1", "b5c3 d3c1", "c4b3 d3c1", "d4c3 d3c1", "c4d3 b1c1"].map(it => plan(it))
  left = Envelope.of(db.design_of("harbor").rules, played.position, plans[..count])
  db.put_envelope(full_id, left.sealed_for("ann"))
  if has_empty { db.put_envelope(other_id, Envelope {}.sealed_for("ann")) }
  db
}

test "nobody else's call ends differently, or takes more work, if a player has left replies" {
  (probe, user_id, count) = (each(Probe.all), each("bo", "cy"), each(1..=5))
  has_empty = each(true, false)  // After a reply is played, its game has no envelope at all.
  expect observe(probe, user_id, with_replies(count, "game", "twin", has_empty))
    == observe(probe, user_id, with_replies(count, "twin", "game", has_empty))
}
