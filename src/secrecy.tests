// Each scene is played twice, with different replies. The others then try every route, and the test
// fails if anything that they're sent differs. replies.tests varies those that go with a move.
import sim
import server/backend { fake_user }
import server/scenarios { anonymous, wait }
import server/two_worlds
import ./account { signed_in }
import ./games { new_game }
import ./main { play }
import ./play_rules { after_line, leave_reply }
import ./replies { opening, plan }
import ./state { broken_by }

with scenarios

test "nobody else can tell that a waiting player has added a reply, or taken one back" {
  set_time_limit(10m)
  is_added = each(true, false)
  two_worlds.run(play, worlds => {
    pair = new_game()
    pair.white.send(opening(pair, if is_added { [] } else { ["b5a3 d3c5"] }))
    wait(1m)  // so that a saved time would differ
    change = if is_added {
      Server.replies.add(pair.id, 1, plan("b5a3 d3c5"))
    } else {
      Server.replies.take_back(pair.id, 1, plan("b5a3 d3c5"))
    }

    _ = worlds.secretly(
      owner: pair.white,
      outsiders: [copy pair.black, signed_in("admin"), anonymous()],
      () => pair.white.post_call(change),
    )
  })
}

test "a reply that's played gives none of the others away" {
  set_time_limit(10m)
  two_worlds.run(play, worlds => {
    pair = new_game()
    _ = worlds.secretly_either(
      owner: pair.white,
      outsiders: [copy pair.black],
      () => pair.white.post_call(opening(pair, ["b5c3 b2c3", "b5a3 d3c5"])),
      () => pair.white.post_call(opening(pair, ["b5a3 d3c5"])),
    )

    _ = pair.record()  // Ann can tell, but only while her replies are there.
    pair.play_line("b5a3")
  })
}

// A scene's work takes no time, so memory stands in for that. Bo can repeat both of these for as
// long as he likes, and so could measure even a tiny difference.
fn work_for_bo(db: State) -> List<Int> {
  bo = fake_user("bo")
  [
    sim.bytes_allocated(() => _ = games.get(bo, db, "game")),
    sim.bytes_allocated(() => {
      _ = broken_by("bo", before: db, it => _ =
        it.games.update("game", row => { row.draw_offered_by = :black }))
    }),
  ]
}

test "looking at a game or offering a draw takes no more work if the opponent has left a reply" {
  var db = after_line("c1d3")
  without = work_for_bo(db)
  leave_reply(edit db, "ann", "c1d3 b5a3")
  expect work_for_bo(db) == without
}
