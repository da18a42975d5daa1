// Each scene is played twice, with different replies. The others then try every route, and the test
// fails if anything that they're sent differs. replies.tests varies those that go with a move.
import server/scenarios { anonymous, wait }
import server/two_worlds
import ./account { signed_in }
import ./games { new_game }
import ./main { play }
import ./replies { opening, plan }

with scenarios

test "nobody else can tell that a waiting player has added a reply, or taken one back" {
  set_time_limit(10m)
  is_added = each(true, false)
  two_worlds.run(play, worlds => {
    pair = new_game()
    pair.white.send(opening(pair, if is_added { [] } else { ["b5a3 d3c5"] }))
    wait(1m)  // so that a saved time would differ
    change = if is_added {
      Server.replies.add(pair.id, 1, plan("b5a3 d3c5"))
    } else {
      Server.replies.take_back(pair.id, 1, plan("b5a3 d3c5"))
    }

    _ = worlds.secretly(
      owner: pair.white,
      outsiders: [copy pair.black, signed_in("admin"), anonymous()],
      () => pair.white.post_call(change),
    )
  })
}

test "a reply that's played gives none of the others away" {
  set_time_limit(10m)
  two_worlds.run(play, worlds => {
    pair = new_game()
    _ = worlds.secretly_either(
      owner: pair.white,
      outsiders: [copy pair.black],
      () => pair.white.post_call(opening(pair, ["b5c3 b2c3", "b5a3 d3c5"])),
      () => pair.white.post_call(opening(pair, ["b5a3 d3c5"])),
    )

    _ = pair.record()  // Ann can tell, but only while her replies are there.
    pair.play_line("b5a3")
  })
}
