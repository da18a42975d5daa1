import tasks
import time
import server/scenarios { TestClient, wait }
import ./endings
import ./helpers/accounts { joined, signed_in }
import ./helpers/library { published }
import ./helpers/pairing { Pairing, new_game, opening, pair_up }
import ./helpers/timing { days, days_left, due_after, not_yet, wait_until, win_claimed }
import ./main { play }

with scenarios

// Returns what the member is told when they ask for this many days.
fn asked(member: TestClient, count: Int) -> Text {
  member.send(Server.leave.begin(count)) catch e { return e.message }
  "granted"
}

test "leave stops a member's clock in all their games, and ending it gives days back" {
  play(() => {
    first = new_game(pace: 7)
    (bo, second) =
      (first.black, pair_up(first.white, first.black, first.record().game.rulebook_id, 7))
    first.play_line("c1d3")
    start = first.record().game.since
    wait_until(start + days(2))
    expect asked(bo, 10) == "granted" and days_left(bo) == 20
    expect due_after(first, start) == days(17)
    expect asked(bo, 1) == "You're already on leave."

    // Ann's own clock goes on.
    expect second.deadline() == second.record().game.since + days(7)
      and days_left(first.white) == 30
    wait_until(start + days(5))
    second.play_line("c1d3")
    expect due_after(second, start) == days(19)

    expect first.white.send(Server.leave.end()) fails e and e.message == "You aren't on leave."
    wait_until(start + days(6) + 12h)
    bo.send(Server.leave.end())
    expect bo.send(Server.leave.mine()) == Leave { days_left: 25, ends: none }
    expect due_after(first, start) == days(11) + 12h
    expect due_after(second, start) == days(13) + 12h
    for count in [0, -1] { expect asked(bo, count) == "Take at least one day." }
    for count in [26, 1 << 50] {
      expect asked(bo, count) == "You have 25 days of leave left this year."
    }

    expect asked(bo, 25) == "granted" and days_left(bo) == 0
  })
}

test "all of a leave is charged to the year in which it begins" {
  play(() => {
    _ = joined("bo")
    start = time.parse("2027-12-20T12:00:00Z") else never
    wait_until(start)
    bo = signed_in("bo")
    expect asked(bo, 25) == "granted"
    wait_until(start + days(11) + 12h - 1s)
    expect days_left(bo) == 5
    wait(1s)
    expect days_left(bo) == 30 and bo.send(Server.leave.mine()).ends is not none
    expect asked(bo, 1) == "You're already on leave."
    bo.send(Server.leave.end())
    expect days_left(bo) == 30
  })
}

test "a day of leave is charged once it has begun" {
  play(() => {
    bo = joined("bo")
    (waited, left) = each((0s, 29), (24h - 1s, 29), (24h + 1s, 28))
    expect asked(bo, 3) == "granted"
    wait(waited)
    bo.send(Server.leave.end())
    expect days_left(bo) == left
  })
}

test "a member on leave may still move, and their replies still play" {
  play(() => {
    pair = new_game(pace: 3)
    expect asked(pair.white, 10) == "granted"
    pair.white.send(opening(pair, ["b5a3 d3c1"]))
    pair.play_line("b5a3 a3b5")
    expect pair.line() == "c1d3 b5a3 d3c1 a3b5"
    expect pair.deadline() == pair.white.send(Server.leave.mine()).ends.map(it => it + days(3))
  })
}

fn is_called_off(pair: Pairing) -> Bool {
  signed_in("ann").send(Server.endings.call_off(pair.id, 1)) catch e {
    expect e.message.contains("30 days")
    return false
  }

  true
}

test "leave rescues no game whose deadline has come, and only puts off calling off a paced one" {
  play(() => {
    (ann, bo, harbor) = (joined("ann"), joined("bo"), published())
    [unpaced, slow, fast] =
      [none, some(14), some(3)].map(pace => pair_up(ann, bo, harbor, pace)) else never
    for pair in [unpaced, slow, fast] { pair.play_line("c1d3") }
    (start, slow_start) = (unpaced.record().game.since, slow.record().game.since)
    wait_until(fast.deadline() else never)
    expect asked(bo, 30) == "granted"
    wait(days(1))
    expect win_claimed(fast, ann, 1) == "won"
    expect due_after(slow, slow_start) == days(44)

    wait_until(start + days(30) - 1s)
    expect not is_called_off(unpaced)
    wait(1s)
    expect win_claimed(unpaced, signed_in("ann"), 1) == "This game has no clock."
    expect win_claimed(slow, signed_in("ann"), 1) == not_yet
    expect is_called_off(unpaced) and not is_called_off(slow)
    wait_until(slow_start + days(60) - 1s)
    expect not is_called_off(slow)
    wait_until(slow_start + days(60))
    expect is_called_off(slow)
  })
}

test "of two requests for leave that are sent at once, one is granted" {
  play(() => {
    bo = joined("bo")
    simulate(only: [], () => {
      results = tasks.map_index(2, _ => bo.post_call(Server.leave.begin(20)))
      expect results.map(it => it.status()).sorted() == [200, 400] and days_left(bo) == 10
    })
  })
}
