import tasks
import time
import server/scenarios { wait }
import ./endings
import ./helpers/accounts { joined, signed_in }
import ./helpers/library { published }
import ./helpers/pairing { new_game, opening, pair_up }
import ./helpers/refusals { not_yet, refusal }
import ./helpers/timing { days, days_left, due_after, wait_until }
import ./main { play }

with scenarios

test "leave stops a member's clock in all their games, and ending it gives days back" {
  play(() => {
    first = new_game(pace: 7)
    (bo, second) =
      (first.black, pair_up(first.white, first.black, first.record().game.rulebook_id, 7))
    first.play_line("c1d3")
    start = first.record().game.since
    wait_until(start + days(2))
    expect refusal(bo, Server.leave.begin(10)) is none and days_left(bo) == 20
    expect due_after(first, start) == days(17)
    expect refusal(bo, Server.leave.begin(1)) == "You're already on leave."

    // Ann's own clock goes on.
    expect second.deadline() == second.record().game.since + days(7)
      and days_left(first.white) == 30
    wait_until(start + days(5))
    second.play_line("c1d3")
    expect due_after(second, start) == days(19)

    expect first.white.send(Server.leave.end()) fails e and e.message == "You aren't on leave."
    wait_until(start + days(6) + 12h)
    bo.send(Server.leave.end())
    expect bo.send(Server.leave.mine()) == Leave { days_left: 25, ends: none }
    expect due_after(first, start) == days(11) + 12h
    expect due_after(second, start) == days(13) + 12h
    for count in [0, -1] {
      expect refusal(bo, Server.leave.begin(count)) == "Take at least one day."
    }

    for count in [26, 1 << 50] {
      expect refusal(bo, Server.leave.begin(count)) == "You have 25 days of leave left this year."
    }

    expect refusal(bo, Server.leave.begin(25)) is none and days_left(bo) == 0
  })
}

test "all of a leave is charged to the year in which it begins" {
  play(() => {
    _ = joined("bo")
    start = time.parse("2027-12-20T12:00:00Z") else never
    wait_until(start)
    bo = signed_in("bo")
    expect refusal(bo, Server.leave.begin(25)) is none
    wait_until(start + days(11) + 12h - 1s)
    expect days_left(bo) == 5
    wait(1s)
    expect days_left(bo) == 30 and bo.send(Server.leave.mine()).ends is not none
    expect refusal(bo, Server.leave.begin(1)) == "You're already on leave."
    bo.send(Server.leave.end())
    expect days_left(bo) == 30
  })
}

test "a day of leave is charged once it has begun" {
  play(() => {
    bo = joined("bo")
    (waited, left) = each((0s, 29), (24h - 1s, 29), (24h + 1s, 28))
    expect refusal(bo, Server.leave.begin(3)) is none
    wait(waited)
    bo.send(Server.leave.end())
    expect days_left(bo) == left
  })
}

test "a member on leave may still move, and their replies still play" {
  play(() => {
    pair = new_game(pace: 3)
    expect refusal(pair.white, Server.leave.begin(10)) is none
    pair.white.send(opening(pair, ["b5a3 d3c1"]))
    pair.play_line("b5a3 a3b5")
    expect pair.line() == "c1d3 b5a3 d3c1 a3b5"
    expect pair.deadline() == pair.white.send(Server.leave.mine()).ends.map(it => it + days(3))
  })
}

test "leave rescues no game whose deadline has come, and only puts off calling off a paced one" {
  play(() => {
    (ann, bo, harbor) = (joined("ann"), joined("bo"), published())
    [unpaced, slow, fast] =
      [none, some(14), some(3)].map(pace => pair_up(ann, bo, harbor, pace)) else never
    for pair in [unpaced, slow, fast] { pair.play_line("c1d3") }
    (start, slow_start) = (unpaced.record().game.since, slow.record().game.since)
    wait_until(fast.deadline() else never)
    expect refusal(bo, Server.leave.begin(30)) is none
    wait(days(1))
    expect refusal(ann, Server.endings.claim_win(fast.id, 1)) is none
    expect due_after(slow, slow_start) == days(44)

    (call_off_unpaced, call_off_slow) =
      (Server.endings.call_off(unpaced.id, 1), Server.endings.call_off(slow.id, 1))
    too_soon = "You can only call a game off after waiting 30 days for a move"
    too_soon_with_leave = "{too_soon}, not counting your opponent's leave."
    wait_until(start + days(30) - 1s)
    expect refusal(signed_in("ann"), call_off_unpaced) == "{too_soon}."
    wait(1s)
    expect refusal(signed_in("ann"), Server.endings.claim_win(unpaced.id, 1))
      == "This game has no clock."
    expect refusal(signed_in("ann"), Server.endings.claim_win(slow.id, 1)) == not_yet
    expect refusal(signed_in("ann"), call_off_unpaced) is none
    expect refusal(signed_in("ann"), call_off_slow) == too_soon_with_leave
    wait_until(slow_start + days(60) - 1s)
    expect refusal(signed_in("ann"), call_off_slow) == too_soon_with_leave
    wait_until(slow_start + days(60))
    expect refusal(signed_in("ann"), call_off_slow) is none
  })
}

test "of two requests for leave that are sent at once, one is granted" {
  play(() => {
    bo = joined("bo")
    simulate(only: [], () => {
      results = tasks.map_index(2, _ => bo.post_call(Server.leave.begin(20)))
      expect results.map(it => it.status()).sorted() == [200, 400] and days_left(bo) == 10
    })
  })
}
