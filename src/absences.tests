// These scenes are about a member who is disabled, and leave.tests has those about leave.
import server/scenarios { kill, start, wait }
import ./endings
import ./helpers/accounts { signed_in }
import ./helpers/refusals { not_yet, refusal }
import ./helpers/timing { TimedTurn, days, days_left, due_after, wait_until }
import ./leave
import ./main { play }

with scenarios

test "a member's clock stops while they're disabled, at no cost in leave" {
  play(() => {
    turn = TimedTurn()
    for day in [1, 2] { turn.set_disabled(true, on_day: day) }
    expect turn.pair.deadline() is none
    for day in [11, 12] { turn.set_disabled(false, on_day: day) }
    expect due_after(turn.pair, turn.began) == days(13)
    kill()
    start([])
    expect due_after(turn.pair, turn.began) == days(13) and days_left(signed_in("bo")) == 30
    wait_until(turn.day(13) - 1s)
    expect refusal(turn.pair.white, Server.endings.claim_win(turn.pair.id, 1)) == not_yet
    wait_until(turn.pair.deadline() else never)
    expect refusal(turn.pair.white, Server.endings.claim_win(turn.pair.id, 1)) is none
  })
}

test "a member who stays disabled doesn't lose on time, but their game can be called off" {
  play(() => {
    turn = TimedTurn()
    turn.set_disabled(true, on_day: 1)
    wait_until(turn.day(29))
    (ann, calling_off) = (signed_in("ann"), Server.endings.call_off(turn.pair.id, 1))
    expect ann.send(calling_off) fails e and e.message.contains("30 days")
    wait_until(turn.day(30))
    expect refusal(ann, Server.endings.claim_win(turn.pair.id, 1)) == not_yet
    ann.send(calling_off)
  })
}

test "being disabled rescues no game whose deadline has come" {
  play(() => {
    turn = TimedTurn()
    turn.set_disabled(true, on_day: 3)
    expect refusal(turn.pair.white, Server.endings.claim_win(turn.pair.id, 1)) is none
  })
}

test "time that's both leave and disabled stops a clock once, and doesn't count towards 30 days" {
  play(() => {
    turn = TimedTurn()
    wait_until(turn.day(1))
    turn.pair.black.send(Server.leave.begin(5))
    turn.set_disabled(true, on_day: 4)
    turn.set_disabled(false, on_day: 10)
    expect due_after(turn.pair, turn.began) == days(12) and days_left(signed_in("bo")) == 25
    wait_until(turn.day(34))
    (ann, calling_off) = (signed_in("ann"), Server.endings.call_off(turn.pair.id, 1))
    wait_until(turn.day(35) - 1s)
    expect ann.send(calling_off) fails e
      and e.message.ends_with("not counting your opponent's leave.")
    wait(2s)
    ann.send(calling_off)
  })
}

test "a turn that begins while its player is disabled has its whole pace once they're back" {
  play(() => {
    turn = TimedTurn()
    turn.pair.play_line("b5a3")
    turn.set_disabled(true, on_day: 1)
    wait(days(1))
    turn.pair.play_line("d3c1")
    turn.set_disabled(false, on_day: 9)
    expect due_after(turn.pair, turn.began) == days(12)
  })
}

fn days_charged_for(length: Duration) -> Int {
  days_begun(Span { from: Moment.epoch(), until: Moment.epoch() + length })
}

test days_charged_for {
  0s        => 1
  24h       => 1
  24h + 1ms => 2
  720h      => 30
}
