// These scenes are about a member who is disabled, and leave.tests has those about leave.
import server/scenarios { kill, start, wait }
import ./clocks { days, due_after, not_yet, wait_until, win_claimed }
import ./endings
import ./helpers/accounts { invited, signed_in }
import ./helpers/library { published }
import ./helpers/pairing { Pairing, pair_up }
import ./leave { days_left }
import ./main { play }
import ./people

with scenarios

// Ann is an organizer, and Bo's turn begins on day 0, at 3 days a move.
pub data Match { pair: Pairing, bo_id: Text, began: Moment }

pub fn Match.new() -> Match {
  ((ann, _), (bo, bo_id)) = (invited("ann", :organizer), invited("bo"))
  pair = pair_up(ann, bo, published(), 3)
  pair.play_line("c1d3")
  Match { began: pair.record().game.since, pair, bo_id }
}

pub fn Match.day(self, count: Int) -> Moment { @began + days(count) }

pub fn Match.set_disabled(self, is_disabled: Bool, on_day: Int) {
  wait_until(@day(on_day))
  @pair.white.send(Server.people.set_disabled(@bo_id, is_disabled))
}

test "a member's clock stops while they're disabled, at no cost in leave" {
  play(() => {
    game = Match()
    for day in [1, 2] { game.set_disabled(true, on_day: day) }
    expect game.pair.deadline() is none
    for day in [11, 12] { game.set_disabled(false, on_day: day) }
    expect due_after(game.pair, game.began) == days(13)
    kill()
    start([])
    expect due_after(game.pair, game.began) == days(13) and days_left(signed_in("bo")) == 30
    wait_until(game.day(13) - 1s)
    expect win_claimed(game.pair, game.pair.white, 1) == not_yet
    wait_until(game.pair.deadline() else never)
    expect win_claimed(game.pair, game.pair.white, 1) == "won"
  })
}

test "a member who stays disabled doesn't lose on time, but their game can be called off" {
  play(() => {
    game = Match()
    game.set_disabled(true, on_day: 1)
    wait_until(game.day(29))
    (ann, calling_off) = (signed_in("ann"), Server.endings.call_off(game.pair.id, 1))
    expect ann.send(calling_off) fails e and e.message.contains("30 days")
    wait_until(game.day(30))
    expect win_claimed(game.pair, ann, 1) == not_yet
    ann.send(calling_off)
  })
}

test "being disabled rescues no game whose deadline has come" {
  play(() => {
    game = Match()
    game.set_disabled(true, on_day: 3)
    expect win_claimed(game.pair, game.pair.white, 1) == "won"
  })
}

test "time that's both leave and disabled stops a clock once, and doesn't count towards 30 days" {
  play(() => {
    game = Match()
    wait_until(game.day(1))
    game.pair.black.send(Server.leave.begin(5))
    game.set_disabled(true, on_day: 4)
    game.set_disabled(false, on_day: 10)
    expect due_after(game.pair, game.began) == days(12) and days_left(signed_in("bo")) == 25
    wait_until(game.day(34))
    (ann, calling_off) = (signed_in("ann"), Server.endings.call_off(game.pair.id, 1))
    wait_until(game.day(35) - 1s)
    expect ann.send(calling_off) fails e
      and e.message.ends_with("not counting your opponent's leave.")
    wait(2s)
    ann.send(calling_off)
  })
}

test "a turn that begins while its player is disabled has its whole pace once they're back" {
  play(() => {
    game = Match()
    game.pair.play_line("b5a3")
    game.set_disabled(true, on_day: 1)
    wait(days(1))
    game.pair.play_line("d3c1")
    game.set_disabled(false, on_day: 9)
    expect due_after(game.pair, game.began) == days(12)
  })
}

fn days_charged_for(length: Duration) -> Int {
  days_begun(Span { from: Moment.epoch(), until: Moment.epoch() + length })
}

test days_charged_for {
  0s        => 1
  24h       => 1
  24h + 1ms => 2
  720h      => 30
}
