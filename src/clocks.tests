import tasks
import server/scenarios { checkpoint, wait }
import ../share/board { move }
import ./absences { Absences }
import ./archive
import ./endings
import ./games
import ./helpers/accounts { signed_in }
import ./helpers/by_hand { after_line, set_pace }
import ./helpers/mailbox { mail_to }
import ./helpers/pairing { new_game, opening, plan }
import ./helpers/refusals { moved_on, no_such_game, not_yet, refusal }
import ./helpers/timing { days, wait_until }
import ./main { play }
import ./replies
import ./turns

test "from the deadline on, the waiting player alone can claim the win" with scenarios {
  play(() => {
    pair = new_game(pace: 3)
    wait(days(1))
    pair.play_line("c1d3")
    due = pair.record().game.since + days(3)
    wait(days(1))
    pair.white.send(Server.replies.add(pair.id, 1, plan("b5a3 d3c5")))
    pair.black.send(Server.endings.ask_for_draw(pair.id, 1))
    pair.black.send(Server.endings.play_on(pair.id, 1))

    claiming = Server.endings.claim_win(pair.id, 1)
    wait_until(due - 1s)
    expect refusal(pair.white, claiming) == not_yet
    wait_until(due)
    expect refusal(pair.black, claiming, kind: :forbidden) == "It's your move."
    expect refusal(signed_in("admin"), claiming, kind: :not_found) == no_such_game
    since = checkpoint()
    expect refusal(pair.white, claiming) is none
    expect refusal(pair.white, claiming) == "This game is already over."

    for member in [pair.white, pair.black] {
      seen = member.send(Server.games.get(pair.id))
      expect seen.game.outcome == :timed_out(:black)
      expect seen.turns.size == 1 and seen.my_plans.is_empty()
    }

    expect pair.white.send(Server.archive.tallies())
        .map(it => "{it.name} {it.won} {it.drawn} {it.lost}")
      == ["ann 1 0 0", "bo 0 0 1"]
    wait(6m)
    expect mail_to("bo", since) == "Your game of Harbor Lights with ann is over."
    expect mail_to("ann", since) is none
  })
}

test "a late player may still move, and a reply then starts their clock from nothing"
    with scenarios {
  play(() => {
    pair = new_game(pace: 3)
    wait(days(1))
    pair.white.send(opening(pair, ["b5a3 d3c1"]))
    wait(days(5))
    pair.play_line("b5a3")
    expect pair.line() == "c1d3 b5a3 d3c1"
    expect refusal(pair.white, Server.endings.claim_win(pair.id, 1)) == moved_on
    wait_until(pair.record().game.since + days(3) - 1s)
    expect refusal(pair.white, Server.endings.claim_win(pair.id, 3)) == not_yet
    wait(1s)
    expect refusal(pair.white, Server.endings.claim_win(pair.id, 3)) is none
  })
}

test "a game with no clock is never won on time" with scenarios {
  play(() => {
    pair = new_game()
    wait(days(20))
    expect refusal(pair.black, Server.endings.claim_win(pair.id, 0)) == "This game has no clock."
  })
}

test "of a late move and a claim that are sent at once, just one counts" with scenarios {
  play(() => {
    pair = new_game(pace: 3)
    pair.white.send(opening(pair, ["b5a3 d3c1"]))
    wait(days(4))
    racers = [
      (copy pair.white, Server.endings.claim_win(pair.id, 1)),
      (copy pair.black, Server.turns.send(pair.id, 1, move("b5a3"), "", [])),
    ]
    simulate(only: [], () => {
      results = tasks.map_index(2, i => racers[i].0.post_call(racers[i].1))
      expect results.map(it => it.status()).sorted() == [200, 400]
      is_won = results[0].status() == 200
      expect pair.line() == if is_won { "c1d3" } else { "c1d3 b5a3 d3c1" }
      expect (pair.record().game.outcome is not none) == is_won
    })
  })
}

test "a stop that begins just as the deadline comes is too late" {
  (due, is_in_time, is_leave) = (Moment.epoch() + days(3), each(true, false), each(true, false))
  from = if is_in_time { due - 1ms } else { due }
  var db = after_line("c1d3")
  set_pace(edit db, 3)
  leaves: List<Span> = [Span { from, until: from + days(1) }]
  db.absences.put(
    "bo",
    if is_leave { Absences { leaves } } else { Absences { disabled_since: from } },
  )
  expect has_run_out(db, db.games.get("game") else never, due) == not is_in_time
}

// Hours since the epoch.
type Hour = Int where 0 <= it < 40

fn hour(count: Int) -> Moment { Moment.epoch() + 1h * count }

test "a clock runs out when one that's ticked by the hour does" (
  since: Hour,
  spare: Hour,
  stops: List<(Hour, Hour)>,
) {
  var now: Int = since, run = 0
  while run <= spare {
    if not stops.any(((from, until)) => from <= now < until) { run += 1 }
    now += 1
  }

  spans = stops.map(((from, until)) => Span { from: hour(from), until: hour(until) })
  expect runs_out(hour(since), 1h * (spare + 1), spans) == hour(now)
}
