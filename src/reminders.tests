import server/scenarios {
  PeerResponse, checkpoint, kill, move_clock, set_peer, start, stored_rows, wait,
}
import ./absences
import ./endings
import ./helpers/by_hand { after_line, set_pace }
import ./helpers/mailbox { expect_reminder_at, reminders_to }
import ./helpers/pairing { new_game, opening, pair_up, plan }
import ./helpers/timing { TimedTurn, days, wait_until }
import ./leave
import ./main { play }
import ./notices
import ./people
import ./replies

with scenarios

test "a player is reminded once, 24 hours before their deadline, whatever replies are left" {
  play(() => {
    (pair, since) = (new_game(pace: 3), checkpoint())
    wait(days(1))
    pair.play_line("c1d3")
    began = pair.record().game.since
    wait(days(1))
    if each(true, false) {
      pair.white.send(Server.replies.add(pair.id, 1, plan("b5a3 d3c5")))
    }

    pair.black.send(Server.endings.ask_for_draw(pair.id, 1))
    pair.black.send(Server.endings.play_on(pair.id, 1))
    kill()
    start([])
    expect_reminder_at(began + days(2))
    wait(days(5))
    expect reminders_to("bo", since)
      == ["Your time in Harbor Lights with ann runs out on 2027-03-05 at 09:00 UTC"]
    expect reminders_to("ann", since) == []
  })
}

test "the first turn gets a reminder, and so does one that a reply begins" {
  play(() => {
    (pair, since) = (new_game(pace: 3), checkpoint())
    wait(days(2) + 1m)
    expect reminders_to("ann", since).size == 1
    pair.white.send(opening(pair, ["b5a3 d3c1"]))
    expect_reminder_at(pair.record().game.since + days(2))
    pair.play_line("b5a3")
    expect_reminder_at(pair.record().game.since + days(2))
  })
}

test "leave puts off each game's reminder, and brings no second one" {
  play(() => {
    (first, since) = (new_game(pace: 7), checkpoint())
    (bo, second) =
      (first.black, pair_up(first.white, first.black, first.record().game.rulebook_id, 7))
    first.play_line("c1d3")
    began = first.record().game.since
    wait_until(began + days(2))
    bo.send(Server.leave.begin(10))
    wait_until(began + days(5))
    second.play_line("c1d3")
    wait_until(began + days(6) + 12h)
    bo.send(Server.leave.end())
    for day in [10, 12] { expect_reminder_at(began + days(day) + 12h) }

    bo.send(Server.leave.begin(2))
    wait(days(5))
    expect reminders_to("bo", since).size == 2
  })
}

test "a disabled player's reminder waits for their clock" {
  play(() => {
    (turn, since) = (TimedTurn(), checkpoint())
    turn.set_disabled(true, on_day: 1)
    turn.set_disabled(false, on_day: 11)
    expect_reminder_at(turn.day(12))
    expect reminders_to("bo", since).size == 1
  })
}

test "nobody is reminded with mail turned off, with no clock, or once the game is over" {
  play(() => {
    why = each("mail off", "no clock", "resigned", "stuck")
    (pair, since) = (new_game(pace: if why == "no clock" { none } else { some(3) }), checkpoint())
    pair.play_line("c1d3")
    match why {
      "mail off" => pair.black.send(Server.notices.set_wanted(false))
      "resigned" => pair.black.send(Server.endings.resign(pair.id, 1))
      "stuck" => pair.play_line("b5a3 d3b4")
      else => {}
    }

    expect stored_rows("reminders").size == if why == "mail off" { 1 } else { 0 }
    wait(days(4))
    expect reminders_to("bo", since) + reminders_to("ann", since) == []
  })
}

test "a reminder that waits while the relay is down is sent late, unless it's no longer of use" {
  play(() => {
    pair = new_game(pace: 3)
    pair.play_line("c1d3")
    wait(days(2) - 1m)
    set_peer("smtp", :down)
    wait(1h)
    meanwhile = each("nothing", "a move", "a resignation", "the deadline")
    match meanwhile {
      "a move" => pair.play_line("b5a3 d3c1")
      "a resignation" => pair.white.send(Server.endings.resign(pair.id, 1))
      "the deadline" => wait(days(1))
      else => {}
    }

    since = checkpoint()
    set_peer("smtp", :ok)
    wait(30m)
    expect reminders_to("bo", since).size == if meanwhile == "nothing" { 1 } else { 0 }
  })
}

// Bo's reminder is due in a minute.
fn nearly_due() -> TimedTurn {
  turn = TimedTurn()
  wait_until(turn.day(2) - 1m)
  turn
}

test "a reminder that the relay drops or stalls on is sent again, until it's accepted" {
  play(() => {
    _ = nearly_due()
    set_peer("smtp", each(:drop, :stall))
    wait(1h)
    since = checkpoint()
    set_peer("smtp", :ok)
    wait(2h)
    accepted: [Text] = ["Your time in Harbor Lights with ann runs out on 2027-03-04 at 09:00 UTC"]
    expect reminders_to("bo", since) == accepted
    kill()
    start([])
    wait(days(1))
    expect reminders_to("bo", since) == accepted
  })
}

test "a reminder isn't sent again once it's of no use" {
  play(() => {
    turn = nearly_due()
    set_peer("smtp", each(:drop, :stall))
    wait(30m)
    match each("a move", "a resignation", "mail off", "disabled", "the deadline") {
      "a move" => turn.pair.play_line("b5a3 d3c1")
      "a resignation" => turn.pair.white.send(Server.endings.resign(turn.pair.id, 1))
      "mail off" => turn.pair.black.send(Server.notices.set_wanted(false))
      "disabled" => turn.pair.white.send(Server.people.set_disabled(turn.bo_id, true))
      else => wait_until(turn.day(3))
    }

    since = checkpoint()
    set_peer("smtp", :ok)
    wait(3h)
    expect reminders_to("bo", since) == []
  })
}

type Relay = well | down | deferring | dropping | stalling | refusing | barring

table answer(relay: Relay) -> PeerResponse {
  :well      => :ok
  :down      => :down
  :deferring => :status(451)
  :dropping  => :drop
  :stalling  => :stall
  :refusing  => :status(550)
  :barring   => :status(554)
}

// Each spell has room for one hourly try, even after one that stalled. Only a relay that's well,
// dropping or stalling gets as far as hearing the mail.
test "whatever the relay does, a reminder is tried hourly until it's accepted or refused for good" (
  spells: [(Relay, Bool); 3],
) {
  set_time_limit(5m)
  play(() => {
    _ = nearly_due()
    var is_settled = false
    for (relay, is_killed) in spells[..] + [(Relay.well, false), (Relay.well, true)] {
      since = checkpoint()
      set_peer("smtp", answer(relay), optional: true)
      if is_killed {
        kill()
        start([])
      }

      wait(75m)
      heard = reminders_to("bo", since).size
      match relay {
        :well if not is_settled => expect heard == 1
        :dropping | :stalling if not is_settled => expect 1 <= heard <= 2
        else => expect heard == 0
      }

      is_settled = is_settled or relay is :well | :refusing | :barring
    }
  })
}

test "a server that keeps crashing as it sends a reminder tries again once an hour" {
  play(() => {
    (_, since) = (nearly_due(), checkpoint())
    set_peer("smtp", :stall)
    for _ in 0..18 {
      wait(5m)
      kill()
      start([])
    }

    expect reminders_to("bo", since).size == 2
  })
}

test "no crash or lost answer loses a reminder, or brings a second within the hour" {
  set_time_limit(5m)
  play(() => {
    pair = new_game(pace: 3)
    pair.play_line("c1d3")
    wait(6m)
    move_clock(days(2) - 8m)
    wait(3s)
    since = checkpoint()
    simulate(() => {
      move_clock(2m)
      wait(5s)
    })

    wait(3m)
    expect reminders_to("bo", since).size <= 1
    wait(90m, jumps: 10)
    expect 1 <= reminders_to("bo", since).size <= 2
    later = checkpoint()
    wait(3h, jumps: 10)
    expect reminders_to("bo", later) == []
  })
}

test "a reminder that's overdue when leave begins waits for the leave to end" {
  var db = after_line("c1d3")
  set_pace(edit db, 3)
  (from, until) = (Moment.epoch() + 60h, Moment.epoch() + 84h)
  db.absences.put("bo", absences.Absences { leaves: [absences.Span { from, until }] })
  expect due_at(db, db.games.get("game") else never, from) == until
}
