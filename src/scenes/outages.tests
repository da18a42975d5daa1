import test_tabs
import server/scenarios {
  checkpoint, close, kill, listen_at, move_clock, power_loss, run_command, send_sigterm, start,
  wait,
}
import ../endings
import ../helpers/accounts { signed_in }
import ../helpers/mailbox { expect_reminder_at, reminders_to }
import ../helpers/pages { clock_shown, open_both }
import ../helpers/pairing { new_game }
import ../helpers/refusals { not_yet, refusal }
import ../helpers/timing { TimedTurn, days, days_left, wait_until }
import ../leave
import ../main { play }

with scenarios, test_tabs

fn be_down(from: Moment, until: Moment, stop: fn() = kill) {
  wait_until(from)
  stop()
  wait_until(until)
  start([])
}

// Bo's deadline is at this time, or up to an hour later.
fn deadline_near(turn: TimedTurn, earliest: Moment) -> Moment {
  due = turn.pair.deadline() else never
  expect earliest <= due <= earliest + 1h
  due
}

test "an outage moves the deadline and the reminder, and costs no leave" {
  play(() => {
    (turn, since, is_killed) = (TimedTurn(), checkpoint(), each(true, false))
    be_down(turn.day(1), turn.day(5), () => if is_killed { kill() } else { send_sigterm() })
    expect refusal(turn.pair.white, Server.endings.claim_win(turn.pair.id, 1)) == not_yet
    due = deadline_near(turn, turn.day(7))
    (ann, bo) = open_both(turn.pair)
    expect clock_shown(ann) == ["3 days a move. bo's deadline is Mar 8, 2027, 9:00 AM."]
    expect clock_shown(bo) == ["3 days a move. Your deadline is Mar 8, 2027, 9:00 AM."]
    for tab in [ann, bo] { tab.close() }

    start([])
    expect turn.pair.deadline() == due and days_left(turn.pair.black) == 30
    expect_reminder_at(due - 24h)
    wait_until(due - 1s)
    expect refusal(turn.pair.white, Server.endings.claim_win(turn.pair.id, 1)) == not_yet
    wait_until(due)
    expect refusal(turn.pair.white, Server.endings.claim_win(turn.pair.id, 1)) is none
    expect reminders_to("bo", since)
      == ["Your time in Harbor Lights with ann runs out on 2027-03-08 at 09:00 UTC"]
  })
}

test "an outage brings no second reminder, and adds nothing to the next turn" {
  play(() => {
    turn = TimedTurn()
    expect_reminder_at(turn.day(2))
    since = checkpoint()
    be_down(turn.day(2) + 12h, turn.day(6) + 12h)
    _ = deadline_near(turn, turn.day(7))
    wait_until(turn.day(7) - 1h)
    turn.pair.play_line("b5a3")
    expect reminders_to("bo", since) == []
    expect turn.pair.deadline() == turn.pair.record().game.since + days(3)
  })
}

type Spell = moment | minutes | nearly_an_hour | two_hours | half_a_day

table length(spell: Spell) -> Duration {
  :moment         => 1s
  :minutes        => 14m
  :nearly_an_hour => 1h - 1s
  :two_hours      => 2h
  :half_a_day     => 12h
}

type Stop = killed | stopped | unplugged

// A spell up, and then a spell down. In all they're too short for Bo's time to run out.
test "an outage of two hours stops a clock from up to an hour before it, and one under an hour doesn't" (
  rounds: [(Spell, Stop, Spell); 5],
) {
  set_time_limit(5m)
  play(() => {
    turn = TimedTurn()
    var due = turn.day(3)
    for (up, how, down) in rounds {
      wait(length(up))
      match how {
        :killed => kill()
        :stopped => send_sigterm()
        :unplugged => power_loss()
      }

      wait(length(down))
      start([])
      if length(down) < 1h {
        expect turn.pair.deadline() == due
      } else {
        due = deadline_near(turn, due + length(down))
      }
    }
  })
}

test "no crash or failing disk as the server comes back loses an outage, or counts it twice" {
  set_time_limit(5m)
  play(() => {
    turn = TimedTurn()
    kill()
    move_clock(days(4))

    // A date that jumps just then can't be told from an outage of another length.
    simulate(except: [:clock_jump], () => {
      start([])
      wait(1s)
    })

    start([])
    _ = deadline_near(turn, turn.day(7))
  })
}

test "starts that fail don't break an outage into short ones" {
  play(() => {
    turn = TimedTurn()
    kill()
    listen_at("another program", scenarios.port)
    for _ in 0..12 {
      wait(30m)
      expect run_command("").stderr.contains("the address is already in use")
    }

    close("another program")
    start([])
    _ = deadline_near(turn, turn.day(3) + 6h)
  })
}

test "a short outage moves no deadline, and nor do idle days" {
  play(() => {
    turn = TimedTurn()
    if each(true, false) { be_down(turn.day(1), turn.day(1) + 30m) }
    wait_until(turn.day(3))
    start([])
    expect turn.pair.deadline() == turn.day(3)
  })
}

test "an outage counts after the server's clock was put forward and then set right" {
  play(() => {
    turn = TimedTurn()
    for step in [days(1), -days(1)] {
      move_clock(step)
      wait(5s)
    }

    be_down(turn.began + 5h, turn.day(1) + 5h)
    _ = deadline_near(turn, turn.day(4))
  })
}

test "an outage rescues no game whose time had run out" {
  play(() => {
    turn = TimedTurn()
    be_down(turn.day(4), turn.day(6))
    expect refusal(turn.pair.white, Server.endings.claim_win(turn.pair.id, 1)) is none
  })
}

test "leave runs on in an outage, and time that's both stops a clock once" {
  play(() => {
    turn = TimedTurn()
    wait_until(turn.day(1))
    turn.pair.black.send(Server.leave.begin(2))
    be_down(turn.day(2), turn.day(4))

    // The leave began a moment after day 1.
    _ = deadline_near(turn, turn.day(6) - 100ms)
    expect days_left(turn.pair.black) == 28
  })
}

test "an outage doesn't put off the day when a game can be called off" {
  play(() => {
    pair = new_game(pace: each(some(3), none))
    pair.play_line("c1d3")
    began = pair.record().game.since
    be_down(began + days(1), began + days(11))
    wait_until(began + days(30) - 1m)
    (ann, calling_off) = (signed_in("ann"), Server.endings.call_off(pair.id, 1))
    expect ann.send(calling_off) fails e and e.message.contains("30 days")
    wait_until(began + days(30))
    ann.send(calling_off)
  })
}
