// What makes a member active, and who is told.
import calls { Edit }
import tasks
import server/scenarios { TestClient, checkpoint, kill, start, wait }
import /share/board { move }
import ../account
import ../challenges
import ../endings
import ../games
import ../helpers/accounts { invited, joined, signed_in }
import ../helpers/library { published, titled }
import ../helpers/mailbox { mail_to }
import ../helpers/pairing {
  Pairing, new_game, opening, pair_up, plan, seven_shuffles, told_active_at,
}
import ../helpers/refusals { refusal }
import ../helpers/timing { TimedTurn, days, due_after, wait_until }
import ../leave
import ../main { play }
import ../notices
import ../people
import ../replies
import ../rulebooks
import ../turns

with scenarios

// Whether that's since `act` began, and no later than its end.
fn is_seen(viewer: TestClient, pair: Pairing, act: fn()) -> Bool {
  began = Moment.from_ms(checkpoint().at)
  act()
  told_active_at(viewer, pair) is some(at) and began <= at <= Moment.from_ms(checkpoint().at + 1)
}

test "a member who is busy elsewhere is active, and still loses on time" {
  play(() => {
    turn = TimedTurn()
    (ann, bo) = (turn.pair.white, turn.pair.black)
    other = pair_up(bo, joined("cy"), published(titled("Elsewhere")))
    wait_until(turn.day(2))
    (before, since) = (turn.pair.record(), checkpoint())
    other.play_line("c1d3")
    wait(1h)
    expect mail_to("ann", since) is none

    // The time is all that's new to her.
    moved_at = other.record().game.since
    expect turn.pair.record() == games.Record { ..before, opponent_active_at: moved_at }
    wait_until(turn.day(4))
    expect told_active_at(ann, turn.pair) == moved_at
      and due_after(turn.pair, turn.began) == days(3)
    expect refusal(ann, Server.endings.claim_win(turn.pair.id, 1)) is none
  })
}

test "offers, challenges, leave and resigning each count, and none puts off calling a game off" {
  play(() => {
    (ann, (bo, bo_id), cy, harbor) = (joined("ann"), invited("bo"), joined("cy"), published())
    (pair, other) = (pair_up(ann, bo, harbor), pair_up(cy, bo, harbor))
    from_cy = cy.send(Server.challenges.send(harbor, bo_id, :white))
    pair.play_line("c1d3")
    began = pair.record().game.since
    var open_id = ""
    for day in 1..=8 {
      wait_until(began + days(day))
      expect is_seen(ann, pair, () => {
        match day {
          1 => bo.send(Server.endings.ask_for_draw(pair.id, 1))
          2 => bo.send(Server.endings.play_on(pair.id, 1))
          3 => open_id = bo.send(Server.challenges.send(harbor, none, :white))
          4 => bo.send(Server.challenges.remove(open_id))
          5 => bo.send(Server.challenges.remove(from_cy))
          6 => bo.send(Server.leave.begin(5))
          7 => bo.send(Server.leave.end())
          else => bo.send(Server.endings.resign(other.id, 0))
        }
      })
    }

    wait_until(began + days(30))
    signed_in("ann").send(Server.endings.call_off(pair.id, 1))
  })
}

type Deed = accept | decline_draw | agree | offer_too | claim_draw | claim_win | call_off

test "accepting a challenge, answering an offer or ending a game counts, for the doer alone" {
  play(() => {
    (harbor, deed) = (published(), each(Deed.all))
    clients = [joined("ann"), joined("bo"), joined("cy")]
    watched = [1, 2].map(who => pair_up(clients[0], clients[who], harbor))
    other = pair_up(clients[2], clients[1], harbor, 3)
    other.play_line("{seven_shuffles} a3b5")
    clients[2].send(Server.endings.ask_for_draw(other.id, 8))
    open_id = clients[2].send(Server.challenges.send(harbor, none, :white))
    cy_active_at = told_active_at(clients[0], watched[1])
    wait(days(31))
    (ann, bo) = (signed_in("ann"), signed_in("bo"))
    expect is_seen(ann, watched[0], () => {
      bo.send(match deed {
        :accept => Server.challenges.accept(open_id)
        :decline_draw => Server.endings.play_on(other.id, 8)
        :agree => Server.endings.agree_to_draw(other.id, 8)
        :offer_too => Server.endings.ask_for_draw(other.id, 8)
        :claim_draw => Server.endings.claim_draw(other.id, 8)
        :claim_win => Server.endings.claim_win(other.id, 8)
        :call_off => Server.endings.call_off(other.id, 8)
      })
    })

    expect told_active_at(ann, watched[1]) == cy_active_at
  })
}

test "settings, refusals, an organizer's work and others' doings don't count, after a restart too" {
  play(() => {
    (ann, (first, bo_id), harbor) = (joined("ann"), invited("bo", :organizer), published())
    (admin, (cy, cy_id)) = (signed_in("admin"), invited("cy"))
    wait(days(1))
    pair = pair_up(ann, first, harbor)
    day_one = pair.record().game.since
    pair.play_line("c1d3")
    wait(days(1))

    bo = signed_in("bo")
    _ = bo.send(Server.games.get(pair.id))
    bo.send(Server.notices.set_wanted(false))
    _ = bo.send(Server.account.rename(Edit.of("bo", "Bo")))
    expect bo.send(Server.turns.send(pair.id, 1, move("b5b4"), "", [])) fails _
    expect bo.send(Server.leave.begin(31)) fails _
    _ = cy.send(Server.challenges.send(harbor, bo_id, :white))
    bo.send(Server.people.set_disabled(cy_id, true))  // This removes that challenge.
    _ = bo.send(Server.rulebooks.add(titled("Another")))
    for is_disabled in [true, false] { admin.send(Server.people.set_disabled(bo_id, is_disabled)) }
    expect told_active_at(ann, pair) == day_one
    kill()
    start([])
    expect told_active_at(ann, pair) == day_one
  })
}

test "a reply doesn't make its author active when it's added, taken back or played" {
  play(() => {
    pair = new_game()
    wait(days(1))
    pair.white.send(opening(pair, ["b5a3 d3c1"]))
    moved_at = pair.record().game.since
    wait(days(1))
    pair.white.send(Server.replies.add(pair.id, 1, plan("b5c3 d3c1")))
    expect told_active_at(pair.black, pair) == moved_at
    pair.white.send(Server.replies.take_back(pair.id, 1, plan("b5c3 d3c1")))
    expect told_active_at(pair.black, pair) == moved_at
    wait(days(2))
    expect is_seen(pair.white, pair, () => pair.play_line("b5a3"))
    expect pair.line() == "c1d3 b5a3 d3c1" and told_active_at(pair.black, pair) == moved_at
  })
}

test "a finished game tells nobody, even while its players have another" {
  play(() => {
    pair = new_game()
    if each(true, false) {
      _ = pair_up(pair.white, pair.black, pair.record().game.rulebook_id)
    }

    pair.white.send(Server.endings.resign(pair.id, 0))
    for viewer in [pair.white, pair.black, joined("cy"), signed_in("admin")] {
      expect told_active_at(viewer, pair) is none
    }
  })
}

test "a member who acts in several games at once is given the latest time in all of them" {
  play(() => {
    (bo, harbor) = (joined("bo"), published())
    pairs = ["ann", "cy", "di"].map(name => pair_up(bo, joined(name), harbor))
    simulate(only: [], () => {
      _ = tasks.map_index(3, i => bo.send(opening(pairs[i], [])))
      latest = pairs.map(pair => pair.record().game.since).max()
      for pair in pairs { expect told_active_at(pair.black, pair) == latest }
    })
  })
}
