import calls { Edit, Seen }
import server/access_test { Customer }
import server/scenarios { anonymous, move_clock, wait }
import server/two_worlds
import ../share/board { move }
import ./challenges
import ./endings
import ./helpers/accounts { invited, joined, signed_in }
import ./helpers/library { published, titled }
import ./helpers/pairing { new_game, pair_up, plan, seven_shuffles }
import ./leave
import ./main { play }
import ./people
import ./replies
import ./rulebooks
import ./turns

// This fails if a user can see or change what's another's, or use what's only for staff. It finds
// each export by itself. What the club is meant to share is listed here.
test "each route keeps users apart" with scenarios {
  set_time_limit(5m)
  access_test.run(play, set_up_users, [
    :shared("/_calls/account/join"),
    :shared("/_calls/reset/*"),
    :shared("/_calls/archive/*"),
    :shared("/_calls/rulebooks/list /_calls/rulebooks/get"),
    :shared(
      "/_calls/challenges/opponents /_calls/challenges/send /_calls/challenges/list /_calls/challenges/accept"
    ),
    :untested("/_calls/endings/call_off"),  // It takes 30 days, so endings.tests tries it instead.
  ])
}

// The test above lets a `:shared` route send anything. This one plays a scene twice, changing only
// a secret, and fails if any route then sends an outsider something different.
test "only staff can tell what a member's email address is" with scenarios {
  set_time_limit(5m)
  two_worlds.run(play, worlds => {
    (admin, (bo, _)) = (signed_in("admin"), invited("bo"))
    _ = worlds.secretly_either(
      owner: admin,
      outsiders: [bo, anonymous()],
      () => admin.post_call(Server.people.invite("Ann", "ann@example.com", :member)),
      () => admin.post_call(Server.people.invite("Ann", "amy@example.com", :member)),
    )

    // The test can't make up a rulebook, a pace or leave by itself.
    book = bo.send(Server.rulebooks.get(published()))
    for outsider in [bo, anonymous()] {
      _ = outsider.post_call(Server.challenges.accept(book.id, 3))
      _ = outsider.post_call(Server.leave.begin(3))
      _ = outsider.post_call(Server.leave.end())
      _ = outsider.post_call(Server.rulebooks.add(book.design))
      _ = outsider.post_call(Server.rulebooks.save(book.id, Edit.of(book.design, book.design)))
      _ = outsider.post_call(Server.rulebooks.publish(Seen.of(book)))
      _ = outsider.post_call(Server.rulebooks.delete(Seen.of(book)))
    }
  })
}

test "an organizer who has no game with a member can't tell when they were last active"
    with scenarios {
  set_time_limit(10m)
  two_worlds.run(play, worlds => {
    pair = new_game()
    wait(1m)

    // With no offer standing, this changes nothing but the time.
    _ = worlds.secretly(
      owner: pair.white,
      outsiders: [signed_in("admin")],
      () => pair.black.post_call(Server.endings.play_on(pair.id, 0)),
    )
  })
}

test "an opponent can't tell what a member did elsewhere" with scenarios {
  set_time_limit(10m)
  two_worlds.run(play, worlds => {
    pair = new_game()
    other = pair_up(pair.black, signed_in("admin"), pair.record().game.rulebook_id)
    wait(1m)
    _ = worlds.secretly_either(
      owner: other.black,
      outsiders: [copy pair.white],
      () => pair.black.post_call(Server.turns.send(other.id, 0, move("c1d3"), "", [])),
      () => pair.black.post_call(Server.endings.ask_for_draw(other.id, 0)),
    )
  })
}

// List what a lower role may use after `except`, so that a route that's added later is refused too.
const only_for_admins = """
  /_calls/people/* except /_calls/people/list /_calls/people/invite /_calls/people/withdraw
  /_calls/people/set_disabled
  """

// This is called for each of two users, on one server. If the test can't make an export work, it
// prints a line to add here, and a release waits for that.
fn set_up_users(name: Str) -> Customer {
  (user, signed_out, admin) = (joined(name), joined("old-{name}"), signed_in("admin"))
  expect signed_out.post("/_calls/sign_out", "").status() == 204
  ((clerk, _), (leaver, leaver_id)) =
    (invited("clerk-{name}", :organizer), invited("left-{name}", :organizer))
  (rival, rival_id) = invited("rival-{name}")
  rulebook_id = published(titled("Game {name}"))
  id = user.send(Server.challenges.send(rulebook_id, rival_id, :white))
  rival.send(Server.challenges.accept(id))
  user.send(Server.turns.send(id, 0, move("c1d3"), "Greetings from {name}", [plan("b5a3 d3b4")]))
  user.send(Server.replies.add(id, 1, plan("b5c3 d3b4")))
  user.send(Server.replies.take_back(id, 1, plan("b5a3 d3b4")))
  user.send(Server.endings.ask_for_draw(id, 1))
  user.send(Server.endings.play_on(id, 1))
  user.send(Server.leave.begin(3))
  user.send(Server.leave.end())
  drawn_id = user.send(Server.challenges.send(rulebook_id, rival_id, :white))
  rival.send(Server.challenges.accept(drawn_id))
  rival.send(Server.endings.ask_for_draw(drawn_id, 0))
  user.send(Server.endings.agree_to_draw(drawn_id, 0))

  // `play_line` would ask for the game, which the test would then find open to all once it's over.
  repeated = pair_up(user, rival, rulebook_id)
  for ply, played in "{seven_shuffles} a3b5".words().list() {
    [user, rival][ply % 2].send(Server.turns.send(repeated.id, ply, move(played), "", []))
  }

  user.send(Server.endings.claim_draw(repeated.id, 8))
  late = pair_up(rival, user, rulebook_id, 3)
  move_clock(73h)
  user.send(Server.endings.claim_win(late.id, 0))
  Customer {
    people: [user, rival],
    staff: [copy admin, copy clerk],  // They may see every user's data.
    staff_only: [
      "/_calls/people/*",
      "/_calls/rulebooks/* except /_calls/rulebooks/list /_calls/rulebooks/get",
    ],
    refused: [(signed_out, "/_calls/account/my_name"), (clerk, only_for_admins)],
    leavers: [(leaver, admin.new_call(Server.people.set_disabled(leaver_id, true)))],
  }
}
