// Time, deadlines and leave in a scene, which begins on March 1, 2027, just after 09:00 UTC.
import server/scenarios { TestClient, checkpoint, wait }
import ../leave
import ../people
import ./accounts { invited }
import ./library { published }
import ./pairing { Pairing, pair_up }

pub fn days(count: Int) -> Duration { 24h * count }

pub fn wait_until(time: Moment) { wait(time - Moment.from_ms(checkpoint().at)) }

// How long after `start` the game's deadline is, to the nearest second. A scene's calls take a
// varying few milliseconds to arrive, so ties are left to the tests of plain functions.
pub fn due_after(pair: Pairing, start: Moment) -> Duration? {
  ((try pair.deadline()) - start + 500ms).round_down(1s)
}

pub fn days_left(member: TestClient) -> Int { member.send(Server.leave.mine()).days_left }

// Bo's first turn, at 3 days a move, with its days counted from when Ann played c1d3. She's an
// organizer, so that she can disable him.
pub data TimedTurn { pair: Pairing, bo_id: Text, began: Moment }

pub fn TimedTurn.new() -> TimedTurn {
  ((ann, _), (bo, bo_id)) = (invited("ann", :organizer), invited("bo"))
  pair = pair_up(ann, bo, published(), 3)
  pair.play_line("c1d3")
  TimedTurn { began: pair.record().game.since, pair, bo_id }
}

pub fn TimedTurn.day(self, count: Int) -> Moment { @began + days(count) }

pub fn TimedTurn.set_disabled(self, is_disabled: Bool, on_day: Int) {
  wait_until(@day(on_day))
  @pair.white.send(Server.people.set_disabled(@bo_id, is_disabled))
}
