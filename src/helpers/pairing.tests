// A game for a scene to play. Unless it says otherwise it's Harbor Lights, in which White
// (in capitals) and Black each have a Beacon to protect, a Tug, a Gull and two Herring.
//
//     5  . g t b
//     4  . . h h
//     3  . . . .
//     2  H H . .
//     1  B T G .
//        a b c d
import calls
import server/scenarios { TestClient, wait }
import /share/board { move }
import /share/design { Design }
import /share/game { Pace, Plan }
import /share/samples
import ../challenges
import ../games { Record }
import ../turns
import ./accounts { joined }
import ./library { published }

pub const white_wins = "c1d3 b5a3 d3b4"
pub const black_wins = "c1b3 b5a3 b3c5 a3c2"

// Both Gulls go out and come back twice, but for Black's last move, which is a3b5.
pub const seven_shuffles = "c1d3 b5a3 d3c1 a3b5 c1d3 b5a3 d3c1"

// These capture nothing, and bring no position back. Then a1b2 is another such, and d2b1 captures.
pub const ninety_nine_moves = """
  c1b3 c4d3 b1c1 d3c2 c1b1 c2d1 b1c1 d4c3 a1b1 d1c2 b1a1 c2b1 c1d1 c3d2 d1c1 b1c2 c1b1 c2d1
  b1c1 b5a3 c1b1 d1c2 b1c1 c2b1 c1d1 b1c2 a2b1 c2d3 a1a2 d2c1 b1c2 c1d2 d1a1 d2c1 a1b1 c1d2
  b1c1 d2c3 c1a1 a3b1 b2c1 b1d2 a1b1 d2c4 b1a1 c3b2 a1b1 b2a1 b1b2 c4d2 a2a3 d2b1 a3a2 b1a3
  c1d2 a3b1 c2d1 b1a3 b2b1 a1b2 b1a1 b2c1 a1b1 a3c2 b1a1 c1b2 a1b1 b2a1 b1c1 a1b2 d2c3 b2a1
  c1b1 a1b2 b1a1 b2c1 a1b1 c1d2 b1a1 c2a3 a1b1 d2c1 b1a1 c1b2 a1b1 b2a1 b1c1 a1b2 c1c2 b2a1
  c2b2 a3b1 d1c2 b1d2 a2a3 d2b1 a3a4 b1d2 b2b1
  """

// One game on the server, with a client for each of its players.
pub data Pairing { white: TestClient, black: TestClient, id: Text }

// Ann has White, and Bo has Black.
pub fn new_game(invention: Design = samples.harbor_lights(), pace: Pace? = none) -> Pairing {
  pair_up(joined("ann"), joined("bo"), published(invention), pace)
}

pub fn pair_up(
  white: TestClient,
  black: TestClient,
  rulebook_id: Str,
  pace: Pace? = none,
) -> Pairing {
  id = white.send(Server.challenges.send(rulebook_id, none, :white, pace))
  black.send(Server.challenges.accept(id, pace))
  Pairing { white, black, id }
}

pub fn Pairing.record(self) -> Record { @white.send(Server.games.get(@id)) }

pub fn Pairing.deadline(self) -> Moment? { @record().game.prospects.deadline }

// Gives the moves so far, as in "c1d3 b5a3".
pub fn Pairing.line(self) -> Text {
  @record().turns.map(turn => "{turn.move.from.name()}{turn.move.to.name()}").join(" ")
}

pub fn Pairing.play_line(self, line: Str) {
  for name in line.words() {
    position = @record().game.position
    mover = if position.turn is :white { @white } else { @black }
    mover.send(Server.turns.send(@id, position.ply, move(name), "", []))
  }
}

// When the viewer is told that their opponent in this game was last active.
pub fn told_active_at(viewer: TestClient, pair: Pairing) -> Moment? {
  viewer.send(Server.games.get(pair.id)).opponent_active_at
}

// Reads an answer and its reply, as in "b5a3 d3c5".
pub fn plan(names: Str) -> Plan { Plan { answer: move(names[..4]), reply: move(names[5..]) } }

// The call by which White opens with c1d3, and leaves these replies.
pub fn opening(pair: Pairing, plans: [Str]) -> calls.ExportCall<()> {
  Server.turns.send(pair.id, 0, move("c1d3"), "", plans.map(names => plan(names)))
}

// Ann has White against Bo in both. Her reply to his first move has been played, a minute later in
// the second, so it's his move and neither game has an envelope.
pub fn two_answered_games() -> [Pairing; 2] {
  first = new_game()
  pairs = [copy first, pair_up(first.white, first.black, first.record().game.rulebook_id)]
  for pair in pairs {
    pair.white.send(opening(pair, ["b5a3 d3c1"]))
    pair.play_line("b5a3")
    wait(1m)
  }

  pairs
}
