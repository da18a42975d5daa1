// A game for other tests to play. Unless they say otherwise it's Harbor Lights, in which White
// (in capitals) and Black each have a Beacon to protect, a Tug, a Gull and two Herring.
//
//     5  . g t b
//     4  . . h h
//     3  . . . .
//     2  H H . .
//     1  B T G .
//        a b c d
import server/scenarios { TestClient }
import ../share/board { move }
import ../share/design { Design }
import ../share/samples
import ./account { joined, signed_in }
import ./challenges
import ./main { play }
import ./rulebooks { published }
import ./turns

pub const white_wins = "c1d3 b5a3 d3b4"
pub const black_wins = "c1b3 b5a3 b3c5 a3c2"

pub data Pairing { white: TestClient, black: TestClient, id: Text }

// Ann has White, and Bo has Black.
pub fn new_game(invention: Design = samples.harbor_lights(), pace: Pace? = none) -> Pairing {
  pair_up(joined("ann"), joined("bo"), published(invention), pace)
}

pub fn pair_up(
  white: TestClient,
  black: TestClient,
  rulebook_id: Str,
  pace: Pace? = none,
) -> Pairing {
  id = white.send(Server.challenges.send(rulebook_id, none, :white, pace))
  black.send(Server.challenges.accept(id, pace))
  Pairing { white, black, id }
}

pub fn Pairing.record(self) -> Record { @white.send(Server.games.get(@id)) }

pub fn Pairing.deadline(self) -> Moment? { @record().game.prospects.deadline }

// Gives the moves so far, as in "c1d3 b5a3".
pub fn Pairing.line(self) -> Text {
  @record().turns.map(turn => "{turn.move.from.name()}{turn.move.to.name()}").join(" ")
}

pub fn Pairing.play_line(self, line: Str) {
  for name in line.words() {
    position = @record().game.position
    mover = if position.turn is :white { @white } else { @black }
    mover.send(Server.turns.send(@id, position.ply, move(name), "", []))
  }
}

test "only its players see a game until it's over, and then the whole club does" with scenarios {
  play(() => {
    (pair, onlooker) =
      (new_game(), if each(true, false) { joined("cy") } else { signed_in("admin") })
    expect onlooker.send(Server.games.get(pair.id)) fails e and e.kind is :not_found
    expect onlooker.send(Server.games.mine()).is_empty()
    expect pair.black.send(Server.games.mine()).map(it => it.my_side) == [some(:black)]

    pair.play_line(white_wins)
    seen = onlooker.send(Server.games.get(pair.id))
    expect seen.turns.size == 3 and seen.game.my_side is none
    expect pair.black.send(Server.games.mine()).is_empty()
  })
}
