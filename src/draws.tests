import ../share/board { Emblem, move }
import ../share/rules { Kind }
import ../share/samples

const harbor = samples.harbor_lights().rules

// Both Gulls go out and come back twice, but for Black's last move, which is a3b5.
pub const seven_shuffles = "c1d3 b5a3 d3c1 a3b5 c1d3 b5a3 d3c1"

// These capture nothing, and bring no position back. Then a1b2 is another such, and d2b1 captures.
pub const ninety_nine_moves = """
  c1b3 c4d3 b1c1 d3c2 c1b1 c2d1 b1c1 d4c3 a1b1 d1c2 b1a1 c2b1 c1d1 c3d2 d1c1 b1c2 c1b1 c2d1
  b1c1 b5a3 c1b1 d1c2 b1c1 c2b1 c1d1 b1c2 a2b1 c2d3 a1a2 d2c1 b1c2 c1d2 d1a1 d2c1 a1b1 c1d2
  b1c1 d2c3 c1a1 a3b1 b2c1 b1d2 a1b1 d2c4 b1a1 c3b2 a1b1 b2a1 b1b2 c4d2 a2a3 d2b1 a3a2 b1a3
  c1d2 a3b1 c2d1 b1a3 b2b1 a1b2 b1a1 b2c1 a1b1 a3c2 b1a1 c1b2 a1b1 b2a1 b1c1 a1b2 d2c3 b2a1
  c1b1 a1b2 b1a1 b2c1 a1b1 c1d2 b1a1 c2a3 a1b1 d2c1 b1a1 c1b2 a1b1 b2a1 b1c1 a1b2 c1c2 b2a1
  c2b2 a3b1 d1c2 b1d2 a2a3 d2b1 a3a4 b1d2 b2b1
  """

fn ground_after(line: Str, rules: Rules = harbor) -> Ground? {
  var record = List<Turn>(), position = rules.start()
  for name in line.words() {
    expect moves.is_legal(rules, position, move(name))
    record.push(Turn { faced: position, move: move(name), played_at: Moment.epoch() })
    position = moves.after(rules, position, move(name))
  }

  ground(rules, record, position)
}

test "it's the present position that has to have stood three times" {
  expect ground_after(each("", "c1d3 b5a3 d3c1 a3b5", seven_shuffles)) is none
  expect ground_after("{seven_shuffles} a3b5") == :repetition
  expect ground_after("{seven_shuffles} a3b5 c1b3") is none
}

test "the same pieces with the other side to move are another position" {
  // White's Tug takes three moves to get home, and Black's Gull two.
  lost_a_move = "c1d3 b5a3 b1c1 a3b5 c1d1 b5a3 d1b1 a3b5 d3c1"
  expect ground_after("c1d3 b5a3 d3c1 a3b5 {lost_a_move}") is none
}

test "only the last 100 moves count, and it takes all of them" {
  expect ground_after(ninety_nine_moves) is none
  expect ground_after("{ninety_nine_moves} a1b2") == :fifty_moves
  expect ground_after("{ninety_nine_moves} a1b2 b1a1") == :fifty_moves
  expect ground_after("{ninety_nine_moves} a1b2 b1b2") is none
}

// Harbor Lights, in which this piece and a twin that moves like it turn into each other.
fn with_twin(emblem: Emblem) -> Rules {
  var twinned = copy harbor
  at = twinned.kinds.find_where(it => it.emblem == emblem) else never
  twinned.kinds[at].becomes = :star
  twin = Kind { ..twinned.kinds[at], emblem: :star, name: "Twin", becomes: emblem }
  twinned.kinds.push(twin)
  twinned
}

test "a promotion starts the 100 moves again" {
  expect ground_after("{ninety_nine_moves} a1b2", with_twin(:fish)) is none
}

test "a position that comes back after promotions has stood again" {
  // White's Gull turns into its twin on c5, and back the next time.
  (opening, round) = ("c1d3 c5c4", "d3c5 b5a3 c5d3 a3b5")
  var rules = with_twin(:feather)
  rules.setup.put(board.square("c4"), none)
  expect ground_after("{opening} {round} {round}", rules) is none
  expect ground_after("{opening} {round} {round} {round} {round}", rules) == :repetition
}
