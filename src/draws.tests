import ../share/board { Emblem, move }
import ../share/rules { Kind }
import ../share/samples
import ./helpers/pairing { ninety_nine_moves, seven_shuffles }

const harbor = samples.harbor_lights().rules

fn ground_after(line: Str, rules: Rules = harbor) -> Ground? {
  var record = List<Turn>(), position = rules.start()
  for name in line.words() {
    expect moves.is_legal(rules, position, move(name))
    record.push(Turn { faced: position, move: move(name), played_at: Moment.epoch() })
    position = moves.after(rules, position, move(name))
  }

  ground(rules, record, position)
}

test "it's the present position that has to have stood three times" {
  expect ground_after(each("", "c1d3 b5a3 d3c1 a3b5", seven_shuffles)) is none
  expect ground_after("{seven_shuffles} a3b5") == :repetition
  expect ground_after("{seven_shuffles} a3b5 c1b3") is none
}

test "the same pieces with the other side to move are another position" {
  // White's Tug takes three moves to get home, and Black's Gull two.
  lost_a_move = "c1d3 b5a3 b1c1 a3b5 c1d1 b5a3 d1b1 a3b5 d3c1"
  expect ground_after("c1d3 b5a3 d3c1 a3b5 {lost_a_move}") is none
}

test "only the last 100 moves count, and it takes all of them" {
  expect ground_after(ninety_nine_moves) is none
  expect ground_after("{ninety_nine_moves} a1b2") == :fifty_moves
  expect ground_after("{ninety_nine_moves} a1b2 b1a1") == :fifty_moves
  expect ground_after("{ninety_nine_moves} a1b2 b1b2") is none
}

// Harbor Lights, in which this piece and a twin that moves like it turn into each other.
fn with_twin(emblem: Emblem) -> Rules {
  var twinned = copy harbor
  at = twinned.kinds.find_where(it => it.emblem == emblem) else never
  twinned.kinds[at].becomes = :star
  twin = Kind { ..twinned.kinds[at], emblem: :star, name: "Twin", becomes: emblem }
  twinned.kinds.push(twin)
  twinned
}

test "a promotion starts the 100 moves again" {
  expect ground_after("{ninety_nine_moves} a1b2", with_twin(:fish)) is none
}

test "a position that comes back after promotions has stood again" {
  // White's Gull turns into its twin on c5, and back the next time.
  (opening, round) = ("c1d3 c5c4", "d3c5 b5a3 c5d3 a3b5")
  var rules = with_twin(:feather)
  rules.setup.put(board.square("c4"), none)
  expect ground_after("{opening} {round} {round}", rules) is none
  expect ground_after("{opening} {round} {round} {round} {round}", rules) == :repetition
}
