import random
import ./board { Emblem, move, square }
import ./rules { Gait, Kind }
import ./samples

fn step(right: Int, forward: Int, gait: Gait = :leap, purpose: Purpose = :either) -> Step {
  Step { right, forward, gait, purpose }
}

// The board isn't square and the cat is lopsided, so that mixing up directions shows.
fn game() -> Rules {
  ways = [(0, 1), (1, 0), (0, -1), (-1, 0)]
  pawn_steps: List<Step> = [step(0, 1, purpose: :moving), step(1, 1, purpose: :capturing)]
  kinds: List<Kind> = [
    Kind { emblem: :crown, name: "King", steps: ways.map(((x, y)) => step(x, y)) },
    Kind { emblem: :castle, name: "Rook", steps: ways.map(((x, y)) => step(x, y, :slide)) },
    Kind { emblem: :cat, name: "Cat", steps: [step(1, 2, :slide), step(0, 2)] },
    Kind { emblem: :mail, name: "Pawn", steps: pawn_steps, becomes: :castle },
  ]
  Rules { files: 4, ranks: 5, kinds, protected: :crown, setup: Board.empty() }
}

// Reads pieces such as "Ka1 rb2", where White's are in capitals.
fn position(pieces: Str, turn: Side = :white) -> Position {
  var laid = Board.empty()
  for word in pieces.words() {
    initial = word[..1].upper_ascii()
    emblem = (game().kinds.first_where(kind => kind.name.starts_with(initial)) else never).emblem
    side: Side = if word.starts_with(initial) { :white } else { :black }
    laid.put(square(word[1..]), Piece { side, emblem })
  }

  Position { board: laid, turn, ply: 0 }
}

fn listed(pieces: Str, turn: Side = :white) -> Text {
  legal(game(), position(pieces, turn)).map(it => "{it.from.name()}{it.to.name()}").join(" ")
}

test "a slide stops at the edge, before a friend, and on an enemy" {
  expect listed("Ra1") == "a1b1 a1c1 a1d1 a1a2 a1a3 a1a4 a1a5"
  expect listed("Ra5 Pc5 pa3") == "a5a3 a5a4 a5b5"
}

test "a leap goes over other pieces, and a long slide only minds where it lands" {
  expect listed("Ca1 pa2 pb2") == "a1a3 a1b3 a1c5"
  expect listed("Ca1 pb3") == "a1a3 a1b3"
}

test "Black's steps are turned half way round" { expect listed("cd5", :black) == "d5b1 d5c3 d5d3" }

test "a step may be only for moving, or only for capturing" {
  expect listed("Pb2") == "b2b3"
  expect listed("Pb2 pb3 pc3 pa3") == "b2c3"
}

test "the protected piece can't step into an attack, or back along one" {
  expect listed("Ka1 rb5") == "a1a2"
  expect listed("Ka2 ra5") == "a2b2"
}

test "a step that's only for moving is no threat" {
  expect listed("Kb1 pb3") == "b1a1 b1c1 b1b2"
  expect listed("Ka1 pb3") == "a1b1"
}

test "a piece that shields the protected one has to stay in the way" {
  expect listed("Ka1 Ra2 ra4 rb5") == "a2a3 a2a4"
}

test "an attack has to be met, and a guarded attacker can't be taken by the protected piece" {
  expect listed("Ka1 Rd3 ra5 rb5") == "d3a3"
  expect listed("Ka1 ra2 rb2") == ""
}

test "a piece still attacks while it's shielding its own protected piece" {
  expect not is_legal(game(), position("Ka3 Rd1 rd4 kd5"), move("a3a4"))
}

test "a piece turns into another on its own far rank, and only there" {
  expect after(game(), position("Pa4"), move("a4a5")).board == position("Ra5").board
  expect after(game(), position("pa2", :black), move("a2a1")).board == position("ra1").board
  expect after(game(), position("Pa3"), move("a3a4")).board == position("Pa4").board
}

test "a move is written with its piece, its capture and what it becomes" {
  laid = position("Ka1 Pa4 rb5").board
  expect describe(game(), laid, move("a1a2")) == "King a1–a2"
  expect describe(game(), laid, move("a4b5")) == "Pawn a4×b5, becomes Rook"
}

// ## Against other answers

fn count_lines(rules: Rules, start: Position, depth: Int) -> Int {
  if depth == 0 { return 1 }
  legal(rules, start).sum(it => count_lines(rules, after(rules, start, it), depth - 1))
}

// Chess programs are checked by counting every line of play, and this 6 by 6 game is a usual case.
test "Los Alamos chess has its known numbers of openings" {
  (straight, diagonal) = (samples.slides(0, 1), samples.slides(1, 1))
  kinds: List<Kind> = [
    Kind { emblem: :crown, name: "K", steps: samples.leaps(0, 1) + samples.leaps(1, 1) },
    Kind { emblem: :gem, name: "Q", steps: straight + diagonal },
    Kind { emblem: :castle, name: "R", steps: straight },
    Kind { emblem: :cat, name: "N", steps: samples.leaps(1, 2) },
    Kind {
      emblem: :mail,
      name: "P",
      steps: samples.ahead(0, :moving) + samples.ahead(1, :capturing),
    },
  ]
  var chess = samples.lay_out(kinds, ranks: 6, ["RNQKNR", "PPPPPP"])

  // Here the queens face each other.
  chess.setup.put(square("c6"), Piece { side: :black, emblem: :gem })
  chess.setup.put(square("d6"), Piece { side: :black, emblem: :crown })
  expect [1, 2, 3, 4].map(depth => count_lines(chess, chess.start(), depth))
    == [10, 100, 1212, 14332]
}

// A second way to find moves, which goes outward from each piece and shares no code with the first.
fn model_reach(rules: Rules, pieces: Map<(Int, Int), Piece>, from: (Int, Int)) -> List<(Int, Int)> {
  piece = pieces.get(from) else never
  sign = if piece.side is :black { -1 } else { 1 }
  var reached = List<(Int, Int)>()
  for it in rules.kinds.filter(kind => kind.emblem == piece.emblem)[0].steps {
    for count in 1..=(if it.gait is :leap { 1 } else { 9 }) {
      to = (from.0 + sign * count * it.right, from.1 + sign * count * it.forward)
      if not (0 <= to.0 < rules.files and 0 <= to.1 < rules.ranks) { break }
      if pieces.get(to) is some(met) {
        if met.side != piece.side and it.purpose != :moving { reached.push(to) }
        break
      }

      if it.purpose != :capturing { reached.push(to) }
    }
  }

  reached
}

fn model_legal(rules: Rules, pieces: Map<(Int, Int), Piece>, turn: Side) -> Set<Move> {
  var found = Set<Move>()
  for from, piece in pieces {
    if piece.side != turn { continue }
    for to in model_reach(rules, pieces, from) {
      var next = copy pieces
      _ = next.swap_remove(from)
      next[to] = piece
      attacked = next.keys().flat_map(at => model_reach(rules, next, at))
      if attacked.any(at => next.get(at) == Piece { side: turn, emblem: :crown }) { continue }
      found.add(Move {
        from: Square { file: from.0, rank: from.1 },
        to: Square { file: to.0, rank: to.1 },
      })
    }
  }

  found
}

test "any invented pieces move as the model says" (seed: u32, turn: Side) {
  var rng = random.new(seed), invented = game(), pieces = Map<(Int, Int), Piece>()
  (invented.files, invented.ranks) = (3 + rng.below(6), 3 + rng.below(6))
  for edit kind in invented.kinds {
    kind.steps = []
    for _ in 0..rng.below(16) {
      (right, forward) = (rng.below(7) - 3, rng.below(7) - 3)
      if (right, forward) == (0, 0) { continue }
      kind.steps.push(step(right, forward, Gait.all[rng.below(2)], Purpose.all[rng.below(3)]))
    }
  }

  for place in invented.squares() {
    if rng.below(4) > 0 { continue }
    piece = Piece { side: Side.all[rng.below(2)], emblem: invented.kinds[rng.below(4)].emblem }
    invented.setup.put(place, piece)
    pieces[(place.file, place.rank)] = piece
  }

  found = legal(invented, Position { ..invented.start(), turn })
  expect Set.of(found) == model_legal(invented, pieces, turn)
  expect Set.of(found).size == found.size
}

test "a slide crosses the largest board" {
  largest = Rules { ..game(), files: 8, ranks: 8 }
  expect is_legal(largest, position("Ra1"), move(each("a1a8", "a1h1")))
}
