import /share/design
import /share/samples

fn listed(rules: Rules) -> List<Text> {
  rules.setup.pieces().map(it => "{it.square.name()} {it.piece.side.name} {it.piece.emblem.name}")
}

test "a kind can be removed or given another emblem without leaving anything behind" {
  post = samples.last_post().rules
  expect design.problems(remove_kind(post, :ship)) == []
  expect listed(remove_kind(post, :ship)).size == 16
  expect design.problems(change_emblem(post, each(:ship, :crown), :cat)) == []
  expect change_emblem(post, :ship, :cat).kind(:mail)?.becomes == :cat
}

test "a step replaces another to the same square, and a second press takes it away" {
  leap = Step { right: 1, forward: 1, gait: :leap, purpose: :either }
  courier = Kind { emblem: :bike, name: "", steps: samples.slides(1, 1) }
  mixed = toggle_step(courier, leap, :both_sides)
  expect mixed.steps.size == 4 and mixed.steps.all(it => (it.gait is :leap) == (it.forward == 1))
  expect toggle_step(mixed, leap, :single).steps.size == 3
  expect toggle_step(mixed, leap, :all_round).steps == []
}

test "a piece is set out for one side or both" {
  (blank, corner) = (samples.blank().rules, Square { file: 0, rank: 0 })
  cat = Piece { side: :white, emblem: :cat }
  both = toggle_piece(blank, corner, cat, for_both_sides: true)
  expect listed(both) == ["a1 white cat", "c1 white crown", "c5 black crown", "e5 black cat"]
  expect toggle_piece(both, corner, cat, for_both_sides: true) == blank
  expect listed(toggle_piece(blank, corner, cat, for_both_sides: false)).size == 3
}

test "each side keeps to its own corner when the board changes size" {
  expect listed(resize(samples.blank().rules, 6, 8)) == ["c1 white crown", "d8 black crown"]
  expect listed(resize(samples.last_post().rules, 3, 6)).size == 12
}

test "a piece is lost if it doesn't fit, or if two would share a square, even on a larger board" {
  (post, harbor) = (samples.last_post().rules, samples.harbor_lights().rules)
  expect pieces_lost(post, 4, 6) == 4 and pieces_lost(post, 5, 3) == 5
  expect pieces_lost(harbor, 3, 5) == 0 and pieces_lost(harbor, 8, 8) == 0

  // Black's Monarch would go from c5 to d5.
  cat = Piece { side: :white, emblem: :cat }
  crowded =
    toggle_piece(samples.blank().rules, Square { file: 3, rank: 4 }, cat, for_both_sides: false)
  expect pieces_lost(crowded, 6, 5) == 1
}

test "a new size costs all but one piece for each of its squares that any would go to" (
  placed: List<Placed>,
  was: (Length, Length),
  files: Length,
  ranks: Length,
) {
  rules = Rules { ..samples.blank().rules, files: was.0, ranks: was.1, setup: Board.of(placed) }
  var filled = Set<(Int, Int)>()
  for it in rules.setup.pieces().filter(it => rules.has_square(it.square)) {
    (right, up) = if it.piece.side is :white { (0, 0) } else { (files - was.0, ranks - was.1) }
    (file, rank) = (it.square.file + right, it.square.rank + up)
    if 0 <= file < files and 0 <= rank < ranks { filled.add((file, rank)) }
  }

  expect pieces_lost(rules, files, ranks) == rules.setup.pieces().size - filled.size
}
