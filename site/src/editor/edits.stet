// The changes that the editor makes to a game's rules. Each returns the rules as they then are.
import /share/board { Board, Emblem, Piece, Placed, Square }
import /share/rules { Kind, Length, Rules, Step, Symmetry }

pub fn add_kind(take rules: Rules) -> Rules {
  emblem = Emblem.all.first_where(it => rules.kind(it) is none)
    else panic("there are more emblems than kinds")
  rules.kinds.push(Kind { emblem, name: "", steps: [] })
  rules
}

pub fn remove_kind(take rules: Rules, emblem: Emblem) -> Rules {
  rules.kinds.retain(kind => kind.emblem != emblem)
  for edit kind in rules.kinds {
    if kind.becomes == emblem { kind.becomes = none }
  }

  rules.setup = Board.of(rules.setup.pieces().filter(it => it.piece.emblem != emblem))
  rules
}

// An emblem identifies its kind, so everything that refers to the kind changes with it.
pub fn change_emblem(take rules: Rules, from: Emblem, to: Emblem) -> Rules {
  for edit kind in rules.kinds {
    if kind.emblem == from { kind.emblem = to }
    if kind.becomes == from { kind.becomes = to }
  }

  for placed in rules.setup.pieces() {
    if placed.piece.emblem == from {
      rules.setup.put(placed.square, Piece { ..placed.piece, emblem: to })
    }
  }

  if rules.protected == from { rules.protected = to }
  rules
}

pub fn replace_kind(take rules: Rules, changed: Kind) -> Rules {
  for edit kind in rules.kinds {
    if kind.emblem == changed.emblem { kind = changed }
  }

  rules
}

// Gives the kind this step and its mirror images, or takes them away if it has the step already.
pub fn toggle_step(kind: Kind, step: Step, symmetry: Symmetry) -> Kind {
  images = step.mirrored(symmetry)
  others = kind.steps.filter(
    it => not images.any(image => (image.right, image.forward) == (it.right, it.forward))
  )
  Kind { ..kind, steps: if kind.steps.has(step) { others } else { others + images } }
}

// Sets the piece down, or takes it off if it's there already. With `for_both_sides`, the other side
// gets the same on the opposite square.
pub fn toggle_piece(
  take rules: Rules,
  square: Square,
  piece: Piece,
  for_both_sides: Bool,
) -> Rules {
  occupant: Piece? = if rules.setup.at(square) == piece { none } else { piece }
  if for_both_sides {
    rules.setup.put(
      rules.opposite(square),
      occupant.map(it => Piece { ..it, side: it.side.other() }),
    )
  }

  rules.setup.put(square, occupant)
  rules
}

// Each side's pieces keep their places from its own corner, and those that don't fit are dropped.
pub fn resize(rules: Rules, files: Length, ranks: Length) -> Rules {
  var resized = Rules { ..rules, files, ranks, setup: Board.empty() }
  for placed in rules.setup.pieces().filter(it => rules.has_square(it.square)) {
    Placed { square, piece } = placed
    is_white = piece.side is :white
    from_corner = if is_white { square } else { rules.opposite(square) }
    if not resized.has_square(from_corner) { continue }
    resized.setup.put(if is_white { from_corner } else { resized.opposite(from_corner) }, piece)
  }

  resized
}

// How many pieces a new size would cost. A larger board can cost some too, since Black's pieces
// follow their corner, and may land on White's.
pub fn pieces_lost(rules: Rules, files: Length, ranks: Length) -> Int {
  rules.setup.pieces().size - resize(rules, files, ranks).setup.pieces().size
}
