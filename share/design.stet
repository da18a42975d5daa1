// An invented game, as its organizer writes it, and what it needs before it can be played.
import ./board { Board, Emblem, Move, Position, Side, Square }
import ./laws
import ./moves
import ./naming
import ./rules { Kind, Rules }

pub type Title = Text
  where not it.is_blank() and it.char_count() <= 40, "Name the game, in up to 40 characters."

pub type Story = Text where it.char_count() <= 400, "Keep the description to 400 characters."

pub data Design { name: Title, story: Story, rules: Rules }

// What NOTES.md asks of a rulebook before it's published.
pub spec fn is_playable(rules: Rules) -> Bool {
  has_kind(rules, rules.protected)
    and are_told_apart(rules.kinds)
    and laws.spares_ward(rules)
    and (every kind in rules.kinds {
      if kind.becomes is some(other) { has_kind(rules, other) }
    })
    and has_no_strays(rules)
    and every side: Side { starts_fairly(rules, side) }
}

spec fn has_kind(rules: Rules, emblem: Emblem) -> Bool {
  any kind in rules.kinds { kind.emblem == emblem }
}

spec fn are_told_apart(kinds: [Kind]) -> Bool {
  every i in 0..kinds.size {
    not naming.key(kinds[i].name).is_empty() and every j in 0..i {
      kinds[i].emblem != kinds[j].emblem and naming.key(kinds[i].name) != naming.key(kinds[j].name)
    }
  }
}

spec fn has_no_strays(rules: Rules) -> Bool {
  every square: Square {
    if rules.setup.at(square) is some(piece) {
      square.file < rules.files and square.rank < rules.ranks and has_kind(rules, piece.emblem)
    }
  }
}

spec fn starts_fairly(rules: Rules, side: Side) -> Bool {
  laws.has_one_ward(rules, rules.setup, side)
    and not laws.is_open_to_capture(rules, rules.setup, side)
    and any move: Move {
      moves.is_legal(rules, Position { board: rules.setup, turn: side, ply: 0 }, move)
    }
}

// Says what has to be mended before a game with these rules can be published.
pub fn problems(rules: Rules) -> List<Text> {
  claim result.is_empty() == is_playable(rules)

  if rules.kind(rules.protected) is none { return ["Choose which piece must be protected."] }
  naming_problems(rules)
    + rules.kinds.filter_map(kind => promotion_problem(rules, kind))
    + setup_problems(rules)
}

fn naming_problems(rules: Rules) -> List<Text> {
  claim result.is_empty() == are_told_apart(rules.kinds)

  names = rules.kinds.map(kind => naming.key(kind.name))
  emblems = rules.kinds.map(kind => kind.emblem)
  if names.any(name => name.is_empty()) { return ["Give every piece a name."] }
  if Set.of(names).size < names.size { return ["Give each piece a different name."] }
  if Set.of(emblems).size < emblems.size { return ["Give each piece a different emblem."] }
  []
}

// Each side has to keep exactly one protected piece for the whole game.
fn promotion_problem(rules: Rules, kind: Kind) -> Text? {
  becomes = try kind.becomes
  if kind.emblem == rules.protected { return "The protected piece can't turn into another." }
  if becomes == rules.protected {
    return "The {kind.name} can't turn into the protected piece."
  }

  if rules.kind(becomes) is none {
    return "The {kind.name} turns into a piece that isn't in the game."
  }

  none
}

fn setup_problems(rules: Rules) -> List<Text> {
  claim result.is_empty()
    == (has_no_strays(rules) and every side: Side { starts_fairly(rules, side) })

  has_stray = rules.setup.pieces().any(placed => {
    not rules.has_square(placed.square) or rules.kind(placed.piece.emblem) is none
  })

  if has_stray {
    return ["The setup has a piece that is off the board or isn't in the game."]
  }

  Side.all.filter_map(side => start_problem(rules, side))
}

fn start_problem(rules: Rules, side: Side) -> Text? {
  claim (result is none) == starts_fairly(rules, side)

  name = rules.name_of(rules.protected)
  if not has_one_ward(rules, rules.setup, side) {
    "{side.label} needs exactly one {name} on the board."
  } else if moves.is_exposed(rules, rules.setup, side) {
    "{side.label}'s {name} is under attack at the start."
  } else if moves.legal(rules, Position { ..rules.start(), turn: side }).is_empty() {
    "{side.label} has no legal move at the start."
  } else {
    none
  }
}

pub fn has_one_ward(rules: Rules, board: Board, side: Side) -> Bool {
  claim result == laws.has_one_ward(rules, board, side)

  wards = board.pieces().filter(placed => placed.piece == rules.ward_of(side))
  wards.first() is some(first) and wards.all(ward => ward == first)
}
