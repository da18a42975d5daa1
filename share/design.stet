// An invented game, as its organizer writes it, and what it needs before it can be played.
import unicode
import ./board { Position, Side }
import ./moves
import ./rules { Kind, Rules }

pub type Title = Text
  where not it.is_blank() and it.char_count() <= 40, "Name the game, in up to 40 characters."

pub type Story = Text where it.char_count() <= 400, "Keep the description to 400 characters."

pub data Design { name: Title, story: Story, rules: Rules }

// Says what has to be mended before a game with these rules can be published.
pub fn problems(rules: Rules) -> List<Text> {
  if rules.kind(rules.protected) is none { return ["Choose which piece must be protected."] }
  naming_problems(rules)
    + rules.kinds.filter_map(kind => promotion_problem(rules, kind))
    + setup_problems(rules)
}

fn naming_problems(rules: Rules) -> List<Text> {
  names = rules.kinds.map(kind => unicode.name_key(kind.name))
  emblems = rules.kinds.map(kind => kind.emblem)
  if names.any(name => name.is_blank()) { return ["Give every piece a name."] }
  if Set.of(names).size < names.size { return ["Give each piece a different name."] }
  if Set.of(emblems).size < emblems.size { return ["Give each piece a different emblem."] }
  []
}

// Each side has to keep exactly one protected piece for the whole game.
fn promotion_problem(rules: Rules, kind: Kind) -> Text? {
  becomes = try kind.becomes
  if kind.emblem == rules.protected { return "The protected piece can't turn into another." }
  if becomes == rules.protected {
    return "The {kind.name} can't turn into the protected piece."
  }

  if rules.kind(becomes) is none {
    return "The {kind.name} turns into a piece that isn't in the game."
  }

  none
}

fn setup_problems(rules: Rules) -> List<Text> {
  has_stray = rules.setup.pieces().any(placed => {
    not rules.has_square(placed.square) or rules.kind(placed.piece.emblem) is none
  })

  if has_stray {
    return ["The setup has a piece that is off the board or isn't in the game."]
  }

  Side.all.filter_map(side => start_problem(rules, side))
}

fn start_problem(rules: Rules, side: Side) -> Text? {
  (ward, name) = (rules.ward_of(side), rules.name_of(rules.protected))
  if rules.setup.pieces().count(placed => placed.piece == ward) != 1 {
    "{side.label} needs exactly one {name} on the board."
  } else if moves.is_exposed(rules, rules.setup, side) {
    "{side.label}'s {name} is under attack at the start."
  } else if moves.legal(rules, Position { ..rules.start(), turn: side }).is_empty() {
    "{side.label} has no legal move at the start."
  } else {
    none
  }
}
