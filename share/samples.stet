// Games for an organizer to start from.
import ./board { Board, Piece, Square }
import ./design { Design }
import ./rules { Kind, Length, Purpose, Rules, Step }

pub fn all() -> List<Design> { [last_post(), hedgerow(), harbor_lights()] }

pub fn blank() -> Design {
  monarch = Kind { emblem: :crown, name: "Monarch", steps: leaps(0, 1) + leaps(1, 1) }
  Design { name: "Untitled game", story: "", rules: lay_out([monarch], ranks: 5, ["..M.."]) }
}

pub fn last_post() -> Design {
  kinds: List<Kind> = [
    Kind { emblem: :crown, name: "Postmaster", steps: leaps(0, 1) + leaps(1, 1) },
    Kind { emblem: :ship, name: "Steamer", steps: slides(0, 1) },
    Kind { emblem: :bike, name: "Courier", steps: slides(1, 1) },
    Kind { emblem: :bird, name: "Dove", steps: leaps(1, 2) },
    Kind {
      emblem: :mail,
      name: "Letter",
      steps: ahead(0, :moving) + ahead(1, :capturing),
      becomes: :ship,
    },
  ]
  Design {
    name: "Last Post",
    story: "Two rival post offices, and one town. Get a Letter across it to earn another Steamer.",
    rules: lay_out(kinds, ranks: 6, ["SDPCS", "LLLLL"]),
  }
}

pub fn hedgerow() -> Design {
  kinds: List<Kind> = [
    Kind { emblem: :turtle, name: "Tortoise", steps: leaps(0, 1) },
    Kind { emblem: :dog, name: "Beagle", steps: slides(0, 1) },
    Kind { emblem: :cat, name: "Wildcat", steps: slides(1, 1) + leaps(0, 1) },
    Kind { emblem: :rabbit, name: "Hare", steps: leaps(0, 2) + leaps(2, 2) },
    Kind {
      emblem: :snail,
      name: "Snail",
      steps: ahead(1, :moving) + ahead(0, :capturing),
      becomes: :cat,
    },
  ]
  Design {
    name: "Hedgerow",
    story: "Snails creep sideways through the hedge while Hares bound over it. Mind your Tortoise, who is slow to get away.",
    rules: lay_out(kinds, ranks: 6, ["BHTWHB", "SSSSSS"]),
  }
}

pub fn harbor_lights() -> Design {
  kinds: List<Kind> = [
    Kind { emblem: :flame, name: "Beacon", steps: leaps(0, 1) },
    Kind { emblem: :anchor, name: "Tug", steps: slides(0, 1) },
    Kind { emblem: :feather, name: "Gull", steps: leaps(1, 2) },
    Kind { emblem: :fish, name: "Herring", steps: leaps(1, 1) },
  ]
  Design {
    name: "Harbor Lights",
    story: "A short, sharp game in a crowded harbor, where one careless move can put out your Beacon.",
    rules: lay_out(kinds, ranks: 5, ["BTG.", "HH.."]),
  }
}

pub fn leaps(right: Int, forward: Int) -> List<Step> {
  Step { right, forward, gait: :leap, purpose: :either }.mirrored(:all_round)
}

pub fn slides(right: Int, forward: Int) -> List<Step> {
  Step { right, forward, gait: :slide, purpose: :either }.mirrored(:all_round)
}

// Goes one rank forward, and this far to either side.
pub fn ahead(sideways: Int, purpose: Purpose) -> List<Step> {
  Step { right: sideways, forward: 1, gait: :leap, purpose }.mirrored(:both_sides)
}

// `rows` has White's pieces by their initials, from the first rank, and Black gets the same. The
// first kind is the protected one.
pub fn lay_out(kinds: List<Kind>, ranks: Length, rows: [Str]) -> Rules {
  var laid = Rules {
    files: rows[0].size,
    ranks,
    kinds,
    protected: kinds[0].emblem,
    setup: Board.empty(),
  }

  for rank, row in rows {
    for file, initial in row.bytes {
      kind = kinds.first_where(it => it.name[0] == initial) else continue
      square = Square { file, rank }
      laid.setup.put(square, Piece { side: :white, emblem: kind.emblem })
      laid.setup.put(laid.opposite(square), Piece { side: :black, emblem: kind.emblem })
    }
  }

  laid
}
