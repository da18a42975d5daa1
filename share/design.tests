import ./board { Piece, square }
import ./samples

test "every sample can be played" {
  for sample in samples.all() + [samples.blank()] { expect problems(sample.rules) == [] }
}

// Last Post's kinds are the Postmaster, the Steamer, the Courier, the Dove and the Letter.
fn after_edit(change: fn(edit Rules)) -> Text {
  var edited = samples.last_post().rules
  change(edit edited)
  problems(edited).join(" ")
}

test "pieces have to be told apart" {
  expect after_edit(it => { it.kinds[1].name = " " }) == "Give every piece a name."
  expect after_edit(it => { it.kinds[1].name = "dove " }) == "Give each piece a different name."
  expect after_edit(it => { it.kinds[1].name = "\u{ad}" }) == "Give every piece a name."
  expect after_edit(it => {
    (it.kinds[1].name, it.kinds[2].name) = ("Mail Van", "Mail  Van")
  }) == "Give each piece a different name."

  expect after_edit(it => it.kinds.push(Kind { emblem: :bird, name: "Owl", steps: [] }))
    == "Give each piece a different emblem."
}

test "each side has one protected piece, from start to finish" {
  spare = Piece { side: :black, emblem: :crown }
  expect after_edit(it => { it.protected = :cat }) == "Choose which piece must be protected."
  expect after_edit(it => it.setup.put(square("c1"), none))
    == "White needs exactly one Postmaster on the board."
  expect after_edit(it => it.setup.put(square("a6"), spare))
    == "Black needs exactly one Postmaster on the board."
  expect after_edit(it => { it.kinds[0].becomes = :ship })
    == "The protected piece can't turn into another."
  expect after_edit(it => { it.kinds[4].becomes = :crown })
    == "The Letter can't turn into the protected piece."
}

test "every piece is one of the game's, and is on its board" {
  stray = "The setup has a piece that is off the board or isn't in the game."
  expect after_edit(it => { it.files = 4 }) == stray
  expect after_edit(it => it.setup.put(square("a3"), Piece { side: :white, emblem: :cat })) == stray
  expect after_edit(it => { it.kinds[4].becomes = :cat })
    == "The Letter turns into a piece that isn't in the game."
}

test "nobody starts under attack or unable to move" {
  dove = Piece { side: :white, emblem: :bird }
  expect after_edit(it => it.setup.put(square("b4"), dove))
    == "Black's Postmaster is under attack at the start."
  expect after_edit(it => {
    for edit kind in it.kinds { kind.steps = [] }
  }) == "White has no legal move at the start. Black has no legal move at the start."
}
