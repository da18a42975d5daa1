// No mutation makes such rows, so these spoil them by hand.
import ../share/board { Piece, square }
import ./helpers/by_hand { after_line, end, leave_reply }

// Spoils a game in which Ann has played c1d3.
fn passes_after(spoil: fn(edit State)) -> Bool {
  var db = after_line("c1d3")
  spoil(edit db)
  test_all_rows(db)
}

fn place(edit db: State, name: Str, piece: Piece?) {
  _ = db.games.update("game", it => it.position.board.put(square(name), piece))
}

test "each side has one protected piece, and only the player to move may be under attack" {
  expect passes_after(db => place(edit db, "b4", Piece { side: :white, emblem: :feather }))
  expect not passes_after(db => place(edit db, "b3", Piece { side: :black, emblem: :feather }))
  expect not passes_after(db => place(edit db, each("a1", "d5"), none))
  expect not passes_after(db => place(edit db, "a5", Piece { side: :black, emblem: :flame }))
}

test "a game's rulebook is published, and none of its pieces turns into the protected one" {
  expect not passes_after(db => db.rulebooks.remove("harbor"))
  expect not passes_after(db => {
    _ = db.rulebooks.update("harbor", it => { it.stage = :draft })
  })

  id = each("harbor", "draft")
  expect (id == "draft") == passes_after(db => {
    _ = db.rulebooks.update(id, it => { it.design.rules.kinds[3].becomes = :flame })
  })
}

test "an envelope belongs to the player who is waiting in an unfinished game" {
  owner = each("ann", "bo", "cy")
  expect passes_after(db => leave_reply(edit db, owner, "c1d3 b5a3")) == (owner == "ann")
  expect not passes_after(db => {
    leave_reply(edit db, owner, "c1d3 b5a3")
    end(edit db, :drawn)
  })
}
