// The club's finished games, and the standings that they add up to.
import server/backend { User }
import ../share/board { Side }
import ../share/game { Outcome }
import ./access
import ./account { name_of }
import ./state { State }

pub data Entry {
  key id: Text,
  title: Text,
  white: Text,
  black: Text,
  outcome: Outcome,
  plies: Int,
  ended_at: Moment,
}

pub data Tally { key id: Text, name: Text, won: Int = 0, drawn: Int = 0, lost: Int = 0 }

export query list(_: User, db: State) -> List<Entry> {
  access.finished_games(db).map(((id, saved)) => Entry {
    id,
    title: db.design_of(saved.rulebook_id).name,
    white: name_of(db, saved.white_id),
    black: name_of(db, saved.black_id),
    outcome: saved.outcome else panic("the game is finished"),
    plies: saved.position.ply,
    ended_at: saved.since,
  })
}

export query tallies(_: User, db: State) -> List<Tally> {
  var by_member = Map<Text, Tally>()
  for (_, saved) in access.finished_games(db) {
    if saved.outcome == :called_off { continue }
    for side in Side.all {
      id = saved.player(side)
      edit tally = by_member.get_or_insert(id, Tally { id, name: name_of(db, id) })
      match saved.outcome?.winner() {
        none => tally.drawn += 1
        some(winner) if winner == side => tally.won += 1
        some(_) => tally.lost += 1
      }
    }
  }

  by_member.values()
}
