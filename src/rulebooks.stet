// The club's library of invented games.
import server/backend { User }
import ../share/design { Design }
import ./access
import ./account
import ./state { State }

pub type Stage = state.Stage

pub data Rulebook { key id: Text, design: Design, inventor: Text, stage: Stage }

fn shown(db: State, id: Str, saved: state.Rulebook) -> Rulebook {
  inventor = account.name_of(db, saved.inventor_id)
  Rulebook { id, design: saved.design, inventor, stage: saved.stage }
}

// Gives the newest first.
export query list(user: User, db: State) -> List<Rulebook> {
  access.rulebooks(db, user).reversed().map(((id, saved)) => shown(db, id, saved))
}
