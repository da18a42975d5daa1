// Who may see and do what. Queries and mutations get their rows from these functions, and don't
// test the user themselves.
import server/backend { User }
import ./roles { Role }
import ./state { Rulebook, State }

// ## Rulebooks

fn may_read(user: User, rulebook: Rulebook) -> Bool {
  rulebook.stage is not :draft or user.role >= Role.organizer.rank()
}

pub fn rulebooks(db: State, user: User) -> List<(Text, Rulebook)> {
  db.rulebooks.all().to_list().filter(((_, saved)) => may_read(user, saved))
}
