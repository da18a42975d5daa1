// Who may see and do what. Queries and mutations get their rows from these functions, and don't
// test the user themselves.
import calls
import server/backend { Staff, User }
import ./roles { Role }
import ./state { Rulebook, State }

// ## Rulebooks

fn may_read(user: User, rulebook: Rulebook) -> Bool {
  rulebook.stage is not :draft or user.role >= Role.organizer.rank()
}

pub fn rulebooks(db: State, user: User) -> List<(Text, Rulebook)> {
  db.rulebooks.all().to_list().filter(((_, saved)) => may_read(user, saved))
}

pub fn rulebook(db: State, user: User, id: Str) -> Rulebook {
  if db.rulebooks.get(id) is some(saved) and may_read(user, saved) { return saved }
  fail no_such_rulebook()
}

// Organizers share their work, so any of them may manage any rulebook.
pub fn rulebook_to_manage(db: State, _: Staff, id: Str) -> Rulebook {
  db.rulebooks.get(id) else fail no_such_rulebook()
}

pub fn draft(db: State, staff: Staff, id: Str) -> Rulebook {
  saved = rulebook_to_manage(db, staff, id)
  if saved.stage is not :draft {
    fail calls.invalid("This rulebook has been published. To change it, make a copy.")
  }

  saved
}

fn no_such_rulebook() -> calls.CallError { calls.not_found("That rulebook isn't in the library.") }
