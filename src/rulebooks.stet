// The club's library of invented games.
import calls { Edit, Seen }
import server/backend { Staff, Tx, User }
import ../share/design { Design }
import ../share/naming
import ./access
import ./account
import ./roles { Role }
import ./rows
import ./state { State }

pub type Stage = rows.Stage

pub data Rulebook { key id: Text, design: Design, inventor: Text, stage: Stage }

fn shown(db: State, id: Str, saved: rows.Rulebook) -> Rulebook {
  inventor = account.name_of(db, saved.inventor_id)
  Rulebook { id, design: saved.design, inventor, stage: saved.stage }
}

// Gives the newest first.
export query list(user: User, db: State) -> List<Rulebook> {
  claim succeeds
    and (user.role >= Role.organizer.rank() or every it in result { it.stage is not :draft })

  access.rulebooks(db, user).reversed().map(((id, saved)) => shown(db, id, saved))
}

export query get(user: User, db: State, id: Text) -> Rulebook {
  claim succeeds
    == (db.rulebooks.row(id) is some(saved)
      and (saved.stage is not :draft or user.role >= Role.organizer.rank()))

  shown(db, id, access.rulebook(db, user, id))
}

// This is none once it's published or deleted. A refusal would close the editor on unsaved work.
export query get_draft(staff: Staff, db: State, id: Text) -> Design? {
  access.find_draft(db, staff, id)?.design
}

// Returns the new draft's id.
export mutation add(staff: Staff, edit db: State, edit tx: Tx, design: Design) -> Text {
  id = tx.new_id()
  db.rulebooks.insert(id, rows.Rulebook { design, inventor_id: staff.id })
  id
}

// A draft may be saved while it still has problems.
export mutation save(staff: Staff, edit db: State, id: Text, change: Edit<Design>) -> Design {
  var draft = access.draft(db, staff, id)
  draft.design = change.over(draft.design)
  db.rulebooks.put(id, draft)
  draft.design
}

export mutation delete(staff: Staff, edit db: State, seen: Seen<Rulebook>) {
  id = seen.value.id
  seen.check_unchanged(shown(db, id, access.draft(db, staff, id)))
  db.rulebooks.remove(id)
}

// This also brings back a rulebook that was retired.
export mutation publish(staff: Staff, edit db: State, seen: Seen<Rulebook>) {
  spec found = (old db).rulebooks.row(seen.value.id)

  // No other published rulebook has the title that it comes out under.
  claim if succeeds and found is some(was) and was.stage is not :published {
    title_is_free(old db, was.design.name)
  }

  // Nothing else holds a title against it.
  claim if found is some(was)
      and seen.value == shown(old db, seen.value.id, was)
      and design.is_playable(was.design.rules)
      and naming.is_readable(was.design.name)
      and title_is_free(old db, was.design.name) {
    succeeds and db.rulebooks.row(seen.value.id)?.stage == :published
  }

  id = seen.value.id
  saved = access.rulebook_to_manage(db, staff, id)
  seen.check_unchanged(shown(db, id, saved))
  if saved.stage is :published { return }
  if design.problems(saved.design.rules).first() is some(problem) { fail calls.invalid(problem) }
  check_title(db, saved.design.name)
  db.rulebooks.put(id, rows.Rulebook { ..saved, stage: :published })
}

spec fn title_is_free(db: State, title: Str) -> Bool {
  every id: Text {
    if db.rulebooks.row(id) is some(other) and other.stage is :published {
      naming.key(other.design.name) != naming.key(title)
    }
  }
}

// Members pick a game by its title, so no two that they can pick may look the same.
fn check_title(db: State, title: Str) {
  claim succeeds == (naming.is_readable(title) and title_is_free(db, title))

  if not naming.is_readable(title) {
    fail calls.invalid("That title has characters that don't show. Use another title.")
  }

  if db.rulebooks.count_by(it => it.title, naming.key(title)) > 0 {
    fail calls.invalid(
      "Another published game has that title. Use another title, or retire the other game."
    )
  }
}

export mutation retire(staff: Staff, edit db: State, id: Text) {
  saved = access.rulebook_to_manage(db, staff, id)
  if saved.stage is :draft { fail calls.invalid("This rulebook hasn't been published.") }
  db.rulebooks.put(id, rows.Rulebook { ..saved, stage: :retired })
  for key in db.challenges.all_with_key(it => it.rulebook, id).keys() { db.challenges.remove(key) }
}
