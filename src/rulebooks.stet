// The club's library of invented games.
import calls { Edit, Seen }
import server/backend { Staff, Tx, User }
import ../share/design { Design }
import ./access
import ./account
import ./roles { Role }
import ./rows
import ./state { State }

pub type Stage = rows.Stage

pub data Rulebook { key id: Text, design: Design, inventor: Text, stage: Stage }

fn shown(db: State, id: Str, saved: rows.Rulebook) -> Rulebook {
  inventor = account.name_of(db, saved.inventor_id)
  Rulebook { id, design: saved.design, inventor, stage: saved.stage }
}

// Gives the newest first.
export query list(user: User, db: State) -> List<Rulebook> {
  claim succeeds
    and (user.role >= Role.organizer.rank() or every it in result { it.stage is not :draft })

  access.rulebooks(db, user).reversed().map(((id, saved)) => shown(db, id, saved))
}

export query get(user: User, db: State, id: Text) -> Rulebook {
  claim succeeds
    == (db.rulebooks.row(id) is some(saved)
      and (saved.stage is not :draft or user.role >= Role.organizer.rank()))

  shown(db, id, access.rulebook(db, user, id))
}

// This is none once it's published or deleted. A refusal would close the editor on unsaved work.
export query get_draft(staff: Staff, db: State, id: Text) -> Design? {
  access.find_draft(db, staff, id)?.design
}

// Returns the new draft's id.
export mutation add(staff: Staff, edit db: State, edit tx: Tx, design: Design) -> Text {
  id = tx.new_id()
  db.rulebooks.insert(id, rows.Rulebook { design, inventor_id: staff.id })
  id
}

// A draft may be saved while it still has problems.
export mutation save(staff: Staff, edit db: State, id: Text, change: Edit<Design>) -> Design {
  var draft = access.draft(db, staff, id)
  draft.design = change.over(draft.design)
  db.rulebooks.put(id, draft)
  draft.design
}

export mutation delete(staff: Staff, edit db: State, seen: Seen<Rulebook>) {
  id = seen.value.id
  seen.check_unchanged(shown(db, id, access.draft(db, staff, id)))
  db.rulebooks.remove(id)
}

// This also brings back a rulebook that was retired.
export mutation publish(staff: Staff, edit db: State, seen: Seen<Rulebook>) {
  id = seen.value.id
  saved = access.rulebook_to_manage(db, staff, id)
  seen.check_unchanged(shown(db, id, saved))
  if design.problems(saved.design.rules).first() is some(problem) { fail calls.invalid(problem) }
  db.rulebooks.put(id, rows.Rulebook { ..saved, stage: :published })
}

export mutation retire(staff: Staff, edit db: State, id: Text) {
  saved = access.rulebook_to_manage(db, staff, id)
  if saved.stage is :draft { fail calls.invalid("This rulebook hasn't been published.") }
  db.rulebooks.put(id, rows.Rulebook { ..saved, stage: :retired })
  for key in db.challenges.all_with_key(it => it.rulebook, id).keys() { db.challenges.remove(key) }
}
