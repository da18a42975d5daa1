// What's true of all the saved rows together, whatever changes led to them.
import ../share/wards
import ./rows { Game, Rulebook }
import ./state { State }

// `State.invariants` has the proof that every change keeps this true.
pub spec fn is_sound(db: State) -> Bool {
  (every id: Text {
    if db.rulebooks.row(id) is some(rulebook) { spares_wards(rulebook) }
  })
    and every id: Text {
      if db.games.row(id) is some(played) {
        has_wards(played, db.rulebooks.row(played.rulebook_id))
      }
    }
}

pub proof fn a_new_club_is_sound() { claim is_sound(State {}) }

pub fn test_all_rows(db: State) -> Bool {
  claim result == is_sound(db)

  db.rulebooks.all().values().all(spares_wards)
    and db.games.all()
      .values()
      .all(played => has_wards(played, db.rulebooks.get(played.rulebook_id)))
}

fn spares_wards(rulebook: Rulebook) -> Bool {
  rulebook.stage is :draft or wards.stay_safe(rulebook.design.rules)
}

fn has_wards(played: Game, found: Rulebook?) -> Bool {
  rulebook = found else return false
  rulebook.stage is not :draft and wards.are_safe(rulebook.design.rules, played.position)
}
