// What's true of all the saved rows together, whatever changes led to them.
import ../share/wards
import ./rows { Game, Rulebook }
import ./state { State }

// `State.invariants` has the proof that every change keeps this true.
pub spec fn is_sound(db: State) -> Bool {
  rulebooks_are_sound = every id: Text {
    if db.rulebooks.row(id) is some(rulebook) { spares_wards(rulebook) }
  }

  games_are_sound = every id: Text {
    if db.games.row(id) is some(played) { has_wards(played, db.rulebooks.row(played.rulebook_id)) }
  }

  envelopes_are_sound = every id: Text {
    if db.envelope_table().row(id) is some(sealed) { is_waiting(sealed.owner, db.games.row(id)) }
  }

  rulebooks_are_sound and games_are_sound and envelopes_are_sound
}

pub fn test_all_rows(db: State) -> Bool {
  claim result == is_sound(db)

  (rulebooks, games) = (db.rulebooks.all().values(), db.games.all().values())
  rulebooks.all(spares_wards)
    and games.all(played => has_wards(played, db.rulebooks.get(played.rulebook_id)))
    and db.envelope_table()
      .all()
      .to_list()
      .all(((id, sealed)) => is_waiting(sealed.owner, db.games.get(id)))
}

fn spares_wards(rulebook: Rulebook) -> Bool {
  rulebook.stage is :draft or wards.stay_safe(rulebook.design.rules)
}

fn has_wards(played: Game, found: Rulebook?) -> Bool {
  rulebook = found else return false
  rulebook.stage is not :draft and wards.are_safe(rulebook.design.rules, played.position)
}

fn is_waiting(user_id: Str, found: Game?) -> Bool {
  played = found else return false
  played.outcome is none and user_id == played.player(played.position.turn.other())
}
