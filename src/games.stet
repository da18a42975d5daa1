// What members see of games.
import server/backend { Now, User }
import ../share/board { Move, Position, Side }
import ../share/game { Ground, Outcome, Pace, Plan }
import ../share/rules { Rules }
import ./access
import ./account { name_of }
import ./clocks
import ./draws
import ./rows
import ./state { State }

// `my_side` is none for someone who is only looking.
pub data Game {
  key id: Text,
  rulebook_id: Text,
  title: Text,
  rules: Rules,
  white: Text,
  black: Text,
  my_side: Side?,
  pace: Pace?,
  position: Position,
  since: Moment,
  is_after_reply: Bool,  // whether the last move was a stored reply
  draw_offered_by: Side?,
  outcome: Outcome?,
  prospects: Prospects = Prospects {},
}

// What an unfinished game may come to. The server's clock decides this, since a device's may be
// wrong. The time itself is never sent, as a page that followed it would see when a reply is saved.
pub data Prospects {
  deadline: Moment? = none,  // none in a paced game if the player to move is disabled
  is_out_of_time: Bool = false,
  is_abandoned: Bool = false,
  draw_ground: Ground? = none,
  opponent_leave_ends: Moment? = none,
}

pub data Turn { move: Move, played_at: Moment, note: Text, is_reply: Bool }

pub data Record { game: Game, turns: List<Turn>, my_plans: List<Plan>, opponent_active_at: Moment? }

fn shown(db: State, user: User, id: Str, saved: rows.Game) -> Game {
  design = db.design_of(saved.rulebook_id)
  Game {
    id,
    rulebook_id: saved.rulebook_id,
    title: design.name,
    rules: design.rules,
    white: name_of(db, saved.white_id),
    black: name_of(db, saved.black_id),
    my_side: saved.side_of(user.id),
    pace: saved.pace,
    position: saved.position,
    since: saved.since,
    is_after_reply: db.turns.get((id, saved.position.ply - 1))?.is_reply == true,
    draw_offered_by: saved.draw_offered_by,
    outcome: saved.outcome,
  }
}

fn shown_at(db: State, user: User, id: Str, saved: rows.Game, now: Now) -> Game {
  var game = shown(db, user, id, saved)
  if saved.outcome is not none { return game }
  game.prospects = Prospects {
    deadline: clocks.deadline(db, saved),
    is_out_of_time: clocks.has_run_out(db, saved, now),
    is_abandoned: now >= clocks.patience_ends(db, saved),
    draw_ground: draws.ground(game.rules, db.record_of(id), saved.position),
    opponent_leave_ends: db.absences_of(saved.opponent_of(user.id)).leave_ends(now),
  }

  game
}

// Gives the user's unfinished games, from the one that has waited longest.
export query mine(user: User, db: State, now: Now) -> List<Game> {
  claim succeeds and every it in result { it.my_side is not none and it.outcome is none }

  access.own_games(db, user)
    .map(((id, saved)) => shown_at(db, user, id, saved, now))
    .sorted_by(it => it.since)
}

// Without these, a game that ended while its player was away would just vanish from their desk.
export query my_latest_results(user: User, db: State) -> List<Game> {
  claim succeeds and every it in result { it.outcome is not none }

  access.own_latest_results(db, user, 3).map(((id, saved)) => shown(db, user, id, saved))
}

export query get(user: User, db: State, now: Now, id: Text) -> Record {
  claim if succeeds and result.game.outcome is none { result.game.my_side is not none }
  claim if succeeds and db.games.row(id) is some(found) {
    result.opponent_active_at
      == if found.outcome is none and result.game.my_side is some(side) {
        db.active_at(found.player(side.other()))
      } else {
        none
      }
  }

  (saved, turns) = access.game_to_view(db, user, id)
  Record {
    game: shown_at(db, user, id, saved, now),
    turns: turns.map(turn => Turn {
      move: turn.move,
      played_at: turn.played_at,
      note: turn.note,
      is_reply: turn.is_reply,
    }),
    my_plans: access.own_plans(db, user, id),
    opponent_active_at: access.opponent_active_at(db, user, id),
  }
}
