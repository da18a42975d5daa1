// Who may see and do what. Queries and mutations get their rows from these functions, and don't
// test the user themselves.
import calls
import server/backend { Staff, User }
import server/private_rows
import ../share/board { Move, Side }
import ../share/game as _ { Plan }
import ../share/rules { Rules }
import ./envelope { Envelope }
import ./roles { Role }
import ./rows { Challenge, Game, Rulebook, Turn }
import ./state { State }

// ## Rulebooks

fn may_read(user: User, rulebook: Rulebook) -> Bool {
  rulebook.stage is not :draft or user.role >= Role.organizer.rank()
}

pub fn rulebooks(db: State, user: User) -> List<(Text, Rulebook)> {
  db.rulebooks.all().to_list().filter(((_, saved)) => may_read(user, saved))
}

pub fn rulebook(db: State, user: User, id: Str) -> Rulebook {
  if db.rulebooks.get(id) is some(saved) and may_read(user, saved) { return saved }
  fail no_such_rulebook()
}

pub fn rules_to_play(db: State, user: User, id: Str) -> Rules {
  saved = rulebook(db, user, id)
  if saved.stage is not :published {
    fail calls.invalid("That rulebook isn't open for new games.")
  }

  saved.design.rules
}

// Organizers share their work, so any of them may manage any rulebook.
pub fn rulebook_to_manage(db: State, _: Staff, id: Str) -> Rulebook {
  db.rulebooks.get(id) else fail no_such_rulebook()
}

pub fn draft(db: State, staff: Staff, id: Str) -> Rulebook {
  saved = rulebook_to_manage(db, staff, id)
  if saved.stage is not :draft {
    fail calls.invalid("This rulebook has been published. To change it, make a copy.")
  }

  saved
}

pub fn find_draft(db: State, _: Staff, id: Str) -> Rulebook? {
  saved = try db.rulebooks.get(id)
  if saved.stage is :draft { saved } else { none }
}

fn no_such_rulebook() -> calls.CallError { calls.not_found("That rulebook isn't in the library.") }

// ## Challenges

fn may_see(user: User, saved: Challenge) -> Bool {
  saved.invitee_id is none or saved.invitee_id == user.id or saved.author_id == user.id
}

pub fn challenges(db: State, user: User) -> List<(Text, Challenge)> {
  db.challenges.all().to_list().filter(((_, saved)) => may_see(user, saved))
}

fn challenge(db: State, user: User, id: Str) -> Challenge {
  if db.challenges.get(id) is some(saved) and may_see(user, saved) { return saved }
  fail calls.not_found("That challenge has already been taken up or withdrawn.")
}

pub fn challenge_to_accept(db: State, user: User, id: Str) -> Challenge {
  saved = challenge(db, user, id)
  if saved.author_id == user.id { fail calls.forbidden("You can't accept your own challenge.") }
  saved
}

pub fn check_may_remove_challenge(db: State, user: User, id: Str) {
  saved = challenge(db, user, id)
  if saved.author_id != user.id and saved.invitee_id != user.id {
    fail calls.forbidden("Only its sender can withdraw an open challenge.")
  }
}

// ## Games

pub fn own_games(db: State, user: User) -> List<(Text, Game)> {
  db.games.all_with_key(it => it.playing, user.id).to_list()
}

pub fn own_latest_results(db: State, user: User, count: Int) -> List<(Text, Game)> {
  db.games.all_by(it => it.played).under(user.id).reversed().limit(count).to_list()
}

pub fn finished_games(db: State) -> List<(Text, Game)> {
  claim every it in result { it.1.outcome is not none }

  db.games.all_by(it => it.finished).to_list()
}

fn game(db: State, user: User, id: Str) -> Game {
  // Until a game is over, only its players can get it.
  claim if succeeds and result.outcome is none {
    user.id == result.white_id or user.id == result.black_id
  }

  if db.games.get(id) is some(saved)
      and (saved.outcome is not none or saved.side_of(user.id) is not none) {
    return saved
  }

  fail calls.not_found("There's no such game, or else its players haven't finished it.")
}

pub fn game_to_view(db: State, user: User, id: Str) -> (Game, List<Turn>) {
  (game(db, user, id), db.record_of(id))
}

// When the user's opponent in this game was last active. Nobody gets that once the game is over.
pub fn opponent_active_at(db: State, user: User, id: Str) -> Moment? {
  claim if succeeds and result is not none {
    db.games.row(id) is some(shared) and shared.outcome is none and any side: Side {
      user.id == shared.player(side) and result == db.active_at(shared.player(side.other()))
    }
  }

  saved = game(db, user, id)
  if saved.outcome is none { db.active_at(saved.opponent_of(user.id)) } else { none }
}

// For claims: the user's side, if they're playing in this unfinished game and it stands at `ply`.
pub spec fn seat(db: State, user: User, id: Str, ply: Int) -> Side? {
  saved = try db.games.row(id)
  if saved.outcome is none and saved.position.ply == ply { saved.side_of(user.id) } else { none }
}

pub spec fn is_waiting(db: State, user: User, id: Str, ply: Int) -> Bool {
  seat(db, user, id, ply) is some(side) and db.games.row(id)?.position.turn != side
}

// Returns the game and the user's side, as long as it still stands where they saw it, at `ply`.
pub fn game_to_act_in(db: State, user: User, id: Str, ply: Int) -> (Game, Side) {
  saved = game(db, user, id)
  if saved.outcome is not none { fail calls.invalid("This game is already over.") }
  if saved.position.ply != ply {
    fail calls.invalid("A move has been made since you looked. Check the board, and try again.")
  }

  (saved, saved.side_of(user.id) else panic("only its players get an unfinished game"))
}

pub fn game_to_move_in(db: State, user: User, id: Str, ply: Int) -> Game {
  (saved, side) = game_to_act_in(db, user, id, ply)
  if side != saved.position.turn { fail calls.forbidden("It isn't your move.") }
  saved
}

pub fn game_to_wait_in(db: State, user: User, id: Str, ply: Int) -> Game {
  (saved, side) = game_to_act_in(db, user, id, ply)
  if side == saved.position.turn { fail calls.forbidden("It's your move.") }
  saved
}

// The offer is looked for first, so that one which went with a move or the game's end is gone too.
pub fn game_to_agree_in(db: State, user: User, id: Str, ply: Int) -> Game {
  saved = game(db, user, id)
  is_offered = saved.side_of(user.id) is some(side) and saved.draw_offered_by == side.other()
  if not is_offered { fail calls.invalid("That offer of a draw is gone.") }
  game_to_act_in(db, user, id, ply).0
}

// ## Replies
// main.stet lists the code that may look inside an envelope.

pub spec fn left_by(db: State, user_id: Str, id: Str) -> Envelope {
  db.envelope_table().row(id)?.read(private_rows.read_as(user_id)) else Envelope {}
}

// Only the waiting player may ask, since anyone else could time how long the envelope takes to
// fetch.
pub fn own_envelope(db: State, user: User, id: Str) -> Envelope {
  proved require db.games.row(id) is some(saved) and is_waiting(db, user, id, saved.position.ply)
  claim result.replies.is_empty() or db.envelope_table().row(id)?.owner == user.id
  claim result == left_by(db, user.id, id)

  sealed = db.envelope_table().get(id) else return Envelope {}
  sealed.read(private_rows.read_as(user.id)) else Envelope {}
}

// The replies that the user has left, in any game that they can see.
pub fn own_plans(db: State, user: User, id: Str) -> List<Plan> {
  saved = game(db, user, id)
  if saved.outcome is not none or user.id == saved.player(saved.position.turn) { return [] }
  own_envelope(db, user, id).replies.map(reply => reply.plan)
}

// The reply that the player to move has left for the game's position.
pub fn reply_due(db: State, id: Str, current: Game) -> Move? {
  claim if result is not none {
    Envelope.reply_for(position: current.position) returned result
  }

  claim result == left_by(db, current.player(current.position.turn), id).reply_for(current.position)

  sealed = try db.envelope_table().get(id)
  reader = private_rows.read_as(current.player(current.position.turn))
  (try sealed.read(reader)).reply_for(current.position)
}
