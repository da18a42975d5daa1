// What a player has penciled in but not yet sent: a move, its replies, and a reply in the making.
import router
import /share/board { Move }
import /share/game { Note, Plan }
import /share/moves
import /src/games { Record }
import /src/replies
import ../game_words

// What the next move that's picked will be.
pub type Wanted = own_move | answer | reply_to(Move)

pub helper pencil(record: Record) {
  pub var move: Move? = none
  pub var note: Note = ""
  var unsent_plans: List<Plan> = []
  var planning: Wanted? = none

  live game = record.game
  pub live is_my_turn = game_words.is_my_turn(@game)
  pub live plans = if @is_my_turn { @unsent_plans } else { record.my_plans }
  pub live wanted: Wanted? = if @is_my_turn and @move is none { :own_move } else { @planning }

  // The position that the opponent has to answer, or will have to.
  pub live to_answer = if @move is some(own) {
    moves.after(@game.rules, @game.position, own)
  } else {
    @game.position
  }

  live answer: Move? = if @planning is some(:reply_to(expected)) { expected } else { none }
  pub live last_move: Move? = if @answer is none { @move } else { @answer }

  pub live position = if @answer is some(expected) {
    moves.after(@game.rules, @to_answer, expected)
  } else {
    @to_answer
  }

  // Whether a reply is on its way to the server, and so can no longer be changed or abandoned.
  pub live is_sealing = pick.running

  pub live options: List<Move> = match @wanted {
    none => []
    some(:reply_to(_)) if @is_sealing => []
    some(:answer) =>
      moves.legal(@game.rules, @position).filter(it => not @plans.any(plan => plan.answer == it))
    else => moves.legal(@game.rules, @position)
  }

  task guard_unsent_move {
    run while @move is not none

    await router.ask_before_leaving("Leave without sending your move?")
  }

  // Replies go with the move if that hasn't been sent yet, and otherwise are saved one by one.
  pub action pick(picked: Move) {
    skip if running

    match @wanted {
      none => {}
      some(:own_move) => @move = picked
      some(:answer) => @planning = :reply_to(picked)
      some(:reply_to(expected)) => {
        plan = Plan { answer: expected, reply: picked }
        if @is_my_turn {
          @unsent_plans.push(plan)
        } else {
          await Server.replies.add(@game.id, @game.position.ply, plan)
        }

        @planning = none
      }
    }
  }

  pub fn take_back(plan: Plan) {
    if @is_my_turn {
      @unsent_plans.retain(it => it != plan)
    } else {
      await Server.replies.take_back(@game.id, @game.position.ply, plan)
    }
  }

  pub fn write_note(typed: Text) { @note = Note.of(typed) else @note }
  pub fn begin_reply() { @planning = :answer }
  pub fn abandon_reply() { @planning = none }

  // The replies were for this move, so they go with it.
  pub fn erase() { (@move, @unsent_plans, @planning) = (none, [], none) }
}
