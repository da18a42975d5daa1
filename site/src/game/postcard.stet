// The card on which a player picks a move, leaves replies, and sends them.
import icons { Icon }
import widgets/relative_time { RelativeTime }
import /share/game { Plan, max_replies }
import /share/moves
import /src/games { Game }
import /src/turns
import ../game_words { opponent }
import ../play_board { MoveChoices }
import ./pencil { pencil }

// The children say what the last move was.
pub view Postcard(game: Game, draft: pencil, children: view()) {
  <div class="card stack composer" class.postcard={draft.is_my_turn} tabindex="-1">
    match draft.wanted {
      some(:own_move) => {
        <h2>"Your move"</h2>
        children()
        <Picker game={game} draft={draft}/>
      }
      some(:answer) => {
        <h2>"If {opponent(game)} answers…"</h2>
        <p>"Pick the move that you expect."</p>
        <Picker game={game} draft={draft}/>
      }
      some(:reply_to(_)) if draft.is_sealing => <h2>"Sealing your reply…"</h2>
      some(:reply_to(answer)) => {
        <h2>"…then you'll reply"</h2>
        <p>"Pick your reply to {moves.describe(game.rules, draft.to_answer.board, answer)}."</p>
        <Picker game={game} draft={draft}/>
      }
      none if draft.is_my_turn => <SendForm game={game} draft={draft}/>
      none => {
        <h2>"Waiting for {opponent(game)}"</h2>
        children()
        <small class="muted">
          "Their turn began " <RelativeTime at={game.since} is_past={true}/> "."
        </small>
        <Replies game={game} draft={draft}/>
      }
    }
  </div>
}

view Picker(game: Game, draft: pencil) {
  if draft.wanted != :answer {
    if draft.options.is_empty() {
      <p class="alert danger">"You'd have no legal move, and would lose."</p>
    } else if moves.is_exposed(game.rules, draft.position.board, draft.position.turn) {
      <p class="alert danger">"Your {game.rules.name_of(game.rules.protected)} is under attack."</p>
    }
  }
  <MoveChoices
    rules={game.rules}
    position={draft.position}
    options={draft.options}
    on.pick={draft.pick(value)}
  />
  if draft.wanted != :own_move {
    <button on.click={draft.abandon_reply()}>"Never mind"</button>
  }
}

view SendForm(game: Game, draft: pencil) {
  live wins = moves.legal(game.rules, draft.to_answer).is_empty()

  move = draft.move else return

  <h2>"Ready to send"</h2>
  <p class="chosen-move">{moves.describe(game.rules, game.position.board, move)}</p>
  <form
    on.submit={await Server.turns.send(game.id, game.position.ply, move, draft.note, draft.plans)}
  >
    if @wins {
      <p class="alert success">"This wins, since {opponent(game)} will have no legal move."</p>
    } else {
      // They're in the form, so that they take no presses while it's being sent.
      <Replies game={game} draft={draft}/>
    }
    <label>
      "A note, if you like"
      <input
        maxlength="200"
        autocomplete="off"
        value={Text(draft.note)}
        on.input={draft.write_note(value)}
      />
      <small>"The club can read it once the game is over."</small>
    </label>
    <footer>
      <button type="button" class="ghost" on.click={draft.erase()}>"Pick another move"</button>
      <button class="primary"><Icon name={icons.send}/>"Send move"</button>
    </footer>
  </form>
}

view Replies(game: Game, draft: pencil) {
  <div class="envelope" tabindex="-1">
    <div class="row">
      <Icon name={icons.lock_keyhole}/>
      <h3>"Stored replies"</h3>
      <small class="end">"{draft.plans.size} of {max_replies} used"</small>
    </div>
    <small>
      "A reply plays itself if {opponent(game)} answers as you expect. Until then, only you can see it."
    </small>
    <ul>
      for plan in draft.plans key plan.answer.from.name() + plan.answer.to.name() {
        <PlanRow game={game} draft={draft} plan={plan}/>
      }
    </ul>
    if draft.plans.size < max_replies {
      <button type="button" on.click={draft.begin_reply()}>
        <Icon name={icons.plus}/>"Leave a reply"
      </button>
    }
  </div>
}

view PlanRow(game: Game, draft: pencil, plan: Plan) {
  answer = moves.describe(game.rules, draft.to_answer.board, plan.answer)
  answered = moves.after(game.rules, draft.to_answer, plan.answer)

  <li>
    <span>
      "If {answer}, "
      <strong>"then {moves.describe(game.rules, answered.board, plan.reply)}"</strong>
    </span>
    <button
      type="button"
      class="ghost icon small"
      aria-label="Take back the reply to {answer}"
      data-tip="Take back"
      on.click={await draft.take_back(plan)}
    >
      <Icon name={icons.x}/>
    </button>
  </li>
}
