// The ways that a player can end a game early.
import widgets/dialog
import /share/board { Side }
import /share/game { patience_days }
import /src/endings
import /src/games { Game }
import ../game_words { is_my_turn, opponent }

pub view EndingButtons(game: Game, my_side: Side) {
  live ply = game.position.ply
  live is_waiting = not is_my_turn(game)

  fn resign() {
    detail = "{opponent(game)} will win."
    if await dialog.confirm(
      "Resign this game?",
      detail: detail,
      accept: "Yes, resign",
      is_destructive: true,
    ) {
      await Server.endings.resign(game.id, @ply)
    }
  }

  if game.draw_offered_by == my_side.other() {
    <div class="card row" role="status">
      <strong>"{opponent(game)} offers a draw."</strong>
      <button class="ghost end" on.click={await Server.endings.play_on(game.id, @ply)}>
        "Play on"
      </button>
      <button on.click={await Server.endings.agree_to_draw(game.id, @ply)}>"Agree"</button>
    </div>
  }
  if game.prospects.is_out_of_time and @is_waiting {
    <div class="card stack" role="status">
      <p>"{opponent(game)} is out of time, but can still move until you claim the win."</p>
      <button on.click={await Server.endings.claim_win(game.id, @ply)}>"Claim the win"</button>
    </div>
  } else if game.prospects.is_out_of_time {
    <p class="alert warning" role="status">
      "{opponent(game)} can claim the win. Until then, you can still move."
    </p>
  }
  if game.prospects.draw_ground is some(ground) {
    <div class="card stack" role="status">
      <p>
        match ground {
          :repetition => "This position has stood three times."
          :fifty_moves => "There have been 50 moves each without a capture or a promotion."
        }
        " Either player may claim a draw."
      </p>
      <button on.click={await Server.endings.claim_draw(game.id, @ply)}>"Claim a draw"</button>
    </div>
  }
  if game.prospects.is_abandoned and @is_waiting {
    <div class="card stack">
      <p>
        "You've waited over {patience_days} days. If you call this game off, it counts for nobody."
      </p>
      <button on.click={await Server.endings.call_off(game.id, @ply)}>"Call it off"</button>
    </div>
  }
  <div class="row">
    if game.draw_offered_by == my_side {
      <button class="small" on.click={await Server.endings.play_on(game.id, @ply)}>
        "Withdraw your offer of a draw"
      </button>
    } else if game.draw_offered_by is none {
      <button
        class="small"
        data-tip="Your offer stands until the next move"
        on.click={await Server.endings.ask_for_draw(game.id, @ply)}
      >
        "Offer a draw"
      </button>
    }
    <button class="small" on.click={await resign()}>"Resign"</button>
  </div>
}
