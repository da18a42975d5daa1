// The ways that a player can end a game early.
import widgets/dialog
import /share/board { Side }
import /share/game { patience, patience_days }
import /src/endings
import /src/games { Game }
import ../game_words { opponent }

pub view EndingButtons(game: Game, my_side: Side) {
  var opened_at = Clock.now()
  live ply = game.position.ply
  live is_abandoned = game.position.turn != my_side and @opened_at >= game.since + patience

  fn resign() {
    detail = "{opponent(game)} will win."
    if await dialog.confirm(
      "Resign this game?",
      detail: detail,
      accept: "Yes, resign",
      is_destructive: true,
    ) {
      await Server.endings.resign(game.id, @ply)
    }
  }

  if game.draw_offered_by == my_side.other() {
    <div class="card row" role="status">
      <strong>"{opponent(game)} offers a draw."</strong>
      <button class="ghost end" on.click={await Server.endings.play_on(game.id, @ply)}>
        "Play on"
      </button>
      <button on.click={await Server.endings.agree_to_draw(game.id, @ply)}>"Agree"</button>
    </div>
  }
  if game.draw_ground is some(ground) {
    <div class="card stack" role="status">
      <p>
        match ground {
          :repetition => "This position has stood three times."
          :fifty_moves => "There have been 50 moves each without a capture or a promotion."
        }
        " Either player may claim a draw."
      </p>
      <button on.click={await Server.endings.claim_draw(game.id, @ply)}>"Claim a draw"</button>
    </div>
  }
  if @is_abandoned {
    <div class="card stack">
      <p>
        "You've waited over {patience_days} days. If you call this game off, it counts for nobody."
      </p>
      <button on.click={await Server.endings.call_off(game.id, @ply)}>"Call it off"</button>
    </div>
  }
  <div class="row">
    if game.draw_offered_by == my_side {
      <button class="small" on.click={await Server.endings.play_on(game.id, @ply)}>
        "Withdraw your offer of a draw"
      </button>
    } else if game.draw_offered_by is none {
      <button
        class="small"
        data-tip="Your offer stands until the next move"
        on.click={await Server.endings.ask_for_draw(game.id, @ply)}
      >
        "Offer a draw"
      </button>
    }
    <button class="small" on.click={await resign()}>"Resign"</button>
  </div>
}
