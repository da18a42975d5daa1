// The buttons to offer a draw and to resign. prompts.stet has the endings that come and go.
import widgets/dialog
import /share/board { Side }
import /src/endings
import /src/games { Game }
import ../game_words { opponent }

pub view EndingButtons(game: Game, my_side: Side) {
  live ply = game.position.ply

  fn resign() {
    detail = "{opponent(game)} will win."
    if await dialog.confirm(
      "Resign this game?",
      detail: detail,
      accept: "Yes, resign",
      is_destructive: true,
    ) {
      await Server.endings.resign(game.id, @ply)
    }
  }

  <div class="row">
    if game.draw_offered_by == my_side {
      <button class="small" on.click={await Server.endings.play_on(game.id, @ply)}>
        "Withdraw your offer of a draw"
      </button>
    } else if game.draw_offered_by is none {
      <button
        class="small"
        data-tip="Your offer stands until the next move"
        on.click={await Server.endings.ask_for_draw(game.id, @ply)}
      >
        "Offer a draw"
      </button>
    }
    <button class="small" on.click={await resign()}>"Resign"</button>
  </div>
}
