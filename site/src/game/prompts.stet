// What tells a player that their game could end now. Each is only drawn while that's so.
import /share/board { Side }
import /share/game { patience_days }
import /src/endings
import /src/games { Game }
import ../game_words { is_my_turn, opponent }

pub view Prompts(game: Game, my_side: Side) {
  <DrawOffer game={game} my_side={my_side}/>
  <OutOfTime game={game}/>
  <DrawClaim game={game}/>
  <LongSilence game={game}/>
}

view DrawOffer(game: Game, my_side: Side) {
  if game.draw_offered_by != my_side.other() { return }
  <div class="card row" role="status">
    <strong>"{opponent(game)} offers a draw."</strong>
    <button class="ghost end" on.click={await Server.endings.play_on(game.id, game.position.ply)}>
      "Play on"
    </button>
    <button on.click={await Server.endings.agree_to_draw(game.id, game.position.ply)}>
      "Agree"
    </button>
  </div>
}

view OutOfTime(game: Game) {
  if not game.prospects.is_out_of_time { return }
  if is_my_turn(game) {
    <p class="alert warning" role="status">
      "{opponent(game)} can claim the win. Until then, you can still move."
    </p>
  } else {
    <div class="card stack" role="status">
      <p>"{opponent(game)} is out of time, but can still move until you claim the win."</p>
      <button on.click={await Server.endings.claim_win(game.id, game.position.ply)}>
        "Claim the win"
      </button>
    </div>
  }
}

view DrawClaim(game: Game) {
  ground = game.prospects.draw_ground else return

  <div class="card stack" role="status">
    <p>
      match ground {
        :repetition => "This position has stood three times."
        :fifty_moves => "There have been 50 moves each without a capture or a promotion."
      }
      " Either player may claim a draw."
    </p>
    <button on.click={await Server.endings.claim_draw(game.id, game.position.ply)}>
      "Claim a draw"
    </button>
  </div>
}

view LongSilence(game: Game) {
  if is_my_turn(game) or not game.prospects.is_abandoned { return }
  <div class="card stack">
    <p>
      "You've waited over {patience_days} days. If you call this game off, it counts for nobody."
    </p>
    <button on.click={await Server.endings.call_off(game.id, game.position.ply)}>
      "Call it off"
    </button>
  </div>
}
