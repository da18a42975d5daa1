// The card for one of a member's games, on their desk.
import widgets/relative_time { RelativeTime }
import ../../share/board { Side }
import ../../src/games { Game }
import ./boards { Thumbnail }
import ./game_clock { ClockLines }
import ./game_words { is_my_turn, move_number, opponent }

pub view GameTile(game: Game) {
  my_side = game.my_side else return

  <li class="card tile" class.postcard={is_my_turn(game)}>
    <Thumbnail rules={game.rules} board={game.position.board} near={my_side}/>
    <div>
      <h3><a href="/games/{game.id}">"{game.title} with {opponent(game)}"</a></h3>
      <Progress game={game} my_side={my_side}/>
      <small class="muted">
        "{game_words.latest_event(game)} " <RelativeTime at={game.since} is_past={true}/>
      </small>
      <Badges game={game} my_side={my_side}/>
    </div>
  </li>
}

// How the game ended, or else how far it has got.
view Progress(game: Game, my_side: Side) {
  if game.outcome is some(outcome) {
    <p>{game_words.verdict(outcome, game.white, game.black)}</p>
    <small>{game_words.ending(game, outcome)}</small>
  } else {
    <p>"Move {move_number(game.position.ply)}, as {my_side.label}"</p>
    <ClockLines game={game}/>
  }
}

view Badges(game: Game, my_side: Side) {
  if game.draw_offered_by == my_side.other() {
    <span class="badge warning">"Draw offered"</span>
  }
  if game.prospects.is_out_of_time {
    <span class="badge warning">
      if is_my_turn(game) { "Your opponent can claim the win" } else { "You can claim the win" }
    </span>
  }
  if game.prospects.draw_ground is not none {
    <span class="badge warning">"A draw can be claimed"</span>
  }
}
