// Who is playing, and how their game ended.
import avatar { Avatar }
import locale
import widgets/relative_time { RelativeTime }
import /share/board { Side }
import /src/games { Game }
import ../game_words { player }

pub view Seat(game: Game, side: Side, active_at: Moment? = none) {
  <div class="row seat">
    <Avatar name={player(game, side)}/>
    <strong>{player(game, side)}</strong>
    <span class="muted">{side.label}</span>
    if game.outcome is some(outcome) {
      if outcome.winner() == side { <span class="badge success">"Winner"</span> }
    } else if game.position.turn == side {
      <span class="badge primary">"To move"</span>
    }
    if active_at is some(at) {
      <small class="muted last-active">"Last active " <RelativeTime at={at} is_past={true}/></small>
    }
  </div>
}

pub view Result(game: Game) {
  outcome = game.outcome else return

  <div class="card stack result" role="status">
    <h2>{game_words.verdict(outcome, game.white, game.black)}</h2>
    <p>{game_words.ending(game, outcome)}</p>
    <small class="muted">{locale.date_time(game.since)}</small>
  </div>
}
