// A game's pace and deadline, for its page and its card on the desk.
import locale
import ../../src/games { Game }
import ./game_words { is_my_turn, opponent, pace_label }

pub view ClockLines(game: Game) {
  <div class="clock">{pace_label(game.pace)} ". " {deadline_words(game)}</div>
  if game.prospects.opponent_leave_ends is some(ends) {
    <div class="clock">"{opponent(game)} is on leave until {locale.date_time(ends)}."</div>
  }
}

fn deadline_words(game: Game) -> Text {
  if game.pace is none { return "" }
  whose = if is_my_turn(game) { "Your" } else { "{opponent(game)}'s" }
  deadline = game.prospects.deadline else return "{whose} clock is stopped."
  if game.prospects.is_out_of_time {
    "{whose} time ran out on {locale.date_time(deadline)}."
  } else {
    "{whose} deadline is {locale.date_time(deadline)}."
  }
}
