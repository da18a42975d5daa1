// A board on which one person tries a game, by playing both sides. Nothing is saved.
import ../../share/board { Move }
import ../../share/moves
import ../../share/rules { Rules }
import ./play_board { MoveChoices, PlayBoard }

pub view Practice(rules: Rules) {
  var line: List<Move> = []
  live position = moves.after_all(rules, rules.start(), @line)
  live options = moves.legal(rules, @position)

  task start_over {
    restart on rules

    @line = []
  }

  <div class="table-top">
    <PlayBoard
      rules={rules}
      position={@position}
      near={:white}
      options={@options}
      last={@line.last()}
      on.pick={@line.push(value)}
    />
    <div class="card stack">
      <h2>"Practice"</h2>
      <p class="muted">"Play both sides to get a feel for the game. Nothing here is saved."</p>
      <strong role="status">
        if @options.is_empty() {
          "{@position.turn.label} has no legal move, and loses."
        } else {
          "{@position.turn.label} has {@options.size.with_noun("legal move", "legal moves")}."
        }
      </strong>
      <MoveChoices
        rules={rules}
        position={@position}
        options={@options}
        on.pick={@line.push(value)}
      />
      <div class="row">
        <button type="button" disabled={@line.is_empty()} on.click={_ = @line.pop()}>"Undo"</button>
        <button type="button" class="ghost" disabled={@line.is_empty()} on.click={@line = []}>
          "Start over"
        </button>
      </div>
    </div>
  </div>
}
