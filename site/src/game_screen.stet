// One game, for its players while it lasts and for the whole club afterward. Its parts are in
// game/.
import widgets/shortcuts
import ../../src/games { Record }
import ./game/ending_buttons { EndingButtons }
import ./game/history { Caption, Jump, LatestMoves, ScoreSheet, Stepper }
import ./game/pencil { pencil }
import ./game/postcard { Postcard }
import ./game/prompts { Prompts }
import ./game/status { Result, Seat }
import ./game_clock { ClockLines }
import ./layout { Club }
import ./piece_guide { PieceGuide }
import ./play_board { PlayBoard }

view GameScreen(id: Text) at "/games/{id}" in Club {
  live record = await Server.games.get(id)

  // Whatever was being looked at or prepared starts over when a move is made, or the game ends.
  <GameTable record={@record} key={"{@record.turns.size} {@record.game.outcome is none}"}/>
}

view GameTable(record: Record) {
  live game = record.game
  live near = @game.my_side else :white
  live past = history.positions(record)
  var shown_ply: Int = record.turns.size
  var keys = shortcuts.Listener()
  live draft = pencil(record)
  live is_current = @shown_ply == record.turns.size
  live is_penciled = @is_current and @draft.last_move is not none

  fn step_by_key(event: KeyEvent) {
    commands = Jump.all.map(id => shortcuts.Command { id, label: id.label, keys: id.keys })
    if @keys.press(event, commands) is some(jump) {
      @shown_ply = jump.target(@shown_ply, record.turns.size)
    }
  }

  <div class="stack game" on.keydown={step_by_key(event)}>
    <title>"{@game.white} and {@game.black} at {@game.title}"</title>
    <div class="table-top">
      <div class="stack board-side" class.penciled={@is_penciled}>
        <Seat game={@game} side={@near.other()} active_at={record.opponent_active_at}/>
        <PlayBoard
          rules={@game.rules}
          near={@near}
          position={if @is_current { @draft.position } else { @past[@shown_ply] }}
          options={if @is_current { @draft.options } else { [] }}
          last={
            if @is_penciled { @draft.last_move } else { record.turns[..@shown_ply].last()?.move }
          }
          on.pick={@draft.pick(value)}
        />
        <Seat game={@game} side={@near}/>
        if @is_penciled {
          <PenciledCaption is_own_move={@draft.is_my_turn}/>
        } else {
          <Stepper ply={@shown_ply} last_ply={record.turns.size} on.go={@shown_ply = value}/>
          <Caption record={record} history={@past} ply={@shown_ply - 1}/>
        }
      </div>
      <div class="stack">
        <h1><a href="/library/{@game.rulebook_id}">{@game.title}</a></h1>
        if @game.outcome is none { <div><ClockLines game={@game}/></div> }
        if @game.outcome is not none {
          <Result game={@game}/>
        } else if @is_current {
          <Postcard game={@game} draft={@draft}>
            <LatestMoves record={record} history={@past}/>
          </Postcard>
          <Prompts game={@game} my_side={@near}/>
          <EndingButtons game={@game} my_side={@near}/>
        } else {
          <div class="card row">
            "This is an earlier position."
            <button class="end" on.click={@shown_ply = record.turns.size}>
              "Back to the game"
            </button>
          </div>
        }
        <ScoreSheet
          record={record}
          history={@past}
          shown_ply={@shown_ply}
          on.go={@shown_ply = value}
        />
      </div>
    </div>
    <PieceGuide rules={@game.rules} side={@near}/>
  </div>
}

// Goes under a board that shows a move which is only penciled in.
view PenciledCaption(is_own_move: Bool) {
  <p class="penciled-caption">
    if is_own_move { "Your move hasn't been sent yet." } else { "This hasn't been played." }
  </p>
}
