// One game, for its players while it lasts and for the whole club afterward. Its parts are in
// game/.
import widgets/shortcuts
import ../../src/games { Record }
import ./game/history { Jump, ScoreSheet, Stepper }
import ./game/status { Result, Seat }
import ./layout { Club }
import ./piece_guide { PieceGuide }
import ./play_board { PlayBoard }

view GameScreen(id: Text) at "/games/{id}" in Club {
  live record = await Server.games.get(id)

  // Whatever was being looked at or prepared starts over when a move is made.
  <GameTable record={@record} key={@record.turns.size}/>
}

view GameTable(record: Record) {
  live game = record.game
  live near = @game.my_side else :white
  live past = history.positions(record)
  var shown_ply: Int = record.turns.size
  var keys = shortcuts.Listener()

  fn step_by_key(event: KeyEvent) {
    commands = Jump.all.map(id => shortcuts.Command { id, label: id.label, keys: id.keys })
    if @keys.press(event, commands) is some(jump) {
      @shown_ply = jump.target(@shown_ply, record.turns.size)
    }
  }

  <div class="stack game" on.keydown={step_by_key(event)}>
    <title>"{@game.white} and {@game.black} at {@game.title}"</title>
    <div class="table-top">
      <div class="stack board-side">
        <Seat game={@game} side={@near.other()}/>
        <PlayBoard
          rules={@game.rules}
          position={@past[@shown_ply]}
          near={@near}
          options={[]}
          last={record.turns[..@shown_ply].last()?.move}
        />
        <Seat game={@game} side={@near}/>
        <Stepper ply={@shown_ply} last_ply={record.turns.size} on.go={@shown_ply = value}/>
      </div>
      <div class="stack">
        <h1><a href="/library/{@game.rulebook_id}">{@game.title}</a></h1>
        <Result game={@game}/>
        <ScoreSheet
          record={record}
          history={@past}
          shown_ply={@shown_ply}
          on.go={@shown_ply = value}
        />
      </div>
    </div>
    <PieceGuide rules={@game.rules} side={@near}/>
  </div>
}
