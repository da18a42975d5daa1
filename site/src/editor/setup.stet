// The part of the editor that sizes the board and sets out the pieces.
import widgets/dialog
import /share/board { Piece, Side, Square, max_length }
import /share/rules { Length, Rules, min_length }
import ../boards { Grid, Occupant }
import ../segmented { Segmented }
import ./edits
import ./pieces { KindButtons }

pub view SetupEditor(rules: Rules, on.change: Rules) {
  var chosen = rules.kinds.first()?.emblem
  var side = Side.white
  var for_both_sides = true
  var size_in_question: (Length, Length)? = none

  fn press(square: Square) {
    kind = rules.kinds.first_where(it => it.emblem == @chosen) else return
    piece = Piece { side: @side, emblem: kind.emblem }
    on.change(edits.toggle_piece(rules, square, piece, @for_both_sides))
  }

  fn resize(files: Length, ranks: Length) {
    @size_in_question = none
    on.change(edits.resize(rules, files, ranks))
  }

  fn choose_size(files: Length, ranks: Length) {
    if edits.pieces_lost(rules, files, ranks) > 0 {
      @size_in_question = (files, ranks)
    } else {
      resize(files, ranks)
    }
  }

  <div class="table-top">
    <Grid rules={rules} near={:white} role="group" aria-label="Setup">
      view cell(square) {
        <button type="button" data-square="{square.file}-{square.rank}" on.click={press(square)}>
          <Occupant rules={rules} board={rules.setup} square={square}/>
        </button>
      }
    </Grid>
    <div class="card stack">
      <div class="row">
        <LengthField
          label="Files across"
          length={rules.files}
          on.change={choose_size(value, rules.ranks)}
        />
        <LengthField
          label="Ranks deep"
          length={rules.ranks}
          on.change={choose_size(rules.files, value)}
        />
      </div>
      <p>"Choose a piece, and press a square to set it there. Press again to take it off."</p>
      <KindButtons rules={rules} chosen={edit @chosen}/>
      <Segmented aria-label="Side" choices={Side.all} label={it => it.label} chosen={edit @side}/>
      <label>
        <input type="checkbox" role="switch" checked={edit @for_both_sides}/>
        "Give the other side the same"
      </label>
    </div>
  </div>
  if @size_in_question is some((files, ranks)) {
    <SizeQuestion
      question="Make the board {files} × {ranks}?"
      lost={edits.pieces_lost(rules, files, ranks)}
      on.confirm={resize(files, ranks)}
      on.close={@size_in_question = none}
    />
  }
}

// Another organizer's save can change the rules while this is open. A handler that waited for
// `dialog.confirm` would go on with the old ones, and undo that save.
view SizeQuestion(question: Str, lost: Int, on.confirm, on.close) {
  <dialog.AlertDialog aria-label={question} aria-describedby="cost" on.close={on.close()}>
    <h2>{question}</h2>
    <p id="cost">"{lost.with_noun("piece", "pieces")} would be taken off, for lack of a square."</p>
    <footer>
      <button type="button" on.click={on.close()}>"Cancel"</button>
      <button type="button" class="danger" on.click={on.confirm()}>"Resize it"</button>
    </footer>
  </dialog.AlertDialog>
}

view LengthField(label: Str, length: Length, on.change: Length) {
  <label>
    {label}
    <select value={length} on.change={on.change(value)}>
      for choice in min_length..=max_length { <option value="{choice}">"{choice}"</option> }
    </select>
  </label>
}
