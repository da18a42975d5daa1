// The part of the editor that sizes the board and sets out the pieces.
import /share/board { Piece, Side, Square, max_length }
import /share/rules { Length, Rules, min_length }
import ../boards { Grid, Occupant }
import ../segmented { Segmented }
import ./edits
import ./pieces { KindButtons }

pub view SetupEditor(rules: Rules, on.change: Rules) {
  var chosen = 0
  var side = Side.white
  var for_both_sides = true

  fn press(square: Square) {
    kind = rules.kinds.get(@chosen) else return
    piece = Piece { side: @side, emblem: kind.emblem }
    on.change(edits.toggle_piece(rules, square, piece, @for_both_sides))
  }

  <div class="table-top">
    <Grid rules={rules} near={:white} role="group" aria-label="Setup">
      view cell(square) {
        <button type="button" data-square="{square.file}-{square.rank}" on.click={press(square)}>
          <Occupant rules={rules} board={rules.setup} square={square}/>
        </button>
      }
    </Grid>
    <div class="card stack">
      <div class="row">
        <LengthField
          label="Files across"
          length={rules.files}
          on.change={on.change(edits.resize(rules, value, rules.ranks))}
        />
        <LengthField
          label="Ranks deep"
          length={rules.ranks}
          on.change={on.change(edits.resize(rules, rules.files, value))}
        />
      </div>
      <p>"Choose a piece, and press a square to set it there. Press again to take it off."</p>
      <KindButtons rules={rules} chosen={edit @chosen}/>
      <Segmented aria-label="Side" choices={Side.all} label={it => it.label} chosen={edit @side}/>
      <label>
        <input type="checkbox" role="switch" checked={edit @for_both_sides}/>
        "Give the other side the same"
      </label>
    </div>
  </div>
}

view LengthField(label: Str, length: Length, on.change: Length) {
  <label>
    {label}
    <select value={length} on.change={on.change(value)}>
      for choice in min_length..=max_length { <option value="{choice}">"{choice}"</option> }
    </select>
  </label>
}
