// The part of the editor that says what each piece is, and how it moves.
import icons { Icon }
import /share/board { Emblem }
import /share/rules { Gait, Kind, KindName, Purpose, Rules, Step, Symmetry, max_kinds }
import ../piece_guide { KindSummary, Legend, StepDiagram }
import ../segmented { Segmented }
import ../token { Token }
import ./edits

pub view PiecesEditor(rules: Rules, on.change: Rules) {
  var chosen = rules.kinds.first()?.emblem

  <div class="workbench" tabindex="-1">
    <div class="stack">
      <KindButtons rules={rules} chosen={edit @chosen}/>
      <button
        type="button"
        disabled={rules.kinds.size == max_kinds}
        on.click={
          added = edits.add_kind(rules)
          @chosen = added.kinds.last()?.emblem
          on.change(added)
        }
      >
        <Icon name={icons.plus}/>"Add a piece"
      </button>
    </div>
    if rules.kinds.find_where(it => it.emblem == @chosen) is some(index) {
      kind = rules.kinds[index]
      <div class="card columns" key={index}>
        <KindFields rules={rules} kind={kind} chosen={edit @chosen} on.change={on.change(value)}/>
        <StepsEditor kind={kind} on.change={on.change(edits.replace_kind(rules, value))}/>
      </div>
    } else {
      <p class="empty">"Choose a piece to work on."</p>
    }
  </div>
}

// A kind is chosen by its emblem, since another takes its place in the list when one is removed.
pub view KindButtons(rules: Rules, edit chosen: Emblem?) {
  <div class="kinds" role="group" aria-label="Kinds of piece">
    for index, kind in rules.kinds key index {
      <button
        type="button"
        class="ghost"
        aria-pressed={kind.emblem == @chosen}
        on.click={@chosen = kind.emblem}
      >
        <Token emblem={kind.emblem} is_protected={kind.emblem == rules.protected}/>
        if kind.name.is_blank() { "Unnamed" } else { {kind.name} }
      </button>
    }
  </div>
}

view KindFields(rules: Rules, kind: Kind, edit chosen: Emblem?, on.change: Rules) {
  live is_protected = kind.emblem == rules.protected

  fn rename(typed: Text) {
    name = KindName.of(typed) else return
    on.change(edits.replace_kind(rules, Kind { ..kind, name }))
  }

  fn promote_to(emblem_name: Str) {
    on.change(edits.replace_kind(rules, Kind { ..kind, becomes: Emblem.from_name(emblem_name) }))
  }

  <div class="stack">
    <label>
      "Piece's name" <input maxlength="20" value={Text(kind.name)} on.input={rename(value)}/>
    </label>
    <div class="emblems" role="group" aria-label="Emblem">
      for emblem in Emblem.all {
        is_own = emblem == kind.emblem
        <button
          type="button"
          class="ghost"
          aria-label="Use the {emblem.name}"
          aria-pressed={is_own}
          disabled={not is_own and rules.kind(emblem) is not none}
          on.click={
            @chosen = emblem
            on.change(edits.change_emblem(rules, kind.emblem, emblem))
          }
        >
          <Token emblem={emblem} side={if is_own { :black } else { :white }}/>
        </button>
      }
    </div>
    <label>
      "On the far rank"
      <select value={kind.becomes?.name else ""} on.change={promote_to(value)}>
        <option value="">"Stays as it is"</option>
        for index, other in rules.kinds if other.emblem != kind.emblem key index {
          <option value={other.emblem.name}>"Becomes {other.name}"</option>
        }
      </select>
    </label>
    if not @is_protected {
      <div class="row">
        <button type="button" on.click={on.change(Rules { ..rules, protected: kind.emblem })}>
          "Make it the protected piece"
        </button>
        <button
          type="button"
          class="ghost"
          on.click={on.change(edits.remove_kind(rules, kind.emblem))}
        >
          "Remove it"
        </button>
      </div>
    }
    <KindSummary rules={rules} kind={kind}/>
  </div>
}

view StepsEditor(kind: Kind, on.change: Kind) {
  var gait = Gait.leap
  var purpose = Purpose.either
  var symmetry = Symmetry.all_round

  <div class="stack steps">
    <p>"Press a square to give it that step, and again to take it away. Up is forward."</p>
    <Segmented
      aria-label="How it goes"
      choices={Gait.all}
      label={it => it.label}
      chosen={edit @gait}
    />
    <Segmented
      aria-label="What for"
      choices={Purpose.all}
      label={it => it.label}
      chosen={edit @purpose}
    />
    <Segmented
      aria-label="Which ways"
      choices={Symmetry.all}
      label={it => it.label}
      chosen={edit @symmetry}
    />
    <StepDiagram kind={kind} role="group" aria-label="Steps">
      view cover(right, forward) {
        step = Step { right, forward, gait: @gait, purpose: @purpose }
        <button
          type="button"
          class="cover"
          aria-label={directions(step)}
          aria-pressed={kind.step_to(right, forward) is not none}
          on.click={on.change(edits.toggle_step(kind, step, @symmetry))}
        ></button>
      }
    </StepDiagram>
    <Legend/>
  </div>
}

fn directions(step: Step) -> Text {
  along = if step.forward < 0 { "back" } else { "forward" }
  across = if step.right < 0 { "left" } else { "right" }
  "{step.forward.abs()} {along}, {step.right.abs()} {across}"
}
