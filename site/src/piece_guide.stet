// Shows how a game's pieces move, in words and in diagrams.
import ../../share/board { Side }
import ../../share/rules { Kind, Offset, Purpose, Rules, Step, max_step }
import ./step_words
import ./token { Token }

pub view PieceGuide(rules: Rules, side: Side = :white) {
  <section class="stack">
    <h2>"The pieces"</h2>
    <p>
      "Keep your {rules.name_of(rules.protected)} safe from capture. If you have no legal move, you lose."
    </p>
    <ul class="guide">
      for index, kind in rules.kinds key index {
        <li class="card">
          <StepDiagram kind={kind} side={side} aria-hidden="true"/>
          <KindSummary rules={rules} kind={kind}/>
        </li>
      }
    </ul>
    <Legend/>
  </section>
}

pub view KindSummary(rules: Rules, kind: Kind) {
  <div class="summary">
    <h3>{kind.name}</h3>
    if kind.emblem == rules.protected { <span class="badge warning">"Protected"</span> }
    if kind.steps.is_empty() { <p>"Never moves."</p> }
    for sentence in step_words.sentences(kind.steps) { <p>{sentence}</p> }
    if kind.becomes is some(emblem) {
      <p>"On the far rank, it's promoted to {rules.name_of(emblem)}."</p>
    }
  </div>
}

// The squares around a piece, as its owner sees them. `cover` is drawn over each of them, and is
// given how far right and forward that is.
pub view StepDiagram(kind: Kind, side: Side = :white, cover: view(Offset, Offset), ...div) {
  <div class="diagram" ...>
    for forward in reverse -max_step..=max_step {
      for right in -max_step..=max_step {
        <div class="spot">
          if right == 0 and forward == 0 {
            <Token emblem={kind.emblem} side={side}/>
          } else {
            if kind.step_to(right, forward) is some(step) { <Mark step={step}/> }
            cover(right, forward)
          }
        </div>
      }
    }
  </div>
}

view Mark(step: Step) {
  <svg
    class="mark {step.gait.name} {step.purpose.name}"
    viewBox="-5 -5 10 10"
    aria-hidden="true"
    style.rotate="{F64(step.right).atan2(F64(step.forward))}rad"
  >
    match step.gait {
      :leap if step.purpose is :capturing => <g><circle r="1.4"/><circle r="3.4" fill="none"/></g>
      :leap => <circle r="2.7"/>
      :slide => <path d="M0 -4 L3.2 3.2 L0 1.5 L-3.2 3.2 Z"/>
    }
  </svg>
}

pub view Legend() {
  leap = Step { right: 0, forward: 1, gait: :leap, purpose: :either }

  <p class="legend muted">
    <span><Mark step={leap}/>"Leaps here"</span>
    <span><Mark step={Step { ..leap, gait: :slide }}/>"Slides on this way"</span>
    <span><Mark step={Step { ..leap, purpose: :moving }}/>"Can't capture"</span>
    <span><Mark step={Step { ..leap, purpose: :capturing }}/>"Only captures"</span>
  </p>
}
