// The panel beside the stage, which says what to do next and records what has been found.
import icons { Icon }
import widgets/shortcuts
import ./saved_keeps { SavedKeeps }
import ./printing { PrintDialog }
import ./rig { furthest_turn }
import ./secret { Expression }
import ./stage
import ./stage_keys
import ./warmth { warmth, word_for }
import ./wording { describe_pivot, describe_turn }

pub view Prompter() {
  <aside class="prompter">
    <div class="cue" role="status"><Cue/></div>
    <Gauges/>
    <ul class="finds" aria-label="Expressions">
      for expression in Expression.all { <li><Find expression={expression}/></li> }
    </ul>
    <Lifter/>
    <div class="row">
      <button on.click={stage.help()}>{stage.offer.label}</button>
      <button class="ghost" on.click={stage.start_over()}>"Start over"</button>
    </div>
    if stage.sought.is_empty() { <PrintOffer/> }
    <details class="wide-only">
      <summary>"Keys, when the stage has the focus"</summary>
      <shortcuts.Sheet commands={stage_keys.commands()}/>
    </details>
  </aside>
}

// The sheet gives the answer away, so its dialog goes too if an unsolved pair takes the stage.
view PrintOffer() {
  var is_printing = false

  <button on.click={@is_printing = true}><Icon name={icons.printer}/>"Print this pair"</button>
  if @is_printing {
    <PrintDialog bill={stage.bill} keeps={SavedKeeps.nothing()} on.close={@is_printing = false}/>
  }
}

view Cue() {
  if stage.seen is some(expression) {
    <h2 class="revealed">{stage.bill.name_of(expression)}</h2>
    if stage.sought.is_empty() {
      <p>"You've found both. Flick between them, or try another pair."</p>
    } else {
      <p>
        "The same stripes hide another face. Flick the red fan {if expression == :first { "right" } else { "left" }}."
      </p>
    }
  } else if stage.lifted is not none {
    <h2>"Only stripes"</h2>
    <p>"There's no face in either fan alone. Choose Both to put the other one back."</p>
  } else if stage.rig.is_pinned() {
    <h2>"Find the angle"</h2>
    <p>"The pin has dropped in. Now drag sideways, slowly, until the bands melt together."</p>
  } else {
    <h2>"Find the pivot"</h2>
    <p>"Drag the red fan over the green one. Its pin fits somewhere in the round medallion."</p>
  }
}

view Gauges() {
  live percent =
    warmth(stage.rig, if stage.sought.is_empty() { Expression.all[..] } else { stage.sought[..] })
  live degrees = stage.rig.turn().round().to_int_clamped(-furthest_turn, furthest_turn)

  <div class="gauge">
    <span>"How close"</span>
    <b id="warmth">{word_for(@percent)}</b>
    <div class="heat own-colors" role="meter" aria-label="How close" aria-valuenow={@percent}>
      <div style.width="{100 - @percent}%"></div>
    </div>
  </div>
  <div class="gauge">
    <span>"Angle"</span>
    <b id="angle">{describe_turn(stage.rig.turn())}</b>
    <input
      type="range"
      aria-label="Angle"
      min={-furthest_turn}
      max={furthest_turn}
      value={@degrees}
      on.input={stage.turn_to(value)}
    />
  </div>
}

view Lifter() {
  <div class="segmented" role="group" aria-label="Fans to show">
    <button aria-pressed={stage.lifted is none} on.click={stage.lift(none)}>"Both"</button>
    <button aria-pressed={stage.lifted == :front} on.click={stage.lift(:front)}>
      "Green only"
    </button>
    <button aria-pressed={stage.lifted == :back} on.click={stage.lift(:back)}>"Red only"</button>
  </div>
}

view Find(expression: Expression) {
  if stage.sought.has(expression) {
    <div class="find hidden-face">
      <Icon name={icons.venetian_mask}/>
      <span>"Still hidden"</span>
    </div>
  } else {
    alignment = stage.rig.secret.alignment(expression)
    name = stage.bill.name_of(expression)
    <button
      class="plain find"
      aria-pressed={stage.seen == expression}
      on.click={stage.show(expression)}
    >
      <Icon name={icons.drama}/>
      <span>
        <b>"{name}, {describe_turn(F64(alignment.turn))}"</b>
        <small>"Pin {describe_pivot(alignment.pivot)}"</small>
      </span>
    </button>
  }
}
