// The note under a pad, which warns of detail that's too fine and offers "Thicken" and "Keep".
import icons { Icon }
import ./draft
import ./edits
import ./keeping
import ./secret { Expression }
import ./wording { millimeters }

pub view Verdict(expression: Expression) {
  live standing = keeping.standing(expression)
  live finest = millimeters(F64(2 * draft.design.spacing))

  // Each of these two buttons takes the other's place, and so hands it the focus.
  fn keep() {
    keeping.keep(expression)
    Window.focus("show-again-{expression.name}")
  }

  fn show_again() {
    keeping.show_again(expression)
    Window.focus("keep-{expression.name}")
  }

  <div class="verdict" class.too-fine={@standing == :ringed} role="status">
    if @standing == :ringed {
      <Icon name={icons.triangle_alert}/>
      <p>
        "The parts ringed in red are under {@finest} wide, which is too fine for these stripes."
      </p>
      <div class="choices">
        <button class="small" on.click={edits.thicken(expression)}>"Thicken"</button>
        <button id="keep-{expression.name}" class="small" on.click={keep()}>"Keep"</button>
      </div>
    } else if @standing == :kept {
      <Icon name={icons.check}/>
      <p>"Fine detail kept."</p>
      <button id="show-again-{expression.name}" class="small" on.click={show_again()}>
        "Show it again"
      </button>
    } else if draft.design.face(expression).is_blank() {
      <Icon name={icons.brush}/>
      <p>"There's nothing to hide yet. Two eyes and a mouth will do."</p>
    } else {
      <Icon name={icons.check}/>
      <p>"Every detail is bold enough for these stripes."</p>
    }
  </div>
}
