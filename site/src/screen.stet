// The lit screen on which the fans lie.
import ./fan { Layer }
import ./frames { Frame }
import ./overlay { Overlay }
import ./rig { stage_height, stage_width }
import ./stage

pub view Screen() {
  live description = match stage.seen {
    some(expression) => "The stripes form a mask: {stage.bill.name_of(expression)}"
    none => "Two fans of wavy stripes"
  }

  <div class="proscenium">
    <div class="screen">
      <svg
        viewBox="0 0 {stage_width} {stage_height}"
        aria-hidden="true"
        class.held={stage.is_held}
        on.pointerdown={stage.grab(event)}
        on.pointermove={stage.drag(event)}
        on.pointerup={stage.let_go(event)}
        on.pointercancel={stage.lose_grip(event)}
      >
        for layer in Layer.all {
          <Frame
            layer={layer}
            pose={stage.scene.pose(layer)}
            can_turn={layer == :front or not stage.rig.is_pinned()}
          />
        }
        if stage.is_pivot_marked and not stage.rig.is_pinned() {
          pivot = stage.scene.back.to_stage(stage.rig.secret.pivot)
          <circle class="pivot-mark" cx={pivot.x} cy={pivot.y} r="14"/>
        }
      </svg>
      if stage.films is some(films) {
        <Overlay
          films={films}
          scene={stage.scene}
          width={stage_width}
          height={stage_height}
          label={@description}
        />
      } else {
        <p class="waiting">"Weaving the stripes…"</p>
      }
    </div>
  </div>
}
