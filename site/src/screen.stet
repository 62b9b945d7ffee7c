// The lit screen on which the fans lie.
import ./fan { Layer }
import ./frames { Frame }
import ./overlay { Overlay }
import ./rig { stage_height, stage_width }
import ./stage

pub view Screen() {
  <div class="proscenium">
    <div class="screen">
      <svg
        viewBox="0 0 {stage_width} {stage_height}"
        aria-hidden="true"
        class.held={stage.is_held}
        on.pointerdown={stage.grab(event)}
        on.pointermove={stage.drag(event)}
        on.pointerup={stage.let_go(event)}
        on.pointercancel={stage.lose_grip(event)}
      >
        for layer in Layer.all {
          <Frame
            layer={layer}
            pose={stage.scene.pose(layer)}
            can_turn={layer == :front or not stage.rig.is_pinned()}
          />
        }
      </svg>
      if stage.films is some(films) {
        <Overlay
          films={films}
          scene={stage.scene}
          width={stage_width}
          height={stage_height}
          label="Two fans of wavy stripes"
        />
      } else {
        <p class="waiting">"Weaving the stripes…"</p>
      }
    </div>
  </div>
}
