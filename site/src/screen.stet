// The lit screen on which the fans lie.
import ./fan { Layer }
import ./frames { Frame }
import ./overlay { Overlay }
import ./rig { stage_height, stage_width }
import ./stage

pub view Screen() {
  <div class="proscenium">
    <div class="screen">
      <svg viewBox="0 0 {stage_width} {stage_height}" aria-hidden="true">
        for layer in Layer.all { <Frame layer={layer} pose={stage.scene.pose(layer)}/> }
      </svg>
      if stage.films is some(films) {
        <Overlay
          films={films}
          scene={stage.scene}
          width={stage_width}
          height={stage_height}
          label="Two fans of wavy stripes"
        />
      } else {
        <p class="waiting">"Weaving the stripes…"</p>
      }
    </div>
  </div>
}
