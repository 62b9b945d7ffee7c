// The lit screen on which the fans lie.
import widgets/shortcuts
import ./design { Films }
import ./fan { Layer }
import ./frames { Frame }
import ./overlay { Overlay }
import ./rig { stage_height, stage_width }
import ./stage
import ./stage_keys

pub view Screen() {
  var listener = shortcuts.Listener()

  fn press(key: KeyEvent) {
    move = @listener.press(key, stage_keys.commands()) else return
    stage.move_to(move.applied_to(stage.rig))
  }

  <div
    class="proscenium"
    role="application"
    aria-label="The stage. The arrow keys move the red fan."
    tabindex="0"
    on.keydown={press(event)}
  >
    <div class="screen own-colors">
      <Frames/>
      if stage.films is some(films) {
        <Stripes films={films}/>
      } else {
        <p class="waiting">"Weaving the stripes…"</p>
      }
    </div>
  </div>
}

view Frames() {
  <svg
    viewBox="0 0 {stage_width} {stage_height}"
    aria-hidden="true"
    class.held={stage.is_held}
    on.pointerdown={stage.grab(event)}
    on.pointermove={stage.drag(event)}
    on.pointerup={stage.let_go(event)}
    on.pointercancel={stage.lose_grip(event)}
    on.lostpointercapture={if event.target_is_self { stage.lose_grip(event) }}
  >
    for layer in Layer.all {
      if layer == stage.lifted { continue }
      can_turn = layer == :front or not stage.rig.is_pinned()
      <Frame layer={layer} pose={stage.scene.pose(layer)} can_turn={can_turn}/>
    }
    if stage.is_pivot_marked and not stage.rig.is_pinned() {
      pivot = stage.scene.back.to_stage(stage.rig.secret.pivot)
      <circle class="pivot-mark" cx={pivot.x} cy={pivot.y} r="14"/>
    }
  </svg>
}

view Stripes(films: Frozen<Films>) {
  live on_stage = if stage.lifted is some(layer) { Frozen.of(films.without(layer)) } else { films }
  live label = match stage.seen {
    some(expression) => "The stripes form a mask: {stage.bill.name_of(expression)}"
    none => if stage.lifted is none {
      "Two fans of wavy stripes"
    } else {
      "One fan of wavy stripes"
    }
  }

  <Overlay
    films={@on_stage}
    scene={stage.scene}
    width={stage_width}
    height={stage_height}
    label={@label}
  />
}
