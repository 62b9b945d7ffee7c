// The brush's settings, the stripe spacing and Undo.
import icons { Icon }
import ./design { Design }
import ./draft
import ./edits
import ./face { dots_per_cell }
import ./strokes { Brush }
import ./wording { millimeters }

pub view Toolbox() {
  live brush = strokes.brush

  <div class="toolbox">
    <div class="segmented" role="group" aria-label="Tool">
      <button
        aria-pressed={@brush.is_ink}
        on.click={strokes.choose_brush(Brush { ..@brush, is_ink: true })}
      >
        <Icon name={icons.brush}/>"Ink"
      </button>
      <button
        aria-pressed={not @brush.is_ink}
        on.click={strokes.choose_brush(Brush { ..@brush, is_ink: false })}
      >
        <Icon name={icons.eraser}/>"Erase"
      </button>
    </div>
    <div class="slider">
      "Brush"
      <input
        type="range"
        aria-label="Brush"
        min="2"
        max="30"
        value={@brush.width}
        on.input={strokes.choose_brush(Brush { ..@brush, width: value })}
      />
      <b>{millimeters(F64(@brush.width * dots_per_cell))}</b>
    </div>
    <label>
      <input
        type="checkbox"
        role="switch"
        checked={@brush.is_mirrored}
        on.change={strokes.choose_brush(Brush { ..@brush, is_mirrored: checked })}
      />
      "Mirror"
    </label>
    <div class="slider">
      "Stripe spacing"
      <input
        type="range"
        aria-label="Stripe spacing"
        min="6"
        max="16"
        step="2"
        value={draft.design.spacing}
        on.input={edits.set_design(Design { ..draft.design, spacing: value })}
      />
      <b>{millimeters(F64(draft.design.spacing))}</b>
    </div>
    <div class="row">
      <button class="ghost" disabled={not edits.can_undo} on.click={edits.go_back()}>
        <Icon name={icons.undo_2}/>"Undo"
      </button>
      <button class="ghost" disabled={not edits.can_redo} on.click={edits.go_forward()}>
        <Icon name={icons.redo_2}/>"Redo"
      </button>
    </div>
  </div>
}
