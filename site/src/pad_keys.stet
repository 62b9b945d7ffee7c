// Drawing by keyboard. The keys get an element of their own, which a click passes through, so that
// they stay out of the way of someone who draws with a mouse.
import widgets/shortcuts
import ./face { cells_across }
import ./geometry { Point, point }
import ./secret { Expression }
import ./strokes

// A step is in cells.
table Command | label: Str                       | keys: Str     | x_step: Int | y_step: Int {
  left        | "Move the brush left"            | "left"        | -5          | 0
  right       | "Move it right"                  | "right"       | 5           | 0
  up          | "Move it up"                     | "up"          | 0           | -5
  down        | "Move it down"                   | "down"        | 0           | 5
  nudge_left  | "Nudge it left"                  | "shift+left"  | -1          | 0
  nudge_right | "Nudge it right"                 | "shift+right" | 1           | 0
  nudge_up    | "Nudge it up"                    | "shift+up"    | 0           | -1
  nudge_down  | "Nudge it down"                  | "shift+down"  | 0           | 1
  dab         | "Make a dot"                     | "space"       | 0           | 0
  line        | "Draw a line from the last mark" | "enter"       | 0           | 0
}

fn commands() -> List<shortcuts.Command<Command>> {
  Command.all.map(command => shortcuts.Command {
    id: command,
    label: command.label,
    keys: command.keys,
  })
}

fn moved(position: F64, cells: Int) -> F64 { (position + F64(cells)).clamp(0.0, F64(cells_across)) }

pub view PadKeys(expression: Expression) {
  var listener = shortcuts.Listener()
  var has_focus = false
  var brush_at = point(0.5, 0.5).times(F64(cells_across))
  var last_mark: Point? = none

  fn press(key: KeyEvent) {
    command = @listener.press(key, commands()) else return
    @brush_at = point(moved(@brush_at.x, command.x_step), moved(@brush_at.y, command.y_step))
    if command is :dab | :line {
      from = if command == :line { @last_mark else @brush_at } else { @brush_at }
      strokes.draw_line(expression, from, @brush_at)
      @last_mark = @brush_at
    }
  }

  <div
    class="keys"
    role="application"
    aria-label="Draw the {expression.name} face. Arrows move, Space makes a dot, and Enter a line."
    tabindex="0"
    on.keydown={press(event)}
    on.focus={@has_focus = true}
    on.blur={@has_focus = false}
  >
    if @has_focus {
      <svg viewBox="0 0 {cells_across} {cells_across}" aria-hidden="true">
        if @last_mark is some(from) {
          <line x1={from.x} y1={from.y} x2={@brush_at.x} y2={@brush_at.y}/>
        }
        <circle cx={@brush_at.x} cy={@brush_at.y} r={F64(strokes.brush.width) / 2.0}/>
      </svg>
    }
  </div>
}

pub view PadKeysHelp() {
  <details class="wide-only">
    <summary>"Keys, when a pad has the focus"</summary>
    <shortcuts.Sheet commands={commands()}/>
  </details>
}
