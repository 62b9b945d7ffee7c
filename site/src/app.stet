import router
import widgets/shortcuts
import widgets/tabs
import widgets/toasts
import ./bill { Bill }
import ./code { from_code }
import ./draft
import ./edits
import ./stage
import ./strokes
import ./theater { Theater }
import ./workshop { Workshop }

table Room | label: Str {
  theater  | "Find the faces"
  workshop | "Make your own"
}

type UndoKey = undo | redo

const undo_keys: List<shortcuts.Command<UndoKey>> = [
  shortcuts.Command { id: UndoKey.undo, label: "Undo", keys: "mod+z" },
  shortcuts.Command { id: UndoKey.redo, label: "Redo", keys: "mod+shift+z" },
]

var room = Room.theater
var listener = shortcuts.Listener()

// A drag whose element goes away never hears that it has ended, so it's ended here.
fn enter(next: Room) {
  strokes.drop_stroke()
  stage.move_to(stage.rig)
  @room = next
}

fn play(pair: Bill) {
  stage.premiere(pair)
  enter(:theater)
}

task open_link {
  restart on router.fragment()

  if from_code(router.fragment()) is some(design) {
    play(:gift(design))
  } else if not router.fragment().is_empty() {
    toasts.show("That link has no fans in it. It may have been cut short.", kind: :warning)
  }
}

fn press(key: KeyEvent) {
  if @room == :workshop and @listener.press(key, undo_keys) is some(pressed) {
    if pressed == :undo { edits.go_back() } else { edits.go_forward() }
  }
}

view Page() {
  <div class="house dark" on.keydown={press(event)}>
    <header class="marquee">
      <h1>"The Face " <em>"in the"</em> " Fans"</h1>
      <tabs.Tabs
        id="rooms"
        aria-label="Rooms"
        items={Room.all}
        selected={@room}
        on.select={enter(value)}
      >
        view label(tab) { {tab.label} }
      </tabs.Tabs>
    </header>
    <main>
      <tabs.Panel id="rooms">
        match @room {
          :theater => <Theater/>
          :workshop => <Workshop on.play={play(:own(draft.design))}/>
        }
      </tabs.Panel>
    </main>
    <toasts.ToastList/>
  </div>
}
