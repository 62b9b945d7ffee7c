// What a maker can do with a finished pair.
import browser
import icons { Icon }
import widgets/toasts
import ./code { to_code }
import ./design { Design }
import ./draft
import ./edits
import ./keeping
import ./printing { PrintDialog }

pub view Finishing(on.play) {
  var is_printing = false

  <div class="row finishing">
    <button class="primary" on.click={on.play()}>
      <Icon name={icons.drama}/>"Try it on the stage"
    </button>
    <button on.click={@is_printing = true}><Icon name={icons.printer}/>"Print on film"</button>
    <button on.click={await copy_link()}>
      <Icon name={icons.link}/>"Copy a link for a friend"
    </button>
    <button class="ghost" on.click={reshuffle()}>
      <Icon name={icons.shuffle}/>"New pivot and angles"
    </button>
  </div>
  if @is_printing {
    <PrintDialog bill={:own(draft.design)} keeps={keeping.keeps} on.close={@is_printing = false}/>
  }
}

fn reshuffle() {
  edits.set_design(Design { ..draft.design, seed: u16(Random.below(65_536)) })
}

fn copy_link() {
  link = "{window.location.origin}{window.location.pathname}#{to_code(draft.design)}"
  if await Clipboard.write(link) {
    toasts.show("Copied. Your friend will have to find the faces.", kind: :success)
  } else {
    toasts.show("This browser wouldn't copy the link.", kind: :error)
  }
}
