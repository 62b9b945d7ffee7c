// The dialog from which a pair is printed or downloaded.
import browser
import widgets/dialog
import ./background { in_background }
import ./bill { Bill }
import ./design { Design }
import ./detail { Spacing }
import ./saved_keeps { SavedKeeps }
import ./outlines { Outlines, outlines_of }
import ./print_size { PrintSize }
import ./secret { Expression }
import ./sheet { Sheet }
import ./tag { tag_of }
import ./wording { exact_millimeters }

pub view PrintDialog(bill: Bill, keeps: SavedKeeps, on.close) {
  var size = PrintSize.small
  var outlines: Outlines? = none
  live design = bill.design()
  live tag = tag_of(@design, @size)

  task make_sheet {
    restart on @design

    @outlines = none
    wanted = @design
    @outlines = await in_background(() => outlines_of(wanted))
  }

  <dialog.Dialog class="printing" aria-label="Print the fans" on.close={on.close()}>
    <div class="layout">
      <div class="sheets">
        for plate in @size.plates() {
          <div class="sheet own-colors">
            if @outlines is some(outlines) {
              <Sheet
                plate={plate}
                outlines={outlines}
                secret={bill.secret()}
                tag={@tag}
                names={bill.face_names()}
              />
            }
          </div>
        }
      </div>
      <div class="stack advice">
        <h2>"Print the fans"</h2>
        <div class="segmented" role="group" aria-label="Size">
          for size in PrintSize.all {
            <button aria-pressed={size == @size} on.click={@size = size}>{size.label}</button>
          }
        </div>
        <Figures size={@size} spacing={@design.spacing}/>
        <Advice design={@design} keeps={keeps}/>
        <div class="row">
          <button class="primary" disabled={@outlines is none} on.click={Window.print()}>
            "Print"
          </button>
          <button disabled={@outlines is none} on.click={download(@size)}>
            if @size.plates().size == 1 { "Download SVG" } else { "Download SVGs" }
          </button>
          <button class="ghost" on.click={on.close()}>"Close"</button>
        </div>
      </div>
    </div>
  </dialog.Dialog>
}

fn download(size: PrintSize) {
  for plate in size.plates() {
    sheet = document.query_selector("#sheet-{plate.name}") else panic("each sheet is shown")
    svg = XMLSerializer().serialize_to_string(sheet)
    Files.download(File([svg], plate.file_name, type: "image/svg+xml"))
  }
}

view Figures(size: PrintSize, spacing: Spacing) {
  <dl class="figures">
    <dt>"Face width"</dt>
    <dd>{exact_millimeters(size.face_width())}</dd>
    <dt>"Stripe spacing"</dt>
    <dd>{exact_millimeters(size.stripe_spacing(spacing))}</dd>
    <dt>"Pin error that loses the face"</dt>
    <dd>{exact_millimeters(size.pin_error(spacing))}</dd>
  </dl>
}

view Advice(design: Design, keeps: SavedKeeps) {
  for expression in Expression.all {
    if keeps.on(expression).standings(design.face(expression), design.spacing).has(:ringed) {
      <p class="alert warning">
        "Some of the {expression.name} face is too fine for the stripes, and may be lost."
      </p>
    }
  }
  <ol>
    <li>
      "Print on clear film, A4 or Letter, at 100% and the best quality. Check that each rule is 50 mm."
    </li>
    <li>"Cut out each fan along the line that goes round it. Both should have the same tag."</li>
    <li>
      "Lay the front fan on the back one, both face up. Slide them until the target goes dark."
    </li>
    <li>"Tape them together, pierce both at once at the target's spot, and take the tape off."</li>
    <li>
      "Hold them to the light. Turn the line on the front fan's rim to mark 1, and then to mark 2."
    </li>
  </ol>
  <p class="muted">"Large fans and wider stripes are easier to line up by hand."</p>
}
