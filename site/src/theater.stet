// The player's half of the page.
import icons { Icon }
import ./prompter { Prompter }
import ./rig { stage_height, stage_width }
import ./screen { Screen }
import ./stage

pub view Theater() {
  <div class="theater" style.--stage-width={stage_width} style.--stage-height={stage_height}>
    <Playbill/>
    <Screen/>
    <Prompter/>
  </div>
}

view Playbill() {
  <div class="playbill" role="group" aria-label="Pairs of fans">
    for i, bill in stage.playbill key i {
      <button class="ghost" aria-pressed={bill == stage.bill} on.click={stage.present(bill)}>
        {bill.title()}
        if stage.is_solved(bill) {
          <Icon name={icons.check}/><span class="sr-only">" (solved)"</span>
        }
      </button>
    }
  </div>
}
