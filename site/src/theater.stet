// The player's half of the page.
import ./screen { Screen }
import ./stage

pub view Theater() {
  <div class="theater">
    <Playbill/>
    <Screen/>
  </div>
}

view Playbill() {
  <div class="playbill" role="group" aria-label="Pairs of fans">
    for i, bill in stage.playbill key i {
      <button class="ghost" aria-pressed={bill == stage.bill} on.click={stage.present(bill)}>
        {bill.title()}
      </button>
    }
  </div>
}
