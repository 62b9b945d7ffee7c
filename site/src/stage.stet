// The state of the stage.
import worker
import ./bill { Bill }
import ./design { Films }
import ./masks { Act }
import ./rig { Rig }
import ./scene { Scene }

const opening = Bill.act(:player)

// A glide covers about two thirds of its way in this many milliseconds.
const glide_time = 130.0

pub var playbill: List<Bill> = Act.all.map(act => Bill.act(act))
pub var bill = opening
pub var rig = Rig.apart(opening.secret())
pub var scene = Scene.of_rig(Rig.apart(opening.secret()))

// This is none while the fans are being woven.
pub var films: Frozen<Films>? = none

live goal = Scene.of_rig(@rig)

pub fn present(next: Bill) {
  if next != @bill { @films = none }
  @bill = next
  @rig = Rig.apart(next.secret())
}

task weave_films {
  restart on @bill

  wanted = @bill
  @films = Frozen.of(await worker.run(() => wanted.design().films()) else wanted.design().films())
}

task glide {
  run while @scene != @goal

  if Window.matches_media("(prefers-reduced-motion: reduce)") { @scene = @goal }
  var last_frame: F64? = none
  loop {
    now = await Window.next_frame()
    elapsed = now - (last_frame else (now - 16.0))
    last_frame = now
    @scene = @scene.toward(@goal, 1.0 - (-elapsed / glide_time).exp())
  }
}
