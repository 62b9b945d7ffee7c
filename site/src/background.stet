// Slow work, done so that the page still answers.
import worker

// There's no worker if its script couldn't be loaded, as when the network has gone since the page
// opened. Then the work is done here, and the page waits for it.
pub fn in_background<R: Owned + Copy>(work: pure fn() -> R uses nothing) -> R {
  await worker.run(work) else work()
}
