// Keeps slow work from holding up the page.
import worker

// With four cores, this leaves one for the page.
pub const workers_at_once = 3

pub fn in_background<R: Owned + Copy>(work: pure fn() -> R uses nothing) -> R {
  if await worker.run(work) is some(result) { return result }

  // The worker's script couldn't be loaded, so the page does the work between its frames.
  _ = await Window.next_frame()
  work()
}
