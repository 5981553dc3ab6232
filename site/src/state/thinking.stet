// Searches without holding up the page.
import worker

// A worker's script comes over the network, and on a stalled one it neither loads nor fails.
const worker_patience = 3s
const catching_up = 50ms

// If a worker can't be started in time, the very same closure runs on the page's own thread. Only
// the start is timed, since a search that's slow in a worker is the last one to bring here.
pub fn aside<R: Owned + Copy>(search: pure fn() -> R uses nothing) -> R {
  has_worker = await race(
    () => await worker.run(() => true) else false,
    () => {
      await sleep(worker_patience)
      false
    },
  )
  if has_worker and await worker.run(search) is some(found) { return found }
  found = search()

  // The page has heard nothing from other tabs meanwhile, and their saves may make this stale.
  await sleep(catching_up)
  found
}
