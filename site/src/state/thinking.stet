// Searches without holding up the page.
import worker

// If a worker can't be started, the search runs on the page's own thread. No page test can bring
// that about, so both ways run the very same closure.
pub fn aside<R: Owned + Copy>(search: pure fn() -> R uses nothing) -> R {
  await worker.run(search) else search()
}
