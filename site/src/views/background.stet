// Does long work without holding up the page.
import worker

// Backstage there may be no connection to load a worker by. The page then does the job itself,
// since a pause is better than no answer. That doesn't suit a job that can take minutes.
pub fn run<R: Owned + Copy>(job: pure fn() -> R uses nothing) -> R {
  found = await worker.run(job)
  found else job()
}
