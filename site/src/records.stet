// The saved runs. They're kept apart from the descent's progress, so they can't crowd it out.
import page
import storage
import ./rules/bests
import ./rules/recording { Run }

live runs = storage.records<Run>("runs", shows_notice: false)

pub live is_loading = @runs.is_loading
pub live has_failed_to_save = @runs.has_failed
pub live times = bests.best_times(@runs.all)

// The level's best time, just before her latest finish.
pub var best_before: Size? = none

pub fn best_at(depth: Size) -> Run? { bests.best_at(@runs.all, depth) }

// The new run and the removal of those that it beats are stored together, or not at all.
pub fn keep_if_best(run: Run) {
  @best_before = @times.get(run.depth)
  beaten = bests.beaten_by(run, @runs.all) else return
  @runs.set("{Clock.now().ms().zero_pad(15)} {page.uuid()}", run)
  for key in beaten { @runs.remove(key) }
}
