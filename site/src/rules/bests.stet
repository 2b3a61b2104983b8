// The best run of each level. Tabs can't take turns to save, so none ever writes over a run. A new
// best is added under a key of its own, and only the runs that it beats are removed.
import ./recording { Run }

pub type Runs = Map<Text, Run>

// Keys sort by when they were made, so of two equal runs the earlier stays the best.
pub fn best_at(runs: Runs, depth: Size) -> Run? {
  claim (result is none) == every _, run in runs { run.depth != depth }
  claim if result is some(best) {
    best.depth == depth
      and (any _, run in runs { run == best })
      and every _, run in runs { run.depth != depth or best.ticks <= run.ticks }
  }

  var best: read Run? = none, best_key: Str = ""
  for key, run in runs {
    if run.depth != depth { continue }
    if best is some(held) and (held.ticks, best_key) <= (run.ticks, key[..]) { continue }
    (best, best_key) = (run, key)
  }

  best
}

// The keys of the runs that this one takes the place of, or none if it isn't a new best.
pub fn beaten_by(finish: Run, runs: Runs) -> List<Text>? {
  claim (result is not none)
    == every _, run in runs { run.depth != finish.depth or finish.ticks < run.ticks }
  claim if result is some(keys) {
    every key in keys {
      runs.get(key) is some(run) and run.depth == finish.depth and finish.ticks < run.ticks
    }
  }

  var keys = List<Text>()
  for key, run in runs {
    if run.depth != finish.depth { continue }
    if run.ticks <= finish.ticks { return none }
    keys.push(key)
  }

  keys
}

// A tab goes by what it has `seen`, which may be any way out of date. Whatever is really `stored`,
// no level is left without a time that's at least as good.
pub proof fn no_tab_makes_a_best_worse(
  seen: Runs,
  stored: Runs,
  finish: Run,
  new_key: Text,
  after: Runs,
) {
  require not seen.has(new_key) and not stored.has(new_key)
  require every key, run in seen { not stored.has(key) or stored.get(key) == run }
  require beaten_by(finish, seen) is some(beaten)
    and after.get(new_key) == finish
    and every key, run in stored { beaten.has(key) or after.get(key) == run }

  claim every _, run in stored {
    any _, kept in after { kept.depth == run.depth and kept.ticks <= run.ticks }
  }
}

// Each level's best time, by its depth.
pub fn best_times(runs: Runs) -> Map<Size, Size> {
  claim every _, run in runs { result.get(run.depth) is some(ticks) and ticks <= run.ticks }
  claim every depth, ticks in result {
    any _, run in runs { run.depth == depth and run.ticks == ticks }
  }

  var times = Map<Size, Size>()
  for _, run in runs {
    times[run.depth] = min(times.get(run.depth) else run.ticks, run.ticks)
  }

  times
}

// The depths of the levels that can be raced, by a player who has passed `reached` checkpoints.
pub fn listed(times: Map<Size, Size>, reached: Size) -> List<Size> {
  claim every depth: Size { result.has(depth) == (depth < reached or times.has(depth)) }
  claim every i in 1..result.size { result[i - 1] < result[i] }

  var depths = times.keys().filter(depth => depth >= reached)
  for depth in 0..reached { depths.push(depth) }
  depths.sorted()
}
