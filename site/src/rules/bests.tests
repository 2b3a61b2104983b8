import ./recording { idle_run }
import ./runner

type Tab = Int where 0 <= it <= 2
type Depth = Int where 0 <= it <= 1
type Ticks = Int where 1 <= it <= 6

// A tab hears of the others' saves only when it looks.
type Happening = finishes(Tab, Depth, Ticks) | looks(Tab)

test "whatever three tabs have missed, the best is the first run of the least time" (
  happenings: List<Happening>,
) {
  var stored = Runs(), seen = List.filled(3, Runs()), finishes = List<Run>()
  for number, happening in happenings {
    match happening {
      :looks(tab) => seen[tab] = stored
      :finishes(tab, depth, ticks) => {
        // Each run has steps of its own, to tell it from another of the same time.
        var steps = recording.Recording()
        for tick in 0..ticks {
          steps.add(runner.Input { holds_jump: (number >> tick) % 2 == 1 })
        }

        run = steps.finish(depth)
        finishes.push(run)
        if beaten_by(run, seen[tab]) is some(beaten) {
          save(edit stored, number.zero_pad(9), run, beaten)
          save(edit seen[tab], number.zero_pad(9), run, beaten)
        }
      }
    }

    for depth in 0..=1 {
      expected = finishes.filter(it => it.depth == depth).sorted_by(it => it.ticks).first()
      expect best_at(stored, depth) == expected
      expect best_times(stored).get(depth) == expected?.ticks
    }
  }
}

fn save(edit runs: Runs, key: Str, run: Run, beaten: [Text]) {
  runs[key] = run
  for old_key in beaten { _ = runs.swap_remove(old_key) }
}

test "a new best takes the place of its own level's runs, and an equal time isn't one" {
  var runs = Runs()
  runs["a"] = idle_run(0, 650)
  runs["b"] = idle_run(1, 900)
  runs["c"] = idle_run(0, 700)
  expect beaten_by(idle_run(0, 649), runs) == ["a", "c"]
  expect beaten_by(idle_run(0, 650), runs) is none
  expect beaten_by(idle_run(2, 5_000), runs) == []
}

test "the list has each level that's before the checkpoint or has a time, once and in order" {
  var times = Map<Size, Size>()
  for depth in [12, 1, 3, 5] { times[depth] = 700 }
  expect listed(times, 3) == [0, 1, 2, 3, 5, 12]
  expect listed(Map(), 0) == []
}
