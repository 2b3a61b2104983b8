fn recorded(steps: [Step], depth: Size = 0) -> Run {
  var recording = Recording()
  for step in steps {
    if step.retries { recording.note_retry() }
    recording.add(step.input)
  }

  recording.finish(depth)
}

// A record of this time, in which she does nothing.
pub fn idle_run(depth: Size, ticks: Size) -> Run {
  recorded(List.filled(ticks, Step { input: Input {} }), depth: depth)
}

test "a run that's saved gives back the steps that were recorded" (stretches: List<(Step, u8)>) {
  steps = stretches[..min(stretches.size, 20)].flat_map(it => List.filled(Int(it.1) * 3, it.0))
  run = json.try_decode<Run>(json.encode(recorded(steps))) else panic("it wasn't read")
  expect run.ticks == steps.size and run.steps() == steps
}

test "a run of five minutes has its steps, and one of a tick more has only its time" {
  expect idle_run(0, 30_000).steps()?.size == 30_000
  long = idle_run(0, 30_001)
  expect long.ticks == 30_001 and long.steps() is none
}

// If this fails, the ghosts that players have saved would go astray.
test "the steps are saved in the same code as ever, and then the mark of the newer catches" {
  dash = Step { input: Input { steer: -1, aim: :up, presses_dash: true }, retries: true }
  jump = Step { input: Input { steer: 1, holds_jump: true, presses_jump: true } }
  expect recorded([dash] + List.filled(256, jump)).packed == [156, 1, 35, 255, 35, 1, 0, 0]
}

test "a record with any character changed or lost isn't read as another run" {
  jump = Step { input: Input { steer: 1, holds_jump: true } }
  run = recorded(List.filled(650, jump), depth: 12)
  saved = json.encode(run)
  for at in 0..saved.size {
    for other in ["", "0", "7", "A"] {
      found = json.try_decode<Run>(saved[..at] + other + saved[at + 1..])
      expect found is none or found == run
    }
  }
}
