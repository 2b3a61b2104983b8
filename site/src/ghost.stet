// Repeats a saved run. It plays in a copy of the level, with drops and a drill of its own that are
// never shown, so it can't touch hers.
import ./picture/pose { Pose }
import ./rules/journey { Hideout, Journey, Tally }
import ./rules/recording { Run, Step }
import ./rules/runner { emerging_ticks }

pub type Ghost {
  pub readonly journey: Journey,
  pub readonly pose: Pose,
  steps: Frozen<List<Step>>,
  returns_to_drops: Bool,
  ticks_since_finish: Size = 0,
}

// This is none if the run was too long to keep its steps.
pub fn Ghost.of(run: Run, hideout: Hideout) -> Ghost? {
  steps = try run.steps()
  start = Journey(hideout, Tally {})
  Ghost {
    journey: start,
    pose: Pose(start.level.runner),
    steps: Frozen.of(steps),
    returns_to_drops: run.returns_to_drops(),
  }
}

// Like her, it's out of sight while it's caught. It vanishes once it's through the checkpoint's
// wall.
pub fn Ghost.is_in_sight(self) -> Bool {
  @journey.level.state is not :caught(_) and @ticks_since_finish < emerging_ticks
}

pub fn Ghost.tick(edit self, seconds: F64) {
  step = @steps.get(@journey.level.clock) else {
    @ticks_since_finish += 1
    return @pose.settle(@journey.level.runner, seconds)
  }

  if step.retries {
    @journey.retry()
    @pose.cut_to(@journey.level.runner)
  }

  events = @journey.tick(step.input)
  @pose.tick(@journey.level.runner, events, seconds)

  // In an older run, each catch ended as one does now if R is pressed during it.
  if not @returns_to_drops and events.has(:was_caught) { @journey.retry() }
}
