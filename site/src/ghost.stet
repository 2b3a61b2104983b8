// Repeats a saved run. It plays in a copy of the level, with drops and a drill of its own that are
// never shown, so it can't touch hers.
import ./picture/pose { Pose }
import ./rules/journey { Hideout, Journey, Tally }
import ./rules/recording { Run, Step }

pub type Ghost { pub readonly journey: Journey, pub readonly pose: Pose, steps: Frozen<List<Step>> }

// This is none if the run was too long to keep its steps.
pub fn Ghost.of(run: Run, hideout: Hideout) -> Ghost? {
  steps = try run.steps()
  start = Journey(hideout, Tally {})
  Ghost { journey: start, pose: Pose(start.level.runner), steps: Frozen.of(steps) }
}

// Like her, it's out of sight while it's caught. It vanishes at the checkpoint, where its steps
// end.
pub fn Ghost.is_in_sight(self) -> Bool {
  @journey.level.clock < @steps.size and @journey.level.state == :running
}

pub fn Ghost.tick(edit self, seconds: F64) {
  step = @steps.get(@journey.level.clock) else return
  if step.retries {
    @journey.retry()
    @pose = Pose(@journey.level.runner)
  }

  events = @journey.tick(step.input)
  @pose.tick(@journey.level.runner, seconds)
  for event in events {
    if event is :moved(feat) { @pose.react(feat) }
    if event == :returned { @pose = Pose(@journey.level.runner) }
  }
}
